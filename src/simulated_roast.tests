// A slow, plain roast for the tests to compare with. It passes heat between small rings of meat, a
// step at a time, and shares nothing with the series in cylinder.stet.

const cells = 20  // along the radius, and along half of the length

// The units are those of `Cylinder`, and degrees Celsius.
pub data SimulatedRoast {
  diameter: F64 = 0.12,
  length: F64 = 0.25,
  diffusivity: F64 = 1.3e-7,
  surface_transfer: F64 = 45.0,
  start: F64 = 5.0,
  oven: F64 = 160.0,
}

// Returns the center's temperature at each minute from 0 to `minutes`.
pub fn SimulatedRoast.centers(self, minutes: Int) -> List<F64> {
  narrowest = min(@diameter, @length) / 2.0 / F64(cells)
  steps = (600.0 * @diffusivity / (narrowest * narrowest)).ceil().to_int() else panic("too fine")
  var grid = List.filled(cells * cells, @start), centers: List<F64> = [@start]
  for _ in 0..minutes {
    for _ in 0..steps { grid = @stepped(grid, 60.0 / F64(steps)) }
    centers.push(grid[0])
  }

  centers
}

fn SimulatedRoast.stepped(self, grid: [F64], seconds: F64) -> List<F64> {
  width = @diameter / 2.0 / F64(cells)
  height = @length / 2.0 / F64(cells)
  List.filled_by(grid.size, at => {
    ring = at % cells
    layer = at / cells
    here = grid[at]

    // Each is the temperature's slope across one of the cell's four faces.
    inner = if ring == 0 { 0.0 } else { (grid[at - 1] - here) / width }
    outer = if ring == cells - 1 { @at_surface(here, width) } else { (grid[at + 1] - here) / width }
    below = if layer == 0 { 0.0 } else { (grid[at - cells] - here) / height }
    above = if layer == cells - 1 {
      @at_surface(here, height)
    } else {
      (grid[at + cells] - here) / height
    }

    sideways = (inner * F64(ring) + outer * F64(ring + 1)) / ((F64(ring) + 0.5) * width)
    here + @diffusivity * seconds * (sideways + (below + above) / height)
  })
}

fn SimulatedRoast.at_surface(self, temperature: F64, thickness: F64) -> F64 {
  (@oven - temperature) / (1.0 / @surface_transfer + thickness / 2.0)
}
