// A slow, plain roast for the tests to compare with. It passes heat between small rings of meat, a
// step at a time, and shares nothing with the series in cylinder.stet.

import ./dinner { Reading, Roast }
import ./measures { Degrees, Hundredths, Temperature }

const cells = 20  // along the radius, and along half of the length

// The units are those of `Cylinder`, and degrees Celsius.
pub data SimulatedRoast {
  diameter: F64 = 0.12,
  length: F64 = 0.25,
  diffusivity: F64 = 1.3e-7,
  surface_transfer: F64 = 45.0,
  start: F64 = 5.0,
  oven: F64 = 160.0,
  target: F64 = 57.0,
  evaporation: F64 = 0.0,  // the degrees of the oven's heat that a boiling surface would lose
}

// Returns the center's temperature at each minute from 0 to `minutes`.
pub fn SimulatedRoast.centers(self, minutes: Int) -> List<F64> {
  narrowest = min(@diameter, @length) / 2.0 / F64(cells)
  steps = (600.0 * @diffusivity / (narrowest * narrowest)).ceil().to_int() else panic("too fine")
  var grid = List.filled(cells * cells, @start), centers: List<F64> = [@start]
  for _ in 0..minutes {
    for _ in 0..steps { grid = @stepped(grid, 60.0 / F64(steps)) }
    centers.push(grid[0])
  }

  centers
}

// The first minute in which these centers are at the target.
pub fn SimulatedRoast.finish(self, centers: [F64]) -> Int {
  centers.find_where(center => center >= @target) else panic("it isn't done in the simulated time")
}

fn SimulatedRoast.stepped(self, grid: [F64], seconds: F64) -> List<F64> {
  width = @diameter / 2.0 / F64(cells)
  height = @length / 2.0 / F64(cells)
  List.filled_by(grid.size, at => {
    ring = at % cells
    layer = at / cells
    here = grid[at]

    // Each is the temperature's slope across one of the cell's four faces.
    inner = if ring == 0 { 0.0 } else { (grid[at - 1] - here) / width }
    outer = if ring == cells - 1 { @at_surface(here, width) } else { (grid[at + 1] - here) / width }
    below = if layer == 0 { 0.0 } else { (grid[at - cells] - here) / height }
    above = if layer == cells - 1 {
      @at_surface(here, height)
    } else {
      (grid[at + cells] - here) / height
    }

    sideways = (inner * F64(ring) + outer * F64(ring + 1)) / ((F64(ring) + 0.5) * width)
    here + @diffusivity * seconds * (sideways + (below + above) / height)
  })
}

fn SimulatedRoast.at_surface(self, temperature: F64, thickness: F64) -> F64 {
  cooling = @evaporation * (0.05 * (temperature - 100.0)).exp()
  (@oven - cooling - temperature) / (1.0 / @surface_transfer + thickness / 2.0)
}

pub fn celsius(degrees: F64) -> Temperature {
  rounded = Hundredths.from_float(degrees, :half_even) else panic("that's a number")
  Temperature { degrees: Degrees.of(rounded) else panic("that's in range"), scale: :celsius }
}

// Returns the roast as its cook would describe it, if it went in at midnight.
pub fn SimulatedRoast.with_readings(self, readings: [(Int, F64)]) -> Roast {
  Roast {
    diameter: @diameter,
    length: @length,
    oven: celsius(@oven),
    target: celsius(@target),
    start: Reading { at: 0, temperature: celsius(@start) },
    readings: readings.map(((at, degrees)) => Reading { at, temperature: celsius(degrees) }),
  }
}
