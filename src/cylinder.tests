import ./simulated_roast { SimulatedRoast }

// Incropera's Fundamentals of Heat and Mass Transfer, table 5.1.
test "the first term matches the textbook" {
  (shape, biot, root, weight) = each(
    (Shape.rod, 0.1, 0.4417, 1.0246),
    (Shape.rod, 1.0, 1.2558, 1.2071),
    (Shape.rod, 10.0, 2.1795, 1.5677),
    (Shape.slab, 0.1, 0.3111, 1.0161),
    (Shape.slab, 1.0, 0.8603, 1.1191),
    (Shape.slab, 10.0, 1.4289, 1.2620),
  )

  first = Series(shape, 1.0, biot).terms[0]
  expect (first.root - root).abs() < 1e-4 and (first.weight - weight).abs() < 1e-4
}

test "the series takes over from 1 without a jump" {
  series = Series(each(Shape.all), 1.0, each(0.01, 1.0, 1000.0))
  expect (series.gaps_left([first_fourier])[0] - 1.0).abs() < 1e-9
}

test "the center starts cold, and ends at the oven's temperature" {
  expect Cylinder(0.12, 0.25, 45.0).gaps_left([0.0, 130.0]) == [1.0, 0.0]
}

test "the series agrees with a simulation, to a third of a degree" {
  roast = SimulatedRoast { length: each(0.08, 0.25), surface_transfer: each(15.0, 200.0) }
  simulated = roast.centers(180)
  cylinder = Cylinder(roast.diameter, roast.length, roast.surface_transfer)
  gaps = cylinder.gaps_left(List.filled_by(181, minute => roast.diffusivity * F64(minute * 60)))
  for minute, gap in gaps {
    expect (roast.oven - gap * (roast.oven - roast.start) - simulated[minute]).abs() < 0.33
  }
}

test "the exposure is found again from the gap that it leaves" {
  cylinder = Cylinder(0.12, 0.25, 45.0)
  exposures = [3e-4, 1e-3, 2e-2]
  for at, found in cylinder.exposures_until(cylinder.gaps_left(exposures)) {
    expect (found - exposures[at]).abs() < 1e-10
  }
}

test "the slowest cylinder has nothing left after an endless exposure" {
  expect Cylinder(2.0, 2.0, 10.0).gaps_left([endless_exposure]) == [0.0]
}
