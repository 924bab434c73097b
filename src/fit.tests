import ./simulated_roast { SimulatedRoast }

fn window_of(roast: Roast) -> Window {
  Fit(roast).window(roast.latest() else panic("there are readings"))
}

test "the fit finds how quickly heat travels" {
  simulated = SimulatedRoast { diffusivity: each(1.0e-7, 1.3e-7, 1.7e-7) }
  centers = simulated.centers(90)
  fit = Fit(simulated.with_readings([20, 30, 45, 60, 75, 90].map(at => (at, centers[at]))))
  expect (fit.diffusivity() / simulated.diffusivity - 1.0).abs() < 0.05
  expect fit.typical_miss() < 0.2  // Half of a step in the grid is worth about this much.
}

test "the window holds the real finish, and narrows with each whole-degree reading" {
  set_time_limit(120s)
  simulated = SimulatedRoast {
    diameter: each(0.09, 0.15),
    oven: each(140.0, 190.0),
    evaporation: each(0.0, 80.0),
  }

  centers = simulated.centers(300)
  finish = simulated.finish(centers)
  readings = [20, 35, 50, 65, 80, 90]
    .map(percent => finish * percent / 100)
    .map(at => (at, centers[at].round()))
  var width = Int.max_value()
  for count in 2..=readings.size {
    window = window_of(simulated.with_readings(readings[..count]))
    expect window.opens <= finish <= window.closes
    expect window.closes - window.opens < width
    width = window.closes - window.opens
  }

  expect width <= 12
}

test "the order of the readings doesn't matter" {
  expect window_of(SimulatedRoast {}.with_readings([(70, 31.0), (30, 7.0), (50, 17.0)]))
    == window_of(SimulatedRoast {}.with_readings([(30, 7.0), (50, 17.0), (70, 31.0)]))
}

test "a reading just short of the target still has time to go" {
  window = window_of(SimulatedRoast {}.with_readings([(50, 17.0), (70, 31.0), (115, 56.99)]))
  expect window == Window { opens: 116, likeliest: 116, closes: 117 }
}

// The claims take the model's temperatures as given, so this checks that each is for its reading.
test "each reading is compared with the model at its own time, in whatever order they came" {
  centers = SimulatedRoast {}.centers(90)
  times = [75, 20, 90, 45, 45, 30, 60]
  fit = Fit(SimulatedRoast {}.with_readings(times.map(at => (at, centers[at]))))
  for position, at in times { expect (fit.modeled[position] - centers[at]).abs() < 0.3 }
}

test "the allowance is the time that slowish meat takes, rounded up" {
  expect allowance(SimulatedRoast {}.with_readings([])) == 135

  slowish = SimulatedRoast {
    diffusivity: 1.2e-7,
    surface_transfer: 34.0,
    diameter: each(0.08, 0.15),
    oven: each(120.0, 220.0),
    target: each(50.0, 75.0),
  }

  allowed = allowance(slowish.with_readings([]))
  finish = slowish.finish(slowish.centers(allowed + 1))
  expect (finish - allowed).abs() <= 1
}

test "the smallest roast is allowed a minute, and the largest longer than the clock runs" {
  tiny = SimulatedRoast { diameter: 0.01, length: 0.01, oven: 300.0, target: 5.01 }
  huge = SimulatedRoast { diameter: 2.0, length: 2.0, oven: 100.0, target: 99.99 }
  expect allowance(tiny.with_readings([])) == 1
  expect allowance(huge.with_readings([])) > 10 * 24 * 60
}
