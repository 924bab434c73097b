import ./simulated_roast { SimulatedRoast }

fn outlook(readings: [(Int, F64)]) -> Outlook { assess(SimulatedRoast {}.with_readings(readings)) }

test "readings that follow the model get a forecast" {
  expect outlook([(30, 7.0), (50, 17.0), (70, 31.0)]) is :forecast(_)
}

test "a forecast takes readings at two different times" {
  expect outlook([]) is :withheld(:too_few_readings(_))
  expect outlook([(50, 17.0)]) is :withheld(:too_few_readings(_))
  expect outlook([(50, 17.0), (50, 17.5)]) is :withheld(:too_few_readings(_))
}

test "there's no forecast until the heat reaches the center" {
  expect outlook([(10, 5.0), (20, 5.5)]) is :withheld(:barely_warming(_))
}

test "a stray reading withholds the forecast, and is named" {
  expect outlook([(30, 7.0), (50, 17.0), (60, 36.0), (70, 31.0), (80, 38.0)])
    is :withheld(:poor_fit(Reading { at: 60, .. }, _))
}

test "a stray latest reading isn't blamed on the good one before it" {
  expect outlook([(20, 5.0), (35, 8.0), (55, 18.0), (75, 40.0)])
    is :withheld(:poor_fit(Reading { at: 75, .. }, _))
}

test "when one reading spoils the fit, it's the one that's named, with about its own error" {
  roast = SimulatedRoast { diameter: 0.09, target: 70.0 }
  centers = roast.centers(55)
  var readings = [15, 25, 35, 45, 55].map(at => (at, centers[at]))
  stray = each(0..readings.size)
  error = each(-16.0, -8.0, 8.0, 16.0)
  readings[stray].1 += error
  :withheld(:poor_fit(named, miss)) = assess(roast.with_readings(readings)) else panic("it fits")
  expect named.at == readings[stray].0 and (miss - error).abs() < 3.0
}

test "a roast that stalls, cools, stays cold or warms impossibly fast gets no forecast" {
  expect outlook([(50, 17.0), (70, 31.0), (90, 32.0), (110, 32.0)]) is :withheld(:poor_fit(..))
  expect outlook([(50, 25.0), (70, 18.0)]) is :withheld(:poor_fit(..))
  expect outlook([(120, 5.0), (240, 5.0)]) is :withheld(:poor_fit(..))
  expect outlook([(5, 20.0), (10, 40.0)]) is :withheld(:poor_fit(..))
  expect outlook([(50, 17.0), (14_399, 31.0)]) is :withheld(:poor_fit(..))
}

test "a long run of good readings doesn't hide a bad latest one" {
  centers = SimulatedRoast {}.centers(80)
  good = List.filled_by(79, minute => (minute + 1, centers[minute + 1]))
  expect outlook(good + [(80, centers[80] - 6.0)])
    is :withheld(:poor_fit(Reading { at: 80, .. }, _))
}

test "the target is reached at the target, and not a hundredth before" {
  expect outlook([(50, 17.0), (70, 31.0), (110, 57.0)])
    is :reached(Reading { at: 110, .. }, :confirmed)
  expect outlook([(50, 17.0), (70, 31.0), (110, 56.99)]) is :forecast(_)
}

test "a hot reading that the model can't explain takes the roast out once a second one agrees" {
  expect outlook([(30, 7.0), (50, 17.0), (55, 75.0)]) is :reached(_, :unexplained)
  expect outlook([(30, 7.0), (50, 17.0), (55, 75.0), (56, 74.0)]) is :reached(_, :unconfirmed)
  expect outlook([(30, 70.0), (50, 17.0), (55, 75.0)]) is :reached(_, :unexplained)
}

test "a lone hot reading doesn't take the roast out, even if meat could have warmed that fast" {
  expect outlook([(110, 57.0)]) is :reached(_, :unsupported)
  expect outlook([(10, 57.0)]) is :reached(_, :unexplained)
}

test "a second reading has to be from another minute, and not from one with a cold reading" {
  expect outlook([(10, 57.0), (10, 58.0)]) is :reached(_, :unexplained)
  expect outlook([(11, 57.0), (10, 58.0)]) is :reached(_, :unconfirmed)
  expect outlook([(11, 57.0), (10, 58.0), (10, 20.0)]) is :reached(_, :unexplained)
}

test "the readings that back up a hot one are from two earlier minutes" {
  expect outlook([(70, 31.0), (110, 57.0)]) is :reached(_, :unsupported)
  expect outlook([(70, 31.0), (70, 31.5), (110, 57.0), (110, 57.5)]) is :reached(_, :unsupported)
  expect outlook([(110, 57.0), (70, 31.0), (69, 30.5)]) is :reached(_, :confirmed)
}

test "the latest of those, and the coldest in its minute, has to be 3 C above the start" {
  expect outlook([(25, 6.0), (33, 8.0), (109, 57.0)]) is :reached(_, :confirmed)
  expect outlook([(25, 6.0), (33, 7.99), (109, 57.0)]) is :reached(_, :unsupported)
  expect outlook([(25, 6.0), (33, 8.0), (33, 7.99), (109, 57.0)]) is :reached(_, :unsupported)
  expect outlook([(33, 7.99), (32, 8.0), (109, 57.0)]) is :reached(_, :unsupported)
}

test "a colder reading, later or in the same minute, overrules a hot one" {
  expect outlook([(105, 54.0), (50, 17.0), (100, 58.0)]) is not :reached(..)
  expect outlook([(50, 17.0), (110, 56.0), (110, 58.0)]) is not :reached(..)
  expect outlook([(50, 17.0), (110, 58.0), (110, 56.0)]) is not :reached(..)
}

test "scatter is put up with to 1.5 C, and no further" {
  centers = SimulatedRoast {}.centers(80)
  scatter = each(1.4, 1.6)
  readings = [40, 60, 80].flat_map(at => [(at, centers[at] + scatter), (at, centers[at] - scatter)])
  expect (outlook(readings) is :forecast(_)) == (scatter < 1.5)
}

// In floats, 38 F plus 3 C comes to a little more than 43.4 F.
test "a rise of exactly 3 C is enough, on either scale" {
  (start, warmer, scale) = each(("38", "43.4", "F"), ("44", "49.4", "F"), ("5", "8", "C"))
  var roast = SimulatedRoast {}.with_readings([])
  roast.start.temperature = measures.Temperature.parse(start, scale) else panic("it's in range")
  temperature = measures.Temperature.parse(warmer, scale) else panic("it's in range")
  roast.readings = [Reading { ..roast.start, at: 10 }, Reading { at: 33, temperature }]
  expect assess(roast) is :forecast(_)

  roast.readings[1].temperature.degrees -= 0.01
  expect assess(roast) is :withheld(:barely_warming(_))
}

// Probes the `real` roast as it cooks, with a whole-degree probe that's off by `error` one way and
// then the other. Returns when it's done, and what its cook, who takes it to be `described`, is
// told from halfway on.
fn afternoon(
  real: SimulatedRoast,
  described: SimulatedRoast,
  error: F64 = 0.0,
) -> (Int, List<Outlook>) {
  centers = real.centers(420)
  finish = real.finish(centers)
  var readings = List<(Int, F64)>(), outlooks = List<Outlook>()
  for index, percent in [20, 35, 50, 70, 85] {
    at = finish * percent / 100
    readings.push((at, (centers[at] + if index % 2 == 0 { error } else { -error }).round()))
    if percent >= 50 { outlooks.push(assess(described.with_readings(readings))) }
  }

  (finish, outlooks)
}

fn window_in(told: Outlook) -> Window {
  :forecast(forecast) = told else panic("there's no forecast")
  forecast.window
}

// A window that spanned the whole afternoon would hold the finish too, so each has to be narrower
// than the one before, and the last within a tenth of the cooking time.
fn expect_windows_hold(real: SimulatedRoast, described: SimulatedRoast, error: F64 = 0.0) {
  (finish, outlooks) = afternoon(real, described, error)
  var width = finish
  for window in outlooks.map(told => window_in(told)) {
    expect window.opens <= finish <= window.closes
    expect window.closes - window.opens < width
    width = window.closes - window.opens
  }

  expect 10 * width <= finish
}

test "the window holds the finish for other cuts, ovens and targets" {
  set_time_limit(120s)
  roast = each(
    SimulatedRoast { target: 48.0, start: 18.0, oven: 220.0, surface_transfer: 90.0 },
    SimulatedRoast { target: 54.0, diameter: 0.07, length: 0.4, oven: 100.0 },
    SimulatedRoast { target: 63.0, diameter: 0.16, length: 0.09, start: 1.0, evaporation: 40.0 },
    SimulatedRoast { target: 71.0, diffusivity: 1.1e-7, surface_transfer: 22.0, oven: 180.0 },
    SimulatedRoast { target: 75.0, diameter: 0.19, diffusivity: 1.5e-7, evaporation: 40.0 },
    SimulatedRoast { target: 90.0, oven: 140.0, start: 12.0 },
  )

  expect_windows_hold(roast, roast)
}

test "the window holds the finish when the cook's figures are a little out" {
  set_time_limit(120s)
  real = SimulatedRoast { target: 63.0, evaporation: 40.0 }
  expect_windows_hold(
    real,
    each(
      SimulatedRoast { ..real, diameter: 0.108, length: 0.225 },
      SimulatedRoast { ..real, diameter: 0.132, length: 0.275 },
      SimulatedRoast { ..real, oven: 145.0 },
      SimulatedRoast { ..real, oven: 175.0 },
      SimulatedRoast { ..real, start: 4.0 },
      SimulatedRoast { ..real, start: 6.0 },
    ),
  )
}

test "the window holds the finish with a probe that wavers by half a degree" {
  expect_windows_hold(SimulatedRoast {}, SimulatedRoast {}, error: each(-0.5, 0.5))
}

// The first size was measured in inches and written as centimeters, and the second is the reverse.
test "a size or a starting temperature that's far out gets no forecast" {
  set_time_limit(120s)
  described = each(
    SimulatedRoast { diameter: 0.047, length: 0.098 },
    SimulatedRoast { diameter: 0.305, length: 0.635 },
    SimulatedRoast { diameter: 0.24 },
    SimulatedRoast { start: 0.0 },
    SimulatedRoast { start: 20.0 },
  )

  (_, outlooks) = afternoon(SimulatedRoast {}, described)
  for told in outlooks { expect told is :withheld(:poor_fit(..)) }
}

// README.md warns of the next two. The tests keep them from getting worse.
test "a radius given as the diameter passes for slow meat at halfway, and is found out after" {
  (finish, outlooks) = afternoon(SimulatedRoast {}, SimulatedRoast { diameter: 0.06 })
  expect outlooks is [:forecast(_), :withheld(:poor_fit(..)), :withheld(:poor_fit(..))]
  expect window_in(outlooks[0]).opens > finish
}

test "a wet roast with a target of 90 C outlasts its windows, until the forecast is withheld" {
  set_time_limit(120s)
  roast = SimulatedRoast { target: 90.0, oven: 140.0, evaporation: 60.0 }
  (finish, outlooks) = afternoon(roast, roast)
  expect finish == 333
  expect window_in(outlooks[0]).closes == 279 and window_in(outlooks[1]).closes == 291
  expect outlooks[2] is :withheld(:poor_fit(..))
}
