import ./simulated_roast { SimulatedRoast }

fn outlook(readings: [(Int, F64)]) -> Outlook { assess(SimulatedRoast {}.with_readings(readings)) }

test "readings that follow the model get a forecast" {
  expect outlook([(30, 7.0), (50, 17.0), (70, 31.0)]) is :forecast(_)
}

test "a forecast takes readings at two different times" {
  expect outlook([]) == :withheld(:too_few_readings)
  expect outlook([(50, 17.0)]) == :withheld(:too_few_readings)
  expect outlook([(50, 17.0), (50, 17.5)]) == :withheld(:too_few_readings)
}

test "there's no forecast until the heat reaches the center" {
  expect outlook([(10, 5.0), (20, 5.5)]) == :withheld(:barely_warming)
}

test "a stray reading withholds the forecast, and is named" {
  expect outlook([(30, 7.0), (50, 17.0), (60, 36.0), (70, 31.0), (80, 38.0)])
    is :withheld(:poor_fit(Reading { at: 60, .. }, _))
}

test "a roast that stalls, cools, stays cold or warms impossibly fast gets no forecast" {
  expect outlook([(50, 17.0), (70, 31.0), (90, 32.0), (110, 32.0)]) is :withheld(:poor_fit(..))
  expect outlook([(50, 25.0), (70, 18.0)]) is :withheld(:poor_fit(..))
  expect outlook([(120, 5.0), (240, 5.0)]) is :withheld(:poor_fit(..))
  expect outlook([(5, 20.0), (10, 40.0)]) is :withheld(:poor_fit(..))
  expect outlook([(50, 17.0), (14_399, 31.0)]) is :withheld(:poor_fit(..))
}

test "a long run of good readings doesn't hide a bad latest one" {
  centers = SimulatedRoast {}.centers(80)
  good = List.filled_by(79, minute => (minute + 1, centers[minute + 1]))
  expect outlook(good + [(80, centers[80] - 6.0)])
    is :withheld(:poor_fit(Reading { at: 80, .. }, _))
}

test "the target is reached at the target, and not a hundredth before" {
  expect outlook([(50, 17.0), (70, 31.0), (110, 57.0)]) is :reached(Reading { at: 110, .. }, true)
  expect outlook([(50, 17.0), (70, 31.0), (110, 56.99)]) is :forecast(_)
}

test "a hot reading that the model can't explain is believed once a second one agrees" {
  expect outlook([(30, 7.0), (50, 17.0), (55, 75.0)]) is :reached(_, false)
  expect outlook([(30, 7.0), (50, 17.0), (55, 75.0), (56, 74.0)]) is :reached(_, true)
  expect outlook([(30, 70.0), (50, 17.0), (55, 75.0)]) is :reached(_, false)
}

test "a lone hot reading is believed only if meat could have warmed that fast" {
  expect outlook([(110, 57.0)]) is :reached(_, true)
  expect outlook([(10, 57.0)]) is :reached(_, false)
}

test "a second reading can be from the same minute, but not from a minute with a cold one" {
  expect outlook([(10, 57.0), (10, 58.0)]) is :reached(_, true)
  expect outlook([(11, 57.0), (10, 58.0), (10, 20.0)]) is :reached(_, false)
}

test "a colder reading, later or in the same minute, overrules a hot one" {
  expect outlook([(105, 54.0), (50, 17.0), (100, 58.0)]) is not :reached(..)
  expect outlook([(50, 17.0), (110, 56.0), (110, 58.0)]) is not :reached(..)
  expect outlook([(50, 17.0), (110, 58.0), (110, 56.0)]) is not :reached(..)
}

test "scatter is put up with to 1.5 C, and no further" {
  centers = SimulatedRoast {}.centers(80)
  scatter = each(1.4, 1.6)
  readings = [40, 60, 80].flat_map(at => [(at, centers[at] + scatter), (at, centers[at] - scatter)])
  expect (outlook(readings) is :forecast(_)) == (scatter < 1.5)
}

// In floats, 38 F plus 3 C comes to a little more than 43.4 F.
test "a rise of exactly 3 C is enough, on either scale" {
  (start, warmer, scale) = each(("38", "43.4", "F"), ("44", "49.4", "F"), ("5", "8", "C"))
  var roast = SimulatedRoast {}.with_readings([])
  roast.start.temperature = measures.Temperature.parse(start, scale) else panic("it's in range")
  temperature = measures.Temperature.parse(warmer, scale) else panic("it's in range")
  roast.readings = [Reading { ..roast.start, at: 10 }, Reading { at: 33, temperature }]
  expect assess(roast) is :forecast(_)

  roast.readings[1].temperature.degrees -= 0.01
  expect assess(roast) == :withheld(:barely_warming)
}
