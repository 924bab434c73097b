// What the host is told about a simulated roast, compared with what that roast really does.

import ./dinner { Dinner, NamedTime, Roast }
import ./page { page_for }
import ./simulated_roast { SimulatedRoast }

fn roast_alone(roast: Roast) -> Dinner {
  Dinner { roast, rest: 15, shelves: 1, started: [], waiting: [] }
}

type Centimeters = Int where 5 <= it <= 14
type Percent = Int where 0 <= it < 100
type FewReadings = List<Percent> where it.size <= 2

// She has probed at these shares of the cooking time, and now waits for as long as she's told to.
test "the roast doesn't overcook while the host waits to probe it" (
  diameter: Centimeters,
  shares: FewReadings,
) {
  set_time_limit(120s)
  real = SimulatedRoast { diameter: F64(diameter) / 100.0, oven: 220.0, surface_transfer: 80.0 }
  centers = real.centers(diameter * 9)
  finish = real.finish(centers)
  times = shares.map(share => max(finish * share / 100, 1))
  roast = real.with_readings(times.map(at => (at, centers[at])))
  page = page_for(roast_alone(roast))
  now = times.max() else 0
  expect now < page.next_probe(now) <= finish
}

test "a quick roast isn't done before its plan's first probe" {
  diameter = each(5, 9, 14)
  real = SimulatedRoast { diameter: F64(diameter) / 100.0, oven: 220.0, surface_transfer: 80.0 }
  centers = real.centers(diameter * 9)
  finish = real.finish(centers)
  page = page_for(Dinner {
    ..roast_alone(real.with_readings([])),
    serve: NamedTime { at: 900, line: 1 },
    stage: :planned,
  })

  (goes_in, _) = page.lines[0]
  expect goes_in < page.next_probe(goes_in) <= goes_in + finish
}

type RawMinute = Int where 2 <= it <= 70
type HotLines = List<Percent> where 1 <= it.size <= 3
type HonestReadings = List<Percent> where it.size <= 4

// The center is at 31 C or less. Her earlier readings were true, and this minute's are at the
// target or up to 10 C above it.
test "one minute with the probe off center doesn't take out a raw roast" (
  minute: RawMinute,
  shares: HonestReadings,
  excesses: HotLines,
) {
  set_time_limit(120s)
  real = SimulatedRoast {}
  centers = real.centers(minute)
  honest = shares.map(share => max(minute * share / 100, 1)).map(at => (Int(at), centers[at]))
  hot = excesses.map(tenths => (Int(minute), real.target + F64(tenths) / 10.0))
  roast = real.with_readings(honest + hot)
  page = page_for(roast_alone(roast))
  expect page.says("Target reached") and page.lines.is_empty()
  expect page.says("Please take another reading")
}

test "a wet roast that outlasts its window came with a warning" {
  set_time_limit(120s)
  (target, oven) = each((90.0, 140.0), (85.0, 130.0), (74.0, 100.0), (65.0, 90.0))
  real = SimulatedRoast { diameter: 0.09, target, oven, evaporation: 80.0 }
  centers = real.centers(600)
  finish = real.finish(centers)
  roast = real.with_readings([25, 40, 55].map(at => (at, centers[at])))
  page = page_for(Dinner { ..roast_alone(roast), rest: 0 })
  (closes, _) = page.lines.last() else panic("there's a timetable")
  expect closes < finish and page.warns_of_stall()
}
