// What the host has told us.

import ./measures { ClockTime, Meters, Minutes, Temperature, exact_fahrenheit }

pub type Shelves = Int where 0 <= it <= 99
pub type CookingTime = Minutes where it >= 1

// The temperature at the roast's center.
pub data Reading { at: ClockTime, temperature: Temperature }

pub data Roast {
  diameter: Meters,
  length: Meters,
  oven: Temperature,
  target: Temperature,
  start: Reading,           // as it went in, which may be a guess
  readings: List<Reading>,  // from the probe, in any order
}

// A fresh dish is wanted straight from the oven. That only counts until it has gone in.
pub data Side { name: Text, minutes: CookingTime, is_fresh: Bool = false }

// A dish is in the oven from the minute `from`, and its shelf is empty again at `until()`.
pub data Slot { side: Side, from: Int }

pub fn Slot.until(self) -> Int { @from + @side.minutes }

// A time that the host has named, with its line in her file, in case it turns out to be a mistake.
pub data NamedTime { at: ClockTime, line: Int }

// A roast that's only planned has 00:00 as its start, since that's the soonest that it could go in.
pub type Stage = planned | in_oven | out(NamedTime)

pub data Dinner {
  roast: Roast,
  rest: Minutes,
  shelves: Shelves,     // not counting the one that the roast is on
  started: List<Slot>,  // the side dishes that have gone in
  waiting: List<Side>,  // and those that haven't
  serve: NamedTime? = none,
  stage: Stage = :in_oven,
}
  where stage != :planned
    or (serve is not none
      and roast.start.at == 0
      and roast.readings.is_empty()
      and started.is_empty())

// The latest time at which the host says that something happened. The program doesn't read the
// clock.
pub fn Dinner.now(self) -> Int {
  claim never panics
  claim result >= @roast.start.at
  claim every reading in @roast.readings { reading.at <= result }
  claim every slot in @started { slot.from <= result }
  claim if @stage is :out(out) { out.at <= result }
  claim result == @roast.start.at
    or (@stage is :out(out) and out.at == result)
    or (any reading in @roast.readings { reading.at == result })
    or any slot in @started { slot.from == result }

  var now = Int(@roast.start.at)
  for reading in @roast.readings { now = max(now, reading.at) }
  for slot in @started { now = max(now, slot.from) }
  if @stage is :out(out) { now = max(now, out.at) }
  now
}

// The roast as it's judged, which is without any readings from after the minute that it came out.
pub fn Dinner.judged_roast(self) -> Roast {
  claim identical(result, Roast { ..@roast, readings: result.readings })
  claim if @stage is :out(out) {
    result.readings == @roast.readings.filter(reading => reading.at <= out.at)
  } else {
    result.readings == @roast.readings
  }

  :out(out) = @stage else return @roast
  Roast { ..@roast, readings: @roast.readings.filter(reading => reading.at <= out.at) }
}

// The reading that speaks for the roast now. Of several in the same minute, that's the coldest.
pub fn Roast.latest(self) -> Reading? {
  claim (result is none) == @readings.is_empty()
  claim if result is some(latest) { @readings.has(latest) and speaks_for(latest, @readings) }
  claim if result is some(latest) { @readings.find(latest) == latest_position(@readings) }

  var latest = try @readings.first()
  for reading in @readings {
    is_colder = not reading.temperature.is_at_least(latest.temperature)
    if reading.at > latest.at or (reading.at == latest.at and is_colder) { latest = reading }
  }

  latest
}

pub spec fn speaks_for(latest: Reading, readings: [Reading]) -> Bool {
  every other in readings {
    other.at < latest.at
      or (other.at == latest.at
        and exact_fahrenheit(other.temperature) >= exact_fahrenheit(latest.temperature))
  }
}

pub spec fn latest_position(readings: [Reading]) -> Int? {
  opaque
  readings.find_where(reading => speaks_for(reading, readings))
}
