// What the host has told us.

import ./measures { ClockTime, Meters, Minutes, Temperature, exact_fahrenheit }

pub type Shelves = Int where 0 <= it <= 99
pub type CookingTime = Minutes where it >= 1

// The temperature at the roast's center.
pub data Reading { at: ClockTime, temperature: Temperature }

pub data Roast {
  diameter: Meters,
  length: Meters,
  oven: Temperature,
  target: Temperature,
  start: Reading,           // as it went in, which may be a guess
  readings: List<Reading>,  // from the probe, in any order
}

pub data Side { name: Text, minutes: CookingTime }

// `shelves` leaves out the one that the roast is on.
pub data Dinner { roast: Roast, rest: Minutes, shelves: Shelves, sides: List<Side> }

// The reading that speaks for the roast now. Of several in the same minute, that's the coldest.
pub fn Roast.latest(self) -> Reading? {
  claim (result is none) == @readings.is_empty()
  claim if result is some(latest) { @readings.has(latest) and speaks_for(latest, @readings) }

  var latest = try @readings.first()
  for reading in @readings {
    is_colder = not reading.temperature.is_at_least(latest.temperature)
    if reading.at > latest.at or (reading.at == latest.at and is_colder) { latest = reading }
  }

  latest
}

pub spec fn speaks_for(latest: Reading, readings: [Reading]) -> Bool {
  every other in readings {
    other.at < latest.at
      or (other.at == latest.at
        and exact_fahrenheit(other.temperature) >= exact_fahrenheit(latest.temperature))
  }
}
