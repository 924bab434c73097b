// What the host has told us.

import ./measures { ClockTime, Meters, Minutes, Temperature }

pub type Shelves = Int where 0 <= it <= 99
pub type CookingTime = Minutes where it >= 1

// The temperature at the roast's center.
pub data Reading { at: ClockTime, temperature: Temperature }

pub data Roast {
  diameter: Meters,
  length: Meters,
  oven: Temperature,
  target: Temperature,
  start: Reading,           // as it went in, which may be a guess
  readings: List<Reading>,  // from the probe, in any order
}

pub data Side { name: Text, minutes: CookingTime }

// `shelves` leaves out the one that the roast is on.
pub data Dinner { roast: Roast, rest: Minutes, shelves: Shelves, sides: List<Side> }
