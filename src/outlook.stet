// Decides what may be said about the roast: that it's ready, when it will be, or that we can't
// tell.

import ./dinner { Reading, Roast, latest_position, speaks_for }
import ./fit { Allowance, Fit, Window, miss_at, soonest_finish, total_square }
import ./measures { exact_fahrenheit }

// These are in degrees Celsius.
const max_typical_miss = 1.5
const max_latest_miss = 3.0
const min_rise = 3

pub data Forecast { window: Window, diffusivity: F64, typical_miss: F64 }

// `probe_by` is the soonest that the roast could be done.
pub type Doubt =
  | too_few_readings(probe_by: Int)
  | barely_warming(probe_by: Int)
  | poor_fit(stray: Reading, miss: F64)

// A reading at the target is confirmed if the model explains it and earlier readings back it up.
// Failing that, it's unconfirmed if one from another minute agrees.
pub table Trust | takes_roast_out: Bool {
  confirmed     | true
  unconfirmed   | true
  unexplained   | false
  unsupported   | false
}

pub type Outlook =
  | not_started(Allowance)
  | reached(reading: Reading, trust: Trust)
  | forecast(Forecast)
  | withheld(Doubt)

// Claims use this too, so `assess` claims that it agrees with `earns_taking_out`.
pub fn Outlook.takes_roast_out(self) -> Bool {
  self is :reached(_, trust) and trust.takes_roast_out
}

// The root mean square of the misses is within 1.5 C, and the latest reading's is within 3 C.
spec fn is_close(readings: [Reading], modeled: [F64]) -> Bool {
  opaque
  modeled.size == readings.size
    and (total_square(readings, modeled, readings.size) / F64(readings.size)).sqrt() <= 1.5
    and latest_position(readings) is some(at)
    and miss_at(readings, modeled, at).abs() <= 3.0
}

// The model was fitted to this very roast, and came close to its readings.
spec fn model_explains(roast: Roast) -> Bool {
  last Fit.new(fitted) returned fit
    and identical(fitted, roast)
    and is_close(roast.readings, fit.modeled)
}

pub spec fn has_two_times(readings: [Reading]) -> Bool {
  opaque
  any first in readings {
    any second in readings { first.at != second.at }
  }
}

// The latest reading is below the target, and 3 C, which is 5.4 F, above the start.
spec fn is_on_its_way(roast: Roast) -> Bool {
  latest_position(roast.readings) is some(at)
    and exact_fahrenheit(roast.start.temperature) + 5400
      <= exact_fahrenheit(roast.readings[at].temperature)
      < exact_fahrenheit(roast.target)
}

pub spec fn earns_forecast(roast: Roast) -> Bool {
  model_explains(roast) and has_two_times(roast.readings) and is_on_its_way(roast)
}

// It shows the target, and every reading that doesn't is from an earlier minute.
spec fn stands_at_target(reading: Reading, roast: Roast) -> Bool {
  exact_fahrenheit(reading.temperature) >= exact_fahrenheit(roast.target)
    and every other in roast.readings {
      exact_fahrenheit(other.temperature) >= exact_fahrenheit(roast.target) or other.at < reading.at
    }
}

spec fn two_minutes_agree(roast: Roast) -> Bool {
  opaque
  any first in roast.readings {
    any second in roast.readings {
      first.at != second.at and stands_at_target(first, roast) and stands_at_target(second, roast)
    }
  }
}

// The readings from before this minute are from two times, and their latest is 3 C above the start.
spec fn warmed_before(minute: Int, roast: Roast) -> Bool {
  opaque
  earlier = roast.readings.filter(reading => reading.at < minute)
  has_two_times(earlier) and any previous in earlier {
    speaks_for(previous, earlier)
      and exact_fahrenheit(previous.temperature) >= exact_fahrenheit(roast.start.temperature) + 5400
  }
}

spec fn model_confirms(hot: Reading, roast: Roast) -> Bool {
  model_explains(roast) and warmed_before(hot.at, roast)
}

spec fn is_corroborated(hot: Reading, roast: Roast) -> Bool {
  two_minutes_agree(roast) or model_confirms(hot, roast)
}

pub spec fn earns_taking_out(roast: Roast) -> Bool {
  any hot in roast.readings {
    speaks_for(hot, roast.readings)
      and exact_fahrenheit(hot.temperature) >= exact_fahrenheit(roast.target)
      and is_corroborated(hot, roast)
  }
}

pub spec fn is_due(trust: Trust, hot: Reading, roast: Roast) -> Bool {
  match trust {
    :confirmed => model_confirms(hot, roast)
    :unconfirmed => two_minutes_agree(roast) and not model_confirms(hot, roast)
    :unexplained => not is_corroborated(hot, roast) and not model_explains(roast)
    :unsupported => not is_corroborated(hot, roast) and model_explains(roast)
  }
}

pub spec fn follows_readings(window: Window, roast: Roast) -> Bool {
  every reading in roast.readings {
    reading.at < window.opens <= window.likeliest <= window.closes
  }
}

// The latest reading is judged by itself too, or a long run of good ones could hide a change.
fn fits_well(fit: Fit, latest_at: Size) -> Bool {
  proved require latest_position(fit.roast.readings) == latest_at

  claim result == is_close(fit.roast.readings, fit.modeled)

  fit.typical_miss() <= max_typical_miss and fit.miss(latest_at).abs() <= max_latest_miss
}

fn spans_two_minutes(readings: [Reading]) -> Bool {
  claim result == has_two_times(readings)

  readings.any(reading => reading.at != readings[0].at)
}

// Whether the probe has shown the target in two different minutes since it last fell short.
fn has_two_hot_minutes(roast: Roast) -> Bool {
  claim result == two_minutes_agree(roast)

  cold = roast.readings.filter(reading => not reading.temperature.is_at_least(roast.target))
  last_cold = cold.map(reading => reading.at).max() else return spans_two_minutes(roast.readings)
  since = roast.readings.filter(reading => reading.at > last_cold)
  prove every reading in since {
    roast.readings.has(reading) and stands_at_target(reading, roast)
  }

  spans_two_minutes(since)
}

// Until the center has been seen to warm, the model can bend to meet nearly any hot reading.
fn was_warming(roast: Roast, minute: Int) -> Bool {
  claim result == warmed_before(minute, roast)

  earlier = Roast { ..roast, readings: roast.readings.filter(reading => reading.at < minute) }
  previous = earlier.latest() else return false
  spans_two_minutes(earlier.readings)
    and previous.temperature.is_warmer_by(min_rise, than: roast.start.temperature)
}

fn judge(roast: Roast, latest_at: Size, fit: Fit) -> Outlook {
  proved require identical(fit.roast, roast) and latest_position(roast.readings) == latest_at

  claim (result is :reached(..)) == roast.readings[latest_at].temperature.is_at_least(roast.target)
  claim if result is :reached(reading, _) { reading == roast.readings[latest_at] }
  claim if result is :reached(reading, trust) {
    (trust == :confirmed)
      == (is_close(roast.readings, fit.modeled) and warmed_before(reading.at, roast))
  }

  claim if result is :reached(_, trust) and trust != :confirmed {
    (trust == :unconfirmed) == two_minutes_agree(roast)
  }

  claim if result is :reached(_, trust) and trust is :unexplained | :unsupported {
    (trust == :unsupported) == is_close(roast.readings, fit.modeled)
  }

  claim if result is :forecast(forecast) { forecast.window.opens > roast.readings[latest_at].at }

  claim (result is :forecast(_))
    == (is_close(roast.readings, fit.modeled)
      and has_two_times(roast.readings)
      and is_on_its_way(roast))

  latest = roast.readings[latest_at]
  is_good_fit = fits_well(fit, latest_at)
  if latest.temperature.is_at_least(roast.target) {
    if is_good_fit and was_warming(roast, latest.at) { return :reached(latest, :confirmed) }
    if has_two_hot_minutes(roast) { return :reached(latest, :unconfirmed) }
    return :reached(latest, if is_good_fit { :unsupported } else { :unexplained })
  }

  // Some curve passes through nearly any one point, so a lone reading tests nothing.
  if not spans_two_minutes(roast.readings) {
    return :withheld(:too_few_readings(soonest_finish(roast, latest)))
  }

  if not is_good_fit {
    (stray, miss) = fit.odd_one_out()
    return :withheld(:poor_fit(stray, miss))
  }

  if not latest.temperature.is_warmer_by(min_rise, than: roast.start.temperature) {
    return :withheld(:barely_warming(soonest_finish(roast, latest)))
  }

  :forecast(Forecast {
    window: fit.window(latest),
    diffusivity: fit.diffusivity(),
    typical_miss: fit.typical_miss(),
  })
}

pub fn assess(roast: Roast) -> Outlook {
  claim result is not :not_started(_)

  // Only a reading from the probe marks the target as reached, and a hot latest one is enough.
  claim if result is :reached(reading, _) {
    roast.readings.has(reading)
      and speaks_for(reading, roast.readings)
      and exact_fahrenheit(reading.temperature) >= exact_fahrenheit(roast.target)
  }

  claim every reading in roast.readings {
    if speaks_for(reading, roast.readings)
        and exact_fahrenheit(reading.temperature) >= exact_fahrenheit(roast.target) {
      result is :reached(..)
    }
  }

  // A roast is never called ready while the last word from the probe is that it's underdone.
  claim every cold in roast.readings {
    if result is :reached(reading, _)
        and exact_fahrenheit(cold.temperature) < exact_fahrenheit(roast.target) {
      cold.at < reading.at
    }
  }

  // There's no forecast from a poor fit, and none is withheld without one of the other reasons.
  claim (result is :forecast(_)) == earns_forecast(roast)

  claim if result is :reached(reading, trust) { is_due(trust, reading, roast) }
  claim result.takes_roast_out() == earns_taking_out(roast)
  claim if result is :forecast(_) or result.takes_roast_out() { has_two_times(roast.readings) }
  claim if result is :forecast(forecast) { follows_readings(forecast.window, roast) }

  latest =
    roast.latest() else return :withheld(:too_few_readings(soonest_finish(roast, roast.start)))
  latest_at = roast.readings.find(latest) else panic("the latest is one of the readings")
  judge(roast, latest_at, Fit(roast))
}
