// Fits the cylinder to the readings, and says when it would reach the target.
//
// Three things are unknown: how quickly heat travels through the meat, how readily it enters the
// surface, and how much of the oven's heat is lost to evaporation. A few readings can't tell those
// apart, so this tries a grid of all three. Every curve that explains the readings nearly as well
// as the best one has a say in the window.

import ./cylinder { Cylinder }
import ./dinner { Reading, Roast }

// Meat is near 0.13 mm² a second. Steps of 1% from here reach 0.25, which leaves room for a roast
// that isn't quite round, but not for readings that no meat could give.
const lowest_diffusivity = 0.7e-7
const diffusivity_step = 1.01
const diffusivity_count = 129

// Per meter, from still air to a strong fan.
const surface_transfers = [15.0, 20.0, 26.0, 34.0, 45.0, 60.0, 80.0, 110.0, 150.0, 220.0]

// A wet surface makes the oven feel cooler, by these shares of its lead over the raw meat.
const evaporation_losses = [0.1, 0.2, 0.3, 0.4, 0.5]

// Before there are readings, the meat is taken to be slowish, with nothing lost to evaporation.
const slowish_diffusivity = 1.2e-7
const slowish_surface_transfer = 34.0

// No probe is trusted to be closer than this, in degrees Celsius.
const probe_error = 0.5

// `surface` is a position in `surface_transfers`, and `felt_oven` is in degrees Celsius.
type Curve { surface: Size, diffusivity: F64, felt_oven: F64, squared_misses: F64 }

pub type Fit {
  pub readonly roast: Roast,
  cylinders: List<Cylinder>,
  best: Curve,
  plausible: List<Curve>,

  // The best curve's temperature at the time of each reading, in degrees Celsius.
  pub readonly modeled: List<F64>,
}
  claim @modeled.size == @roast.readings.size

// How far a reading is above the model, in degrees Celsius.
pub spec fn miss_at(readings: [Reading], modeled: [F64], at: Int) -> F64 {
  if 0 <= at < min(readings.size, modeled.size) {
    readings[at].temperature.celsius() - modeled[at]
  } else {
    0.0
  }
}

// The sum of the squares of the first `count` misses.
pub spec fn total_square(readings: [Reading], modeled: [F64], count: Int) -> F64 {
  if count <= 0 { return 0.0 }
  miss = miss_at(readings, modeled, count - 1)
  total_square(readings, modeled, count - 1) + miss * miss
}

// The times are counted like a ClockTime.
pub data Window { opens: Int, likeliest: Int, closes: Int } where opens <= likeliest <= closes

// In minutes.
pub type Allowance = Int where it >= 1

fn diffusivity_at(step: Int) -> F64 { lowest_diffusivity * diffusivity_step.pow(F64(step)) }

fn seconds_in(roast: Roast, time: Int) -> F64 { F64(time - roast.start.at) * 60.0 }

fn gaps_at_readings(roast: Roast, cylinder: Cylinder, diffusivity: F64) -> List<F64> {
  cylinder.gaps_left(roast.readings.map(reading => diffusivity * seconds_in(roast, reading.at)))
}

fn temperatures(roast: Roast, gaps: [F64], felt_oven: F64) -> List<F64> {
  first_gap = felt_oven - roast.start.temperature.celsius()
  gaps.map(gap => felt_oven - gap * first_gap)
}

fn sum_of_squared_misses(readings: [Reading], modeled: [F64]) -> F64 {
  require modeled.size == readings.size

  claim identical(result, total_square(readings, modeled, readings.size))

  var total = 0.0
  for at, reading in readings {
    miss = reading.temperature.celsius() - modeled[at]
    total += miss * miss
  }

  total
}

// A surface dries in the end, so this leaves out a loss that would stall the roast near its target.
fn felt_ovens(roast: Roast) -> List<F64> {
  oven = roast.oven.celsius()
  var ovens: List<F64> = [oven]
  for loss in evaporation_losses {
    felt = oven - loss * (oven - roast.start.temperature.celsius())
    if felt >= roast.target.celsius() + 10.0 { ovens.push(felt) }
  }

  ovens
}

// Walks the grid, and gives `visit` each curve with its temperature at the time of each reading.
fn each_curve(roast: Roast, cylinders: [Cylinder], visit: fn(Curve, [F64])) {
  ovens = felt_ovens(roast)
  for surface, cylinder in cylinders {
    for step in 0..diffusivity_count {
      diffusivity = diffusivity_at(step)
      gaps = gaps_at_readings(roast, cylinder, diffusivity)
      for felt_oven in ovens {
        modeled = temperatures(roast, gaps, felt_oven)
        squared_misses = sum_of_squared_misses(roast.readings, modeled)
        visit(Curve { surface, diffusivity, felt_oven, squared_misses }, modeled)
      }
    }
  }
}

pub fn Fit.new(roast: Roast) -> Fit {
  require not roast.readings.is_empty()

  claim identical(result.roast, roast)

  cylinders = surface_transfers.map(transfer => Cylinder(roast.diameter, roast.length, transfer))
  var curves = List<Curve>()
  each_curve(roast, cylinders, (curve, _) => curves.push(curve))
  best = curves.min_by(curve => curve.squared_misses) else panic("the grid isn't empty")
  best_gaps = gaps_at_readings(roast, cylinders[best.surface], best.diffusivity)

  // This admits the curves within two standard errors of the best.
  variance = max(best.squared_misses / F64(roast.readings.size), probe_error * probe_error)
  plausible = curves.filter(curve => curve.squared_misses <= best.squared_misses + 4.0 * variance)
  Fit { roast, cylinders, best, plausible, modeled: temperatures(roast, best_gaps, best.felt_oven) }
}

// In m² a second.
pub fn Fit.diffusivity(self) -> F64 { @best.diffusivity }

// How far the reading at this position is above the best curve, in degrees Celsius.
pub fn Fit.miss(self, at: Size) -> F64 { @roast.readings[at].temperature.celsius() - @modeled[at] }

// Returns the reading that the others do best without, and how far it is above their curve. The
// best curve for them all won't tell, since it bends toward a stray latest reading.
pub fn Fit.odd_one_out(self) -> (Reading, F64) {
  readings = @roast.readings
  var odd = (readings[0], 0.0), least = F64.infinity()
  each_curve(@roast, @cylinders, (curve, modeled) => {
    for at, reading in readings {
      miss = reading.temperature.celsius() - modeled[at]
      if curve.squared_misses - miss * miss < least {
        least = curve.squared_misses - miss * miss
        odd = (reading, miss)
      }
    }
  })

  odd
}

// The root mean square of the misses.
pub fn Fit.typical_miss(self) -> F64 {
  (sum_of_squared_misses(@roast.readings, @modeled) / F64(@modeled.size)).sqrt()
}

// Returns the minutes left by each plausible curve that has this surface. A curve is scaled to pass
// through `latest`, so that it can't finish before a reading that was still below the target.
fn Fit.minutes_left(self, surface: Size, latest: Reading) -> List<Int> {
  curves = @plausible.filter(curve => curve.surface == surface)
  elapsed = seconds_in(@roast, latest.at)
  gaps = @cylinders[surface].gaps_left(curves.map(curve => curve.diffusivity * elapsed))
  final_gaps = List.filled_by(curves.size, at => {
    oven = curves[at].felt_oven
    gaps[at] * (oven - @roast.target.celsius()) / (oven - latest.temperature.celsius())
  })

  exposures = @cylinders[surface].exposures_until(final_gaps)
  List.filled_by(curves.size, at => {
    minutes = (exposures[at] / curves[at].diffusivity - elapsed) / 60.0
    max(minutes.ceil().to_int() else panic("an exposure is finite"), 1)
  })
}

// When the roast could first be at its target, going by this one reading. It needs no fit, since
// it takes the quickest meat on the grid, in a strong fan and with nothing lost to evaporation.
pub fn soonest_finish(roast: Roast, latest: Reading) -> Int {
  cylinder = Cylinder(roast.diameter, roast.length, surface_transfers[surface_transfers.size - 1])
  oven = roast.oven.celsius()
  first_gap = oven - roast.start.temperature.celsius()
  gaps = [latest.temperature, roast.target].map(center => (oven - center.celsius()) / first_gap)
  exposures = cylinder.exposures_until(gaps)
  minutes = (exposures[1] - exposures[0]) / diffusivity_at(diffusivity_count - 1) / 60.0
  latest.at + (minutes.floor().to_int() else panic("an exposure is finite"))
}

// The minutes to allow for a roast that hasn't gone in yet.
pub fn allowance(roast: Roast) -> Allowance {
  cylinder = Cylinder(roast.diameter, roast.length, slowish_surface_transfer)
  oven = roast.oven.celsius()
  gap = (oven - roast.target.celsius()) / (oven - roast.start.temperature.celsius())
  minutes = cylinder.exposures_until([gap])[0] / slowish_diffusivity / 60.0
  minutes.ceil().to_int() else panic("an exposure is finite")
}

// The model leaves out fat, bone and an opened door, so each end of the window moves out by this.
fn margin(minutes_left: Int) -> Int { minutes_left.ceil_div(10) }

pub fn Fit.window(self, latest: Reading) -> Window {
  require not latest.temperature.is_at_least(@roast.target)

  claim result.opens > latest.at

  var estimates = List<Int>()
  for surface in 0..@cylinders.size { estimates.append(@minutes_left(surface, latest)) }
  estimates.sort()

  // The window covers the middle nine tenths of the plausible curves.
  fewest = estimates[estimates.size / 20]
  most = estimates[estimates.size - 1 - estimates.size / 20]
  Window {
    opens: latest.at + max(fewest - margin(fewest), 1),
    likeliest: latest.at + estimates[estimates.size / 2],
    closes: latest.at + most + margin(most),
  }
}
