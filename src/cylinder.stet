// How the center of a solid cylinder warms in an oven.
//
// This is the textbook series solution of the heat equation. A cylinder is where a rod of endless
// length meets a slab of endless width, and its solution is the product of theirs.
//
// Time and diffusivity only matter as their product, which is called the exposure here, in m².

import math { pi }
import ./libm { Libm }

// Below this Fourier number, the center has moved by less than a billionth of the way, and the
// series would need ever more terms to say so.
const first_fourier = 0.01

// From `first_fourier` on, the terms after these add less than a billionth.
const term_count = 16

// Even the largest roast has no gap left after this.
const endless_exposure = 1000.0

// Heat travels inward along the rod's radius, and along half of the slab's thickness.
type Shape = rod | slab

// One term of a series: weight * exp(-root² * Fourier number).
type Term { root: F64, weight: F64 }

// `depth` is the distance from the surface to the center, in meters.
type Series { depth: F64, terms: List<Term> }

pub type Cylinder { rod: Series, slab: Series }

// Finds where each of `count` tests turns true, within `bounds`. The searches go in step, so that
// each round is one trip to the C library.
fn bisect(
  count: Size,
  bounds: fn(Int) -> (F64, F64),
  are_past: fn([F64]) -> List<Bool>,
) -> List<F64> {
  var ranges = List.filled_by(count, index => bounds(index))
  for _ in 0..48 {
    middles = ranges.map(((low, high)) => (low + high) / 2.0)
    for index, is_past in are_past(middles) {
      if is_past { ranges[index].1 = middles[index] } else { ranges[index].0 = middles[index] }
    }
  }

  ranges.map(((_, high)) => high)
}

// The profile of temperature across the depth, and how steeply it falls, at each of `xs`.
fn Shape.profiles(self, xs: [F64]) -> List<(F64, F64)> {
  match self {
    :rod => {
      j0 = Libm.j0(xs)
      j1 = Libm.j1(xs)
      List.filled_by(xs.size, at => (F64(j0[at]), F64(j1[at])))
    }
    :slab => xs.map(x => (x.cos(), x.sin()))
  }
}

// Solves x * fall(x) = biot * profile(x), which balances the heat at the surface. For either shape,
// the left side crosses the right once between each multiple of pi and the next, upward at first
// and then in alternate directions.
fn Shape.roots(self, biot: F64) -> List<F64> {
  bisect(
    term_count,
    index => (F64(index) * pi, F64(index + 1) * pi),
    xs => {
      profiles = @profiles(xs)
      List.filled_by(xs.size, index => {
        (profile, fall) = profiles[index]
        (xs[index] * fall > biot * profile) == (index % 2 == 0)
      })
    },
  )
}

fn Shape.weight(self, root: F64, profile: F64, fall: F64) -> F64 {
  match self {
    :rod => 2.0 * fall / (root * (profile * profile + fall * fall))
    :slab => 2.0 * fall / (root + profile * fall)
  }
}

fn Series.new(shape: Shape, depth: F64, surface_transfer: F64) -> Series {
  roots = shape.roots(biot: surface_transfer * depth)
  profiles = shape.profiles(roots)
  terms = List.filled_by(roots.size, index => {
    (profile, fall) = profiles[index]
    Term { root: roots[index], weight: shape.weight(roots[index], profile, fall) }
  })

  Series { depth, terms }
}

fn Series.gaps_left(self, exposures: [F64]) -> List<F64> {
  fouriers = exposures.map(exposure => exposure / (@depth * @depth))
  var powers = List<F64>()
  for fourier in fouriers {
    for term in @terms { powers.push(-term.root * term.root * fourier) }
  }

  decays = Libm.exp(powers)
  List.filled_by(fouriers.size, at => {
    if fouriers[at] < first_fourier { return 1.0 }
    var gap = 0.0
    for index, term in @terms { gap += term.weight * decays[at * @terms.size + index] }
    gap
  })
}

// The sizes are in meters. `surface_transfer` is the oven's heat transfer coefficient divided by
// the meat's conductivity, per meter.
pub fn Cylinder.new(diameter: F64, length: F64, surface_transfer: F64) -> Cylinder {
  Cylinder {
    rod: Series(:rod, diameter / 2.0, surface_transfer),
    slab: Series(:slab, length / 2.0, surface_transfer),
  }
}

// Returns the share of the first gap between the center's temperature and the oven's that's left
// after each exposure. It falls from 1 toward 0.
pub fn Cylinder.gaps_left(self, exposures: [F64]) -> List<F64> {
  rod = @rod.gaps_left(exposures)
  slab = @slab.gaps_left(exposures)
  List.filled_by(exposures.size, at => rod[at] * slab[at])
}

// The inverse of `gaps_left`.
pub fn Cylinder.exposures_until(self, gaps: [F64]) -> List<F64> {
  bisect(
    gaps.size,
    _ => (0.0, endless_exposure),
    exposures => {
      left = @gaps_left(exposures)
      List.filled_by(gaps.size, at => left[at] <= gaps[at])
    },
  )
}
