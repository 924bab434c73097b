// How the center of a solid cylinder warms in an oven.
//
// This is the textbook series solution of the heat equation. A cylinder is where a rod of endless
// length meets a slab of endless width, and its solution is the product of theirs.

import math { pi }
import ./libm { Libm }

// Below this Fourier number, the center has moved by less than a billionth of the way, and the
// series would need ever more terms to say so.
const first_fourier = 0.01

// From `first_fourier` on, the terms after these add less than a billionth.
const term_count = 16

// Heat travels inward along the rod's radius, and along half of the slab's thickness.
type Shape = rod | slab

// One term of a series: weight * exp(-root² * Fourier number).
type Term { root: F64, weight: F64 }

// `depth` is the distance from the surface to the center, in meters.
type Series { depth: F64, terms: List<Term> }

pub type Cylinder { rod: Series, slab: Series }

// Is zero at each root of the series. The Biot number says how readily heat enters the surface,
// compared with how readily it crosses the depth.
fn Shape.boundary(self, biot: F64, x: F64) -> F64 {
  match self {
    :rod => x * Libm.j1(x) - biot * Libm.j0(x)
    :slab => x * x.sin() - biot * x.cos()
  }
}

// For either shape, there's exactly one root between each multiple of pi and the next.
fn Shape.root(self, biot: F64, index: Int) -> F64 {
  var low = F64(index) * pi, high = F64(index + 1) * pi
  starts_negative = @boundary(biot, low) < 0.0
  for _ in 0..44 {
    middle = (low + high) / 2.0
    if (@boundary(biot, middle) < 0.0) == starts_negative { low = middle } else { high = middle }
  }

  (low + high) / 2.0
}

fn Shape.weight(self, root: F64) -> F64 {
  match self {
    :rod => {
      j0 = Libm.j0(root)
      j1 = Libm.j1(root)
      2.0 * j1 / (root * (j0 * j0 + j1 * j1))
    }
    :slab => 4.0 * root.sin() / (2.0 * root + (2.0 * root).sin())
  }
}

fn Series.new(shape: Shape, depth: F64, surface_transfer: F64) -> Series {
  terms = List.filled_by(term_count, index => {
    root = shape.root(surface_transfer * depth, index)
    Term { root, weight: shape.weight(root) }
  })

  Series { depth, terms }
}

fn Series.gaps_left(self, diffusivity: F64, seconds: [F64]) -> List<F64> {
  fouriers = seconds.map(elapsed => diffusivity * elapsed / (@depth * @depth))
  var powers = List<F64>()
  for fourier in fouriers {
    for term in @terms { powers.push(-term.root * term.root * fourier) }
  }

  decays = Libm.exp(powers)
  List.filled_by(fouriers.size, at => {
    if fouriers[at] < first_fourier { return 1.0 }
    var gap = 0.0
    for index, term in @terms { gap += term.weight * decays[at * @terms.size + index] }
    gap
  })
}

// The sizes are in meters. `surface_transfer` is the oven's heat transfer coefficient divided by
// the meat's conductivity, per meter.
pub fn Cylinder.new(diameter: F64, length: F64, surface_transfer: F64) -> Cylinder {
  Cylinder {
    rod: Series(:rod, diameter / 2.0, surface_transfer),
    slab: Series(:slab, length / 2.0, surface_transfer),
  }
}

// Returns the share of the first gap between the center's temperature and the oven's that's left
// after each of these times. It falls from 1 toward 0. `diffusivity` is in m² a second.
pub fn Cylinder.gaps_left(self, diffusivity: F64, seconds: [F64]) -> List<F64> {
  rod = @rod.gaps_left(diffusivity, seconds)
  slab = @slab.gaps_left(diffusivity, seconds)
  List.filled_by(seconds.size, at => rod[at] * slab[at])
}
