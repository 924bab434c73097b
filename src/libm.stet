// The GNU C library's mathematics. libm.c answers the port, in a sandbox.

// No Bessel function of the first kind leaves this range, so a NaN can't get past it.
pub type Bessel = F64 where -1.0 <= it <= 1.0

pub port Libm {
  j0(x: F64) readonly -> Bessel
  j1(x: F64) readonly -> Bessel

  // A fit needs about a million of these, so they cross to the sandbox a list at a time.
  exp(powers: [F64]) readonly -> List<F64>
    guarded claim result.size == powers.size
}
