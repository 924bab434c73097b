// The GNU C library's mathematics. libm.c answers the port, in a sandbox.

// No Bessel function of the first kind leaves this range, so a NaN can't get past it.
pub type Bessel = F64 where -1.0 <= it <= 1.0

// Each function answers for a whole list, since a call into the sandbox costs far more than a sum.
pub port Libm {
  j0(xs: [F64]) readonly -> List<Bessel>
    guarded claim result.size == xs.size

  j1(xs: [F64]) readonly -> List<Bessel>
    guarded claim result.size == xs.size

  exp(xs: [F64]) readonly -> List<F64>
    guarded claim result.size == xs.size
}
