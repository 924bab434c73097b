// The C side of libm.stet. These functions keep no state, so any thread may call them.
// cc: -lm
#define _DEFAULT_SOURCE  // j0 and j1 aren't in ISO C.
#include <math.h>
#include "stet.h"

static double libm_j0(double x) { return j0(x); }

static double libm_j1(double x) { return j1(x); }

static F64List libm_exp(F64Slice powers) {
  F64List results = {0};
  for (size_t i = 0; i < powers.size; i++) stet_push(&results, exp(powers.data[i]));
  return results;
}
