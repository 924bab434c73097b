// The C side of libm.stet. These functions keep no state, so any thread may call them.
// cc: -lm
#define _DEFAULT_SOURCE  // j0 and j1 aren't in ISO C.
#include <math.h>
#include "stet.h"

static F64List map(double function(double), F64Slice xs) {
  F64List results = {0};
  for (size_t i = 0; i < xs.size; i++) stet_push(&results, function(xs.data[i]));
  return results;
}

static F64List libm_j0(F64Slice xs) { return map(j0, xs); }

static F64List libm_j1(F64Slice xs) { return map(j1, xs); }

static F64List libm_exp(F64Slice xs) { return map(exp, xs); }
