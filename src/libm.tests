// These tests call the real C library. The values are from Abramowitz and Stegun's tables.

fn is_close(actual: F64, expected: F64) -> Bool { (actual - expected).abs() < 1e-9 }

test "j0 and j1 match the tables" {
  j0 = Libm.j0([0.0, 1.0, 2.4048255577])
  j1 = Libm.j1([0.0, 1.0, 3.8317059702])
  expect j0[0] == 1.0 and is_close(j0[1], 0.7651976866) and is_close(j0[2], 0.0)
  expect j1[0] == 0.0 and is_close(j1[1], 0.4400505857) and is_close(j1[2], 0.0)
}

test "exp answers for each power, in order" {
  expect Libm.exp([]).is_empty()
  results = Libm.exp([0.0, -1.0, -1e6])
  expect results[0] == 1.0 and is_close(results[1], 0.3678794412) and results[2] == 0.0
}
