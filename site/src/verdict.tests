fn stay(degrees: Int, steps: Int) -> List<Temperature> { List.filled(steps, degrees * degree) }

test "a run settles at its last entry into the band, and not its first" {
  expect judge_readings(stay(20, 50) + stay(38, 200) + stay(40, 1) + stay(38, 350)) == :settled(251)
}

test "one reading outside the band at the very end undoes it" {
  expect judge_readings(stay(38, 600) + stay(36, 1)) == :unsettled
}

test "the band's edges are inside it, and anything past them isn't" {
  expect judge_readings(stay(37, 300) + stay(39, 301)) == :settled(0)
  expect not is_in_band(39 * degree + 1) and not is_in_band(37 * degree - 1)
}

test "a run has to be in the band by 50 seconds" {
  expect judge_readings(stay(20, 500) + stay(38, 101)) == :settled(500)
  expect judge_readings(stay(20, 501) + stay(38, 100)) == :too_late(501)
}

expect judge_readings([]) == :unsettled

expect overshoot(stay(20, 5) + stay(43, 1) + stay(38, 5)) == 5 * degree
expect overshoot(stay(30, 5)) == 0

expect in_tenths(380_499_999) == 380 and in_tenths(380_500_000) == 381
expect in_tenths(390_000_001) == 391 and in_tenths(369_999_999) == 369
expect in_tenths(430_000_000) == 430 and in_tenths(430_000_001) == 431
expect in_tenths(429_999_999) == 430 and in_tenths(431_500_000) == 432
