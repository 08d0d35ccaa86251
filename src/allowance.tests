fn rounded(count: Str, interval: Str, recovery: Str) -> (Int, Int, Int)? {
  given = "\{\"count\":{count},\"interval_us\":{interval},\"recovery_us\":{recovery}}"
  allowed = (try json.try_decode<AllowanceDraft>(given)).rounded()
  (allowed.count, allowed.interval_us, allowed.recovery_us)
}

test "an allowance is rounded toward the worse case" {
  expect rounded("1", "100000.999999999", "61.000000001") == (1, 100_000, 62)
  expect rounded("1", "1", "0") == (1, 1, 0)
  expect rounded("100", "3600000000", "1000000") == (100, 3_600_000_000, 1_000_000)
}

test "an allowance that's out of range is refused" {
  for count in ["0", "101", "1.5"] { expect rounded(count, "1000", "62") is none }
  for interval in ["0.9", "3600000000.1"] { expect rounded("1", interval, "62") is none }
  for recovery in ["-0.1", "1000000.1", "1.0000000001"] {
    expect rounded("1", "1000", recovery) is none
  }
}
