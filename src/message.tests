fn draft(transmission: Str, period: Str, deadline: Str) -> Draft? {
  json.try_decode<Draft>("""
    \{"name":"m","priority":1,"is_safety":true,
    "transmission_us":{transmission},"period_us":{period},"deadline_us":{deadline}}
    """)
}

fn rounded(transmission: Str, period: Str, deadline: Str) -> (Int, Int, Int)? {
  message = (try draft(transmission, period, deadline)).rounded("body")
  (message.transmission_us, message.period_us, message.deadline_us)
}

test "fractions of a microsecond are rounded toward the worse case" {
  expect rounded("134.000000001", "3333.999", "2500.5") == (135, 3_333, 2_500)
  expect rounded("135", "1000", "1000.0") == (135, 1_000, 1_000)
  expect rounded("0.1", "1", "1") == (1, 1, 1)
  expect rounded("1000000", "3600000000", "3600000000") == (1_000_000, 3_600_000_000, 3_600_000_000)
}

test "a figure that's out of range is refused" {
  expect draft(each("0", "-1", "1000000.1", "1.0000000001"), "1000", "1000") is none
  for interval in ["0", "0.9", "3600000000.1", "1e30"] {
    expect draft("1", interval, "1000") is none and draft("1", "1000", interval) is none
  }
}

// The jitter of a message that had one of 7, after a draft that gives this.
fn rounded_jitter(given: Str) -> Int? {
  (try draft("1", "1000", "1000,\"jitter_us\":{given}")).rounded("body", 7).jitter_us
}

test "a jitter is from 0 to an hour, and is rounded up" {
  expect rounded_jitter("0") == 0 and rounded_jitter("0.000000001") == 1
  expect rounded_jitter("3600000000") == 3_600_000_000
  expect rounded_jitter(each("-1", "-0.1", "3600000000.1", "1.0000000001", "null")) is none
}
