expect read_count("1.2e+06") == 1_200_000
expect read_count("12.0") == 12
expect read_count("12.5") fails _
expect read_count("-1") fails _
expect read_count("NaN") fails _
expect read_count("1e13") fails _

expect read_amount("0.25s") == Amount { number: 0.25, unit: :seconds }
expect read_amount("250 µs") == Amount { number: 250.0, unit: :microseconds }
expect read_amount("1e3") == Amount { number: 1000.0, unit: none }
expect read_amount("5 parsecs") is none
expect read_amount("-5") is none

test "a time can be a clock's, or have a date and a zone" {
  expect read_stamp(["9:05", "7"]) == (Stamp.clock(32_700), 1)
  expect read_stamp(["09:05:30"]) == (Stamp.clock(32_730), 1)
  expect read_stamp(["1970-01-02T01:00:00+01:00"]) == (Stamp.dated(86_400), 1)
  expect read_stamp(["1970-01-02T00:01"]) == (Stamp.dated(86_460), 1)
  expect read_stamp(["1970-01-02", "00:01", "7"]) == (Stamp.dated(86_460), 2)
  expect read_stamp(["24:00"]) is none
  expect read_stamp(["12", "13"]) is none
}

expect read_unix_time("1799503200500") == :dated(1_799_503_200)
expect read_unix_time("1799503200.5") == :dated(1_799_503_200)
