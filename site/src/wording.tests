fn plain(text: Str) -> Text { text.replace("\u{a0}", " ") }

expect plain(exact_time(1_048_576_000)) == "1.048576 s"
expect plain(exact_time(250_000_000)) == "250 ms"
expect plain(short_time(999_960_000)) == "1 s"

test "a range is rounded outward, and a bucket's name to the nearest" {
  span = Span { low: 1_048_576_000, high: 4_194_304_000 }
  expect plain(range_text(span)) == "1.048 s – 4.195 s"
  expect plain(bucket_text(span)) == "1.049 s – 4.194 s"
  expect plain(range_text(Span { low: 0, high: 500 })) == "up to 500 ns"
  expect plain(range_text(Span { low: 5_000, high: forever })) == "over 5 µs"
}

test "a share that falls short is never rounded up to its target" {
  expect percent(98_999, 100_000, :floor) == "98.99%"
  expect percent(98_991, 100_000, :ceiling) == "99%"
  expect percent(9_999_999, 10_000_000, :floor) == "99.999%"
}

expect read_share(" 99.9 % ") == 99_900
expect read_share(each("0", "100.1", "99.9999", "", "NaN", "-5")) is none
expect read_time("1.5 s") == 1_500_000_000
expect read_time(each("2", "0s", "1e9s", "soon")) is none

test "a time reads back as it was written" (time: Nanos) {
  if 0 < time < 1_000_000_000_000_000 { expect read_time(exact_time(time)) == time }
}
