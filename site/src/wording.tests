import ./tests/helpers/figure_helpers { percents_in, times_in }

fn plain(text: Str) -> Text { text.replace("\u{a0}", " ") }

expect plain(exact_time(1_048_576_000)) == "1.048576 s"
expect plain(exact_time(250_000_000)) == "250 ms"
expect plain(short_time(999_960_000)) == "1 s"

test "a range is rounded outward, and a bucket's name to the nearest" {
  span = Span { low: 1_048_576_000, high: 4_194_304_000 }
  expect plain(range_text(span)) == "1.048 s – 4.195 s"
  expect plain(bucket_text(span)) == "1.049 s – 4.194 s"
  expect plain(range_text(Span { low: 0, high: 500 })) == "up to 500 ns"
  expect plain(range_text(Span { low: 5_000, high: forever })) == "over 5 µs"
}

// Drawn numbers are mostly small, so these are scaled to have any number of digits.
data AnyTime { digits: u32, power: u8 }

fn AnyTime.nanos(self) -> Nanos { 1 + Int(@digits) * 7919 % 10.pow(1 + @power % 15) }

test "a range as it's written takes in all of the exact one, and little more" (
  start: AnyTime,
  width: AnyTime,
) {
  (low, high) = (start.nanos(), start.nanos() + width.nanos())
  [from, to] = times_in(range_text(Span { low, high })) else panic("it has two ends")
  expect low - low / 1000 <= from <= low and high <= to <= high + high / 1000
  expect times_in(range_text(Span { low: 0, high })) == [to]
  expect times_in(range_text(Span { low, high: forever })) == [from]
}

test "the longest real time isn't rounded down, or up to no limit" {
  expect times_in(range_text(Span { low: 0, high: forever - 1 })) == [forever - 1]
}

test "a range of shares as it's written takes in the exact ones" (
  sure: u32,
  unsure: u16,
  slow: u16,
) {
  (least, most) = (Int(sure), Int(sure) + unsure + 1)
  whole = most + slow
  [from, to] = percents_in(percent_range(least, most, whole)) else panic("it has two ends")
  expect from * whole <= least * 100_000 < (from + 10) * whole
  expect (to - 10) * whole < most * 100_000 <= to * whole
}

test "a share that falls short is never rounded up to its target" {
  expect percent(98_999, 100_000, :floor) == "98.99%"
  expect percent(98_991, 100_000, :ceiling) == "99%"
  expect percent(9_999_999, 10_000_000, :floor) == "99.999%"
  expect percent_range(98_999, 98_999, 100_000) == "98.99%"
}

expect read_share(" 99.9 % ") == 99_900
expect read_share(each("0", "100.1", "99.9999", "", "NaN", "-5")) is none
expect read_time("1.5 s") == 1_500_000_000
expect read_time(each("2", "0s", "1e9s", "soon")) is none

test "a time reads back as it was written" (time: Nanos) {
  if 0 < time < 1_000_000_000_000_000 { expect read_time(exact_time(time)) == time }
}
