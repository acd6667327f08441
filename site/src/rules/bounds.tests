import ./helpers { SmallBucket, above, holding, ms, small_buckets, span, two_servers }

test needed {
  99_000, 100                       => 99
  99_000, 101                       => 100
  99_900, 1                         => 1
  100_000, 7                        => 7
  50_000, 0                         => 0
  99_999, 9_000_000_000_000_000_000 => 8_999_910_000_000_000_000
}

test "a percentile's range can take its two ends from different servers" {
  expect percentile(two_servers(), 50_000) == span(0, 200)
  expect percentile(two_servers(), 80_000) == span(100, 500)
  expect percentile(two_servers(), 99_000) == span(200, 1000)
  expect percentile(two_servers(), 100_000) == above(1000)
}

test "a target is met at its exact share, and not with one request fewer" {
  expect judge(two_servers(), Target { share: 80_000, limit: ms(500) }) == :met
  expect judge(two_servers(), Target { share: 80_001, limit: ms(500) }) == :undecided
  expect judge(two_servers(), Target { share: 80_000, limit: ms(500) - 1 }) == :undecided
}

test "a request in a bucket that starts at the limit is too slow" {
  expect judge(two_servers(), Target { share: 99_500, limit: ms(1000) }) == :met
  expect judge(two_servers(), Target { share: 99_501, limit: ms(1000) }) == :missed
  expect judge(two_servers(), Target { share: 99_501, limit: ms(1000) + 1 }) == :undecided
}

test "nothing is met without requests" {
  empty = [holding(0, span(0, 100))]
  expect judge(empty, Target { share: 99_000, limit: ms(100) }) == :no_requests
  expect percentile(empty, 99_000) is none
}

test "the range's ends are the ranked request's lowest and highest edge" (
  drawn: List<SmallBucket>,
  share: Share,
) {
  buckets = small_buckets(drawn)
  lows = buckets.flat_map(it => List.filled(it.count, it.span.low)).sorted()
  highs = buckets.flat_map(it => List.filled(it.count, it.span.high)).sorted()
  if lows.is_empty() { return }
  at = (lows.size * share).ceil_div(100_000) - 1
  expect percentile(buckets, share) == Span { low: lows[at], high: highs[at] }
}
