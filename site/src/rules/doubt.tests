import ./bucket { possibly_within, surely_within, total }
import ./helpers { SmallBucket, above, holding, ms, small_buckets, span, two_servers }

fn blamed(buckets: [Bucket], range: Span) -> List<(Span, Text)> {
  culprits(buckets, range).map(it => (it.bucket.span, it.blame.to_fixed(2)))
}

test "blame goes by a bucket's requests times its part of the range" {
  // From 100 to 500 ms, that's 39 × 400, 80 × 100 and 20 × 300, out of 29,600.
  expect blamed(two_servers(), span(100, 500))
    == [(span(100, 1000), "0.53"), (span(0, 200), "0.27"), (span(200, 500), "0.20")]
}

test "a range with no end is blamed on the buckets that have none" {
  buckets = [holding(900, span(100, 5000)), holding(1, above(100)), holding(3, above(200))]
  expect blamed(buckets, above(200)) == [(above(200), "0.75"), (above(100), "0.25")]
}

test "a bucket that ends or starts at the limit isn't in doubt" {
  expect straddlers(two_servers(), ms(200)) == [holding(39, span(100, 1000))]
  expect straddlers(two_servers(), ms(150)).map(it => it.count) == [80, 39]
}

test "the straddlers hold all the doubt about a limit" (drawn: List<SmallBucket>, tenths: u8) {
  (buckets, limit) = (small_buckets(drawn), ms(tenths) / 10)
  expect total(straddlers(buckets, limit))
    == possibly_within(buckets, limit) - surely_within(buckets, limit)
}
