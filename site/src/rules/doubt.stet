// Finds the coarse buckets that keep an answer from being exact.
import ./bucket { Bucket, Nanos, Span }

// `blame` is the bucket's part of all the doubt, from 0 to 1.
pub data Culprit { bucket: Bucket, blame: F64 }

// The buckets that make a percentile's range wide, worst first. Each of a bucket's requests is in
// doubt over as much of the range as the bucket covers, so its blame is the product of the two.
pub fn culprits(buckets: [Bucket], range: Span) -> List<Culprit> {
  whole = buckets.sum(bucket => weight(bucket, range))
  buckets
    .filter(bucket => weight(bucket, range) > 0.0)
    .map(bucket => Culprit { bucket, blame: weight(bucket, range) / whole })
    .sorted_by(culprit => -culprit.blame)
}

fn weight(bucket: Bucket, range: Span) -> F64 {
  // Beside a doubt that has no end, any other is nothing.
  if range.is_open_ended() {
    return if bucket.span.is_open_ended() { F64(bucket.count) } else { 0.0 }
  }

  overlap = min(bucket.span.high, range.high) - max(bucket.span.low, range.low)
  F64(bucket.count) * F64(max(overlap, 0))
}

// The buckets whose requests could be on either side of a target's limit, fullest first.
pub fn straddlers(buckets: [Bucket], limit: Nanos) -> List<Bucket> {
  buckets.filter(bucket => bucket.straddles(limit)).sorted_by(bucket => -bucket.count)
}
