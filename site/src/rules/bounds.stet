// What can be said for certain about percentiles and speed targets. All of it is worked out from
// the original buckets, and never from the merged estimate.
import ./bucket { Bucket, Count, Nanos, Span, forever, possibly_within, surely_within, total }

// Shares are in thousandths of a percent, so 99.9% is 99_900.
pub const everyone = 100_000
pub type Share = Int where 1 <= it <= everyone

// At least `share` of the requests should take `limit` or less.
pub data Target { share: Share, limit: Nanos }

pub type Verdict = met | missed | undecided | no_requests

// The fewest requests that make up `share` of `requests`.
pub fn needed(share: Share, requests: Count) -> Count {
  claim (result - 1) * everyone < share * requests <= result * everyone

  // Splitting the number first keeps the product from overflowing.
  requests / everyone * share + (requests % everyone * share).ceil_div(everyone)
}

pub fn judge(buckets: [Bucket], target: Target) -> Verdict {
  claim (result == :no_requests) == (total(buckets) == 0)

  requests = total(buckets)
  if requests == 0 { return :no_requests }
  enough = needed(target.share, requests)
  if surely_within(buckets, target.limit) >= enough { return :met }
  if possibly_within(buckets, target.limit) < enough { return :missed }
  :undecided
}

// The span in which the percentile has to lie. There's none without any requests.
pub fn percentile(buckets: [Bucket], share: Share) -> Span? {
  claim (result is none) == (total(buckets) == 0)
  claim if result is some(range) {
    (range.low == 0 or falls_short(started_by(buckets, range.low), share, buckets))
      and not falls_short(started_by(buckets, range.low + 1), share, buckets)
      and (range.high == 0 or falls_short(ended_by(buckets, range.high - 1), share, buckets))
  }

  requests = total(buckets)
  if requests == 0 { return none }
  rank = needed(share, requests)
  earliest = forever.partition_point(time => possibly_within(buckets, time) < rank)
  latest = forever.partition_point(time => surely_within(buckets, time) < rank)
  Span { low: max(earliest - 1, 0), high: latest }
}

// These are `possibly_within` and `surely_within` in a proof's numbers, which can't overflow.
pub spec fn started_by(buckets: [Bucket], time: Int) -> Int {
  buckets.sum(it => if it.span.low < time or it.span.low == 0 { it.count } else { 0 })
}

pub spec fn ended_by(buckets: [Bucket], time: Int) -> Int {
  buckets.sum(it => if it.span.high <= time { it.count } else { 0 })
}

pub spec fn falls_short(count: Int, share: Share, buckets: [Bucket]) -> Bool {
  count * everyone < share * buckets.sum(it => it.count)
}
