// The promises that the page makes about its bounds, stated in terms of the requests' real times.
// Nobody knows those times, so each promise is proved for all the times that the buckets allow.
import ./bounds { Share, Target, ended_by, everyone, judge, percentile, started_by }
import ./bucket { Bucket, Nanos, Span, possibly_within, surely_within, total }
import ./comparison { compare }
import ./grid { Grid }
import ./merge { merge }

// `times[i]` lists how long each of the requests in `buckets[i]` might really have taken.
spec fn could_be(buckets: [Bucket], times: [List<Nanos>]) -> Bool {
  times.size == buckets.size and every i in 0..buckets.size { fills(buckets[i], times[i]) }
}

spec fn fills(bucket: Bucket, times: [Nanos]) -> Bool {
  times.size == bucket.count and every time in times {
    (bucket.span.low < time or bucket.span.low == 0) and time <= bucket.span.high
  }
}

spec fn requests(times: [List<Nanos>]) -> Int { times.sum(group => group.size) }

spec fn within(times: [List<Nanos>], limit: Int) -> Int {
  times.sum(group => group.count(time => time <= limit))
}

// Whether at least `share` of the requests took `limit` or less.
spec fn reaches(times: [List<Nanos>], share: Share, limit: Int) -> Bool {
  within(times, limit) * everyone >= share * requests(times)
}

// A target is marked met only if it holds wherever the requests fell, and missed only if it fails
// wherever they fell.
pub proof fn verdicts_hold_wherever_requests_fell(
  buckets: [Bucket],
  times: [List<Nanos>],
  target: Target,
) {
  require could_be(buckets, times)
  claim if judge(buckets, target) returns :met {
    requests(times) > 0 and reaches(times, target.share, target.limit)
  }

  claim if judge(buckets, target) returns :missed { not reaches(times, target.share, target.limit) }

  counts_are_bounded(buckets, times, target.limit)
}

// The page doesn't hedge without cause. When it can't tell, the target really is met if every
// request was as fast as its bucket allows, and missed if every one was as slow.
pub proof fn undecided_could_go_either_way(
  buckets: [Bucket],
  fastest: [List<Nanos>],
  slowest: [List<Nanos>],
  target: Target,
) {
  require could_be(buckets, fastest) and are_fastest(buckets, fastest)
  require could_be(buckets, slowest) and are_slowest(buckets, slowest)
  claim if judge(buckets, target) returns :undecided {
    reaches(fastest, target.share, target.limit)
      and not reaches(slowest, target.share, target.limit)
  }

  counts_are_bounded(buckets, fastest, target.limit)
  counts_are_bounded(buckets, slowest, target.limit)
  fastest_count(buckets, fastest, target.limit)
  slowest_count(buckets, slowest, target.limit)
}

// The real percentile is the first time that its share of the requests finished within.
pub proof fn percentile_is_in_its_range(
  buckets: [Bucket],
  times: [List<Nanos>],
  share: Share,
  real: Nanos,
) {
  require could_be(buckets, times)
  require reaches(times, share, real) and not reaches(times, share, real - 1)
  claim if percentile(buckets, share) returns some(range) {
    (range.low < real or range.low == 0) and real <= range.high
  }

  if percentile(buckets, share) returns some(range) {
    started_count(buckets, times, range.low)
    counts_are_bounded(buckets, times, range.high)
    within_grows(times, real, range.low)
    within_grows(times, range.high, real - 1)
  }
}

// A group is called slower or faster only if its real percentile is, by more than the gap that's
// given, wherever its requests and the baseline's fell.
pub proof fn comparisons_hold_wherever_requests_fell(
  buckets: [Bucket],
  times: [List<Nanos>],
  real: Nanos,
  baseline: [Bucket],
  baseline_times: [List<Nanos>],
  baseline_real: Nanos,
  share: Share,
) {
  require could_be(buckets, times) and could_be(baseline, baseline_times)
  require reaches(times, share, real) and not reaches(times, share, real - 1)
  require reaches(baseline_times, share, baseline_real)
    and not reaches(baseline_times, share, baseline_real - 1)
  claim if percentile(buckets, share) returns some(range)
      and percentile(baseline, share) returns some(baseline_range) {
    match compare(range, baseline_range) {
      :slower(gap) => real > baseline_real + gap
      :faster(gap) => real + gap < baseline_real
      :undecided => true
    }
  }

  // Each real percentile is in its own range.
  percentile_is_in_its_range(buckets, times, share, real)
  percentile_is_in_its_range(baseline, baseline_times, share, baseline_real)
}

// The range is no wider than it has to be. The percentile is at its bottom if every request was as
// fast as its bucket allows, and at its top if every one was as slow.
pub proof fn both_ends_are_possible(
  buckets: [Bucket],
  fastest: [List<Nanos>],
  slowest: [List<Nanos>],
  share: Share,
) {
  require could_be(buckets, fastest) and are_fastest(buckets, fastest)
  require could_be(buckets, slowest) and are_slowest(buckets, slowest)
  claim if percentile(buckets, share) returns some(range) {
    reaches(fastest, share, range.low + 1) and not reaches(slowest, share, range.high - 1)
  }

  if percentile(buckets, share) returns some(range) {
    counts_are_bounded(buckets, fastest, range.low)
    counts_are_bounded(buckets, slowest, range.low)
    fastest_count(buckets, fastest, range.low + 1)
    slowest_count(buckets, slowest, range.high - 1)
  }
}

// The band on the chart contains the real count at every time.
pub proof fn counts_are_bounded(buckets: [Bucket], times: [List<Nanos>], limit: Nanos) {
  require could_be(buckets, times)
  claim if total(buckets) returns all { all == requests(times) }
  claim if surely_within(buckets, limit) returns least { least <= within(times, limit) }
  claim if possibly_within(buckets, limit) returns most { within(times, limit) <= most }
}

// The number of requests that really fell in each row of the merged distribution is between its
// bounds.
pub proof fn merged_bounds_hold(buckets: [Bucket], times: [List<Nanos>], grid: Grid) {
  require could_be(buckets, times)
  claim if merge(buckets, grid) returns merged {
    every common in merged {
      common.at_least <= inside(times, common.span) <= common.at_most
    }
  }
}

spec fn inside(times: [List<Nanos>], span: Span) -> Int {
  times.sum(group => group.count(time => (span.low < time or span.low == 0) and time <= span.high))
}

spec fn are_fastest(buckets: [Bucket], times: [List<Nanos>]) -> Bool {
  times.size == buckets.size and every i in 0..buckets.size {
    every time in times[i] {
      time == if buckets[i].span.low == 0 { 0 } else { buckets[i].span.low + 1 }
    }
  }
}

spec fn are_slowest(buckets: [Bucket], times: [List<Nanos>]) -> Bool {
  times.size == buckets.size and every i in 0..buckets.size {
    every time in times[i] { time == buckets[i].span.high }
  }
}

proof fn fastest_count(buckets: [Bucket], times: [List<Nanos>], limit: Int) {
  require could_be(buckets, times) and are_fastest(buckets, times) and limit >= 0
  claim within(times, limit) == started_by(buckets, limit)
}

proof fn slowest_count(buckets: [Bucket], times: [List<Nanos>], limit: Int) {
  require could_be(buckets, times) and are_slowest(buckets, times)
  claim within(times, limit) == ended_by(buckets, limit)
}

proof fn within_grows(times: [List<Nanos>], sooner: Int, later: Int) {
  claim if sooner <= later { within(times, sooner) <= within(times, later) }
}

proof fn started_count(buckets: [Bucket], times: [List<Nanos>], limit: Nanos) {
  require could_be(buckets, times)
  claim within(times, limit) <= started_by(buckets, limit)
}
