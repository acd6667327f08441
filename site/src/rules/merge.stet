// Carries the original buckets onto common ones. Where an original bucket lies across a common
// edge, its requests are shared out as if they were evenly spread, and the bounds say how wrong
// that can be.
import ./bucket { Bucket, Count, Nanos, Span, forever }
import ./grid { Grid }
import ./window { Series, TimeWindow, exact_tally, is_pooled, pool }

pub data CommonBucket { span: Span, count: Count, at_least: Count, at_most: Count }

// The accepted requests, in their original buckets and in the common ones.
pub data Combined { original: List<Bucket>, grid: Grid, common: List<CommonBucket> }

pub fn combine(all: [Series], window: TimeWindow, grid_for: fn([Bucket]) -> Grid) -> Combined {
  // The merged counts add up exactly to the accepted requests.
  claim result.common.sum(bucket => bucket.count) == exact_tally(all, window, :accepted)
  claim result.original.sum(bucket => bucket.count) == exact_tally(all, window, :accepted)
  claim is_pooled(result.original, all, window)
  claim result.common == merge(result.original, result.grid)

  original = pool(all, window)
  grid = grid_for(original)
  common = merge(original, grid)
  Combined { original, grid, common }
}

pub fn merge(buckets: [Bucket], grid: Grid) -> List<CommonBucket> {
  claim result.sum(common => common.count) == buckets.sum(bucket => bucket.count)
  claim result.size == grid.edges.size
  claim every i, common in result { common.span == grid.span(i) }
  claim every common in result {
    common.at_least == wholly_in(buckets, common.span)
      and common.at_most == partly_in(buckets, common.span)
  }

  claim every common in result { common.at_least <= common.count <= common.at_most }
  claim every i, edge in grid.edges {
    result[..i + 1].sum(common => common.count) == spread_within(buckets, edge)
  }

  var merged = List<CommonBucket>(), carried = 0
  for i, edge in grid.edges {
    invariant merged.sum(common => common.count) == carried
    invariant carried == if i == 0 { 0 } else { spread_within(buckets, grid.edges[i - 1]) }

    span = grid.span(i)

    // Taking differences of one running figure means that rounding can't lose or add a request.
    so_far = estimated_within(buckets, edge)
    proof estimate_is_bounded(buckets, span)
    merged.push(CommonBucket {
      span,
      count: so_far - carried,
      at_least: surely_inside(buckets, span),
      at_most: possibly_inside(buckets, span),
    })

    carried = so_far
  }

  merged
}

// How many requests took `time` or less, if they were spread evenly in their buckets.
fn estimated_within(buckets: [Bucket], time: Nanos) -> Count {
  claim result == spread_within(buckets, time)
  claim if time == forever { result == buckets.sum(bucket => bucket.count) }

  buckets.sum(bucket => part_within(bucket, time))
}

fn part_within(bucket: Bucket, time: Nanos) -> Count {
  span = bucket.span
  if time >= span.high { return bucket.count }
  if time <= span.low { return 0 }

  // A bucket with no upper edge is taken to end at twice its lower one.
  width = if span.is_open_ended() { span.low } else { span.high - span.low }
  if time - span.low >= width { return bucket.count }
  bucket.count.mul_div(time - span.low, width, :floor) else never
}

fn surely_inside(buckets: [Bucket], span: Span) -> Count {
  buckets.sum(it => if span.low <= it.span.low and it.span.high <= span.high {
    it.count
  } else {
    0
  })
}

fn possibly_inside(buckets: [Bucket], span: Span) -> Count {
  buckets.sum(it => if it.span.starts_by(span.high) and span.starts_by(it.span.high) {
    it.count
  } else {
    0
  })
}

// These are `estimated_within`, `surely_inside` and `possibly_inside` in a proof's numbers, which
// can't overflow.
pub spec fn spread_within(buckets: [Bucket], time: Nanos) -> Int {
  buckets.sum(bucket => part_within(bucket, time))
}

pub spec fn wholly_in(buckets: [Bucket], span: Span) -> Int {
  buckets.sum(it => if span.low <= it.span.low and it.span.high <= span.high {
    it.count
  } else {
    0
  })
}

pub spec fn partly_in(buckets: [Bucket], span: Span) -> Int {
  buckets.sum(it => if it.span.starts_by(span.high) and span.starts_by(it.span.high) {
    it.count
  } else {
    0
  })
}

// A common bucket gets all of each original one that's inside it, and none of any that's outside.
proof fn estimate_is_bounded(buckets: [Bucket], span: Span) {
  require span.high > 0

  spec before = if span.low == 0 { 0 } else { spread_within(buckets, span.low) }
  claim wholly_in(buckets, span) + before <= spread_within(buckets, span.high)
  claim spread_within(buckets, span.high) <= partly_in(buckets, span) + before
}
