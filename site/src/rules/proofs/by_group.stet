part of by_group

// `left` is what remains of `bucket` once the other groups are switched off.
spec fn is_left_of(left: Bucket, bucket: Bucket, group_of: [Int], group: Int) -> Bool {
  left.span == bucket.span
    and left.count == if group_of.get(bucket.series) == group { bucket.count } else { 0 }
}

// Switching off empties just the other groups' buckets, as far as the first `done` series.
proof fn others_are_emptied(
  all: [Series],
  switched: [Series],
  buckets: [Bucket],
  left: [Bucket],
  window: TimeWindow,
  group_of: [Int],
  group: Int,
  done: Int,
) {
  require is_alone(switched, all, group_of, group) and 0 <= done <= all.size
  require is_pooled(buckets, all, window) and is_pooled(left, switched, window)
  claim first_bucket(switched, done) == first_bucket(all, done)
  claim every at in 0..first_bucket(all, done) {
    left.get(at) is some(own)
      and buckets.get(at) is some(whole)
      and is_left_of(own, whole, group_of, group)
  }

  if done > 0 {
    others_are_emptied(all, switched, buckets, left, window, group_of, group, done - 1)
  }
}

// Empty buckets count for nothing.
proof fn same_counts(
  own: [Bucket],
  left: [Bucket],
  buckets: [Bucket],
  group_of: [Int],
  group: Int,
  time: Int,
) {
  require own == buckets.filter(it => group_of.get(it.series) == group)
  require left.size == buckets.size
    and every at in 0..left.size { is_left_of(left[at], buckets[at], group_of, group) }
  claim agree_at(own, left, time)
}

proof fn same_counts_give_same_answer(a: [Bucket], b: [Bucket], share: Share, target: Target) {
  require every time: Int { agree_at(a, b, time) }
  claim have_same_answer(a, b, share, target)

  prove agree_at(a, b, target.limit)

  if percentile(a, share) returns some(one) and percentile(b, share) returns some(other) {
    prove agree_at(a, b, one.low) and agree_at(a, b, other.low)
    prove agree_at(a, b, one.high) and agree_at(a, b, other.high)
    counts_grow(a, one.low + 1, other.low)
    counts_grow(b, other.low + 1, one.low)
    counts_grow(a, other.high, one.high - 1)
    counts_grow(b, one.high, other.high - 1)
  }
}

proof fn counts_grow(buckets: [Bucket], sooner: Int, later: Int) {
  claim if sooner <= later {
    started_by(buckets, sooner) <= started_by(buckets, later)
      and ended_by(buckets, sooner) <= ended_by(buckets, later)
  }
}
