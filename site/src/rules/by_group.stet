// Divides the accepted requests among groups. `group_of` has the number of each series' group.
import ./bounds { Share, Target, ended_by, judge, percentile, started_by }
import ./bucket { Bucket, Count, Span }
import ./window { Series, TimeWindow, first_bucket, is_pooled, pool }

part proofs/by_group

// Each group's own buckets.
pub fn split(buckets: [Bucket], group_of: [Int], groups: Size) -> List<List<Bucket>> {
  // Each bucket is in its own series' group and no other, and no request is lost on the way.
  claim result.size == groups
  claim every group, own in result {
    own == buckets.filter(it => group_of.get(it.series) == group)
  }

  claim result.sum(own => own.sum(it => it.count)) == buckets.sum(it => it.count)

  var parts = List.filled(groups, List<Bucket>())
  for bucket in buckets { parts[group_of[bucket.series]].push(bucket) }

  parts
}

// Switches off every series that's in another group.
pub fn alone(all: [Series], group_of: [Int], group: Int) -> List<Series> {
  claim is_alone(result, all, group_of, group)

  List.filled_by(all.size, i => Series {
    ..all[i],
    is_included: all[i].is_included and group_of[i] == group,
  })
}

spec fn is_alone(switched: [Series], all: [Series], group_of: [Int], group: Int) -> Bool {
  switched.size == all.size and every i, series in switched {
    series == Series { ..all[i], is_included: all[i].is_included and group_of.get(i) == group }
  }
}

// Makes one bucket of all those in a group that have the same two edges.
pub fn add_up(buckets: [Bucket], group_of: [Int]) -> List<Bucket> {
  claim every time: Int { agree_at(result, buckets, time) }
  claim every sum in result {
    sum.count == count_in(buckets, group_of, sum.series, sum.span)
  }

  claim every later in 0..result.size {
    every earlier in 0..later {
      result[earlier].series != result[later].series or result[earlier].span != result[later].span
    }
  }

  var counts = Map<(Int, Span), Count>()
  for at, bucket in buckets {
    // The claims can be proved without these, but only by a long search.
    invariant every group: Int {
      every span: Span {
        (counts.get((group, span)) else 0) == count_in(buckets[..at], group_of, group, span)
      }
    }

    invariant counts.entry_list().sum(it => it.value) == buckets[..at].sum(it => it.count)
    invariant every time: Int {
      counts.entry_list()
          .sum(it => if it.key.1.low < time or it.key.1.low == 0 { it.value } else { 0 })
        == started_by(buckets[..at], time)
    }

    invariant every time: Int {
      counts.entry_list().sum(it => if it.key.1.high <= time { it.value } else { 0 })
        == ended_by(buckets[..at], time)
    }

    counts.get_or_insert((group_of[bucket.series], bucket.span), 0) += bucket.count
  }

  counts.map((key, count) => Bucket { series: key.0, span: key.1, count })
}

spec fn count_in(buckets: [Bucket], group_of: [Int], group: Int, span: Span) -> Int {
  buckets.sum(it => if group_of.get(it.series) == group and it.span == span { it.count } else { 0 })
}

// The report and the targets' reasons are made from the added-up buckets.
pub proof fn adding_up_changes_no_answer(
  buckets: [Bucket],
  group_of: [Int],
  share: Share,
  target: Target,
) {
  claim if add_up(buckets, group_of) returns added_up {
    have_same_answer(added_up, buckets, share, target)
  }

  if add_up(buckets, group_of) returns added_up {
    same_counts_give_same_answer(added_up, buckets, share, target)
  }
}

// A group's range and verdicts are those that switching off every other group's series gives.
pub proof fn a_part_is_as_if_alone(
  all: [Series],
  window: TimeWindow,
  group_of: [Int],
  groups: Size,
  group: Int,
  share: Share,
  target: Target,
) {
  require 0 <= group < groups
  claim if pool(all, window) returns buckets
      and split(buckets, group_of, groups) returns parts
      and alone(all, group_of, group) returns switched
      and pool(switched, window) returns left {
    have_same_answer(parts[group], left, share, target)
  }

  if pool(all, window) returns buckets
      and split(buckets, group_of, groups) returns parts
      and alone(all, group_of, group) returns switched
      and pool(switched, window) returns left {
    others_are_emptied(all, switched, buckets, left, window, group_of, group, all.size)
    prove every time: Int { agree_at(parts[group], left, time) } by {
      same_counts(parts[group], left, buckets, group_of, group, time)
    }

    same_counts_give_same_answer(parts[group], left, share, target)
  }
}

spec fn have_same_answer(a: [Bucket], b: [Bucket], share: Share, target: Target) -> Bool {
  (if percentile(a, share) returns one and percentile(b, share) returns other { one == other })
    and (if judge(a, target) returns one and judge(b, target) returns other { one == other })
}

// They hold as many requests, with the same bounds on how many took `time` or less.
spec fn agree_at(a: [Bucket], b: [Bucket], time: Int) -> Bool {
  a.sum(it => it.count) == b.sum(it => it.count)
    and started_by(a, time) == started_by(b, time)
    and ended_by(a, time) == ended_by(b, time)
}
