// Divides the accepted requests among groups. `group_of` has the number of each series' group.
import ./bucket { Bucket, Count, Span }
import ./window { Series }

// Each group's own buckets.
pub fn split(buckets: [Bucket], group_of: [Int], groups: Size) -> List<List<Bucket>> {
  // Each bucket is in its own series' group and no other, and no request is lost on the way.
  claim result.size == groups
  claim every group, own in result {
    own == buckets.filter(it => group_of.get(it.series) == group)
  }

  claim result.sum(own => own.sum(it => it.count)) == buckets.sum(it => it.count)

  var parts = List.filled(groups, List<Bucket>())
  for bucket in buckets { parts[group_of[bucket.series]].push(bucket) }

  parts
}

// Switches off every series that's in another group.
pub fn alone(all: [Series], group_of: [Int], group: Int) -> List<Series> {
  List.filled_by(all.size, i => Series {
    ..all[i],
    is_included: all[i].is_included and group_of[i] == group,
  })
}

// Makes one bucket of all those in a group that have the same two edges.
pub fn add_up(buckets: [Bucket], group_of: [Int]) -> List<Bucket> {
  var counts = Map<(Int, Span), Count>()
  for bucket in buckets {
    counts.get_or_insert((group_of[bucket.series], bucket.span), 0) += bucket.count
  }

  counts.map((key, count) => Bucket { series: key.0, span: key.1, count })
}
