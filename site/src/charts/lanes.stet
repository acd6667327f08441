// The rows of buckets under the chart, one for each set of edges in a group.
import ../rules/bucket { Bucket, Nanos }
import ../stages/grouping { Groups }

// Each bucket's `series` is the position of the lane's group.
pub data Lane { name: Text, color: Int, buckets: List<Bucket> }

// `buckets` are the original ones of the sources to draw.
pub fn lanes(groups: Groups, buckets: [Bucket]) -> List<Lane> {
  var by_group = List.filled(groups.all.size, Map<List<Nanos>, List<Bucket>>())
  for own in buckets.chunks_by(it => it.series) {
    group = groups.of_source[own[0].series]
    edit lane = by_group[group].get_or_insert(
      own.map(it => it.span.high),
      own.map(it => Bucket { series: group, span: it.span, count: 0 }),
    )

    for at, bucket in own { lane[at].count += bucket.count }
  }

  var all = List<Lane>()
  for at, group in groups.all {
    for number, added_up in by_group[at].values() {
      name = if by_group[at].size == 1 { group.name } else { "{group.name} (edges {number + 1})" }
      all.push(Lane { name, color: group.color, buckets: added_up })
    }
  }

  all
}
