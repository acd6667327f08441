// The common buckets that everything is carried onto.
import ./bucket { Bucket, Nanos, Span, forever }

// The upper edges of buckets that cover every time, with no gap or overlap.
pub type Grid { pub readonly edges: List<Nanos> }
  claim @edges.size > 0 and @edges[@edges.size - 1] == forever and @edges[0] > 0
  claim every i in 1..@edges.size { @edges[i - 1] < @edges[i] }

// The edges may be in any order, and may repeat.
pub fn Grid.new(wanted: [Nanos]) -> Grid {
  var edges = List<Nanos>()
  for edge in wanted.sorted() {
    if (edges.last() else 0) < edge < forever { edges.push(edge) }
  }

  edges.push(forever)
  Grid { edges }
}

pub fn Grid.span(self, at: Int) -> Span {
  require 0 <= at < @edges.size

  Span { low: if at == 0 { 0 } else { @edges[at - 1] }, high: @edges[at] }
}

pub fn every_edge(buckets: [Bucket]) -> Grid { Grid(buckets.map(bucket => bucket.span.high)) }

// The edges that no request's bucket lies across, so that the merged counts are exact.
pub fn safe_edges(buckets: [Bucket]) -> Grid {
  edges = every_edge(buckets).edges
  Grid(edges.filter(edge => not buckets.any(bucket => bucket.straddles(edge))))
}

// Edges at 1, 2 and 5 times the powers of ten, over the range that the servers' own edges cover.
pub fn round_edges(buckets: [Bucket]) -> Grid {
  edges = every_edge(buckets).edges.filter(edge => edge < forever)
  [lowest, ..] = edges else return Grid([])
  Grid(round_times(lowest, edges[edges.size - 1]))
}

pub fn round_times(lowest: Nanos, highest: Nanos) -> List<Nanos> {
  var times = List<Nanos>()
  for power in 0..=15 {
    for digit in [1, 2, 5] {
      time = digit * 10.pow(power)
      if lowest <= time <= highest { times.push(time) }
    }
  }

  times
}
