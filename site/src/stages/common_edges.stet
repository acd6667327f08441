// The engineer's choice of common buckets.
import ../reading/snapshot { Unreadable }
import ../reading/tables { read_layout }
import ../reading/words { split_words }
import ../rules/bucket { Bucket, Nanos, forever }
import ../rules/grid { Grid, every_edge, round_edges, safe_edges }

pub table GridKind | label: Str   | hint: Str {
  round            | "Round"      | "Edges at 1, 2 and 5 times a power of ten."
  finest           | "Every edge" | "Every edge that any server has."
  exact            | "Exact"      | "Only the edges that no upload's bucket lies across, so nothing is estimated."
  own              | "My own"     | "Such as those of a dashboard that you want to match."
}

// They're written as a table's edges are, but need a unit.
pub fn read_own_edges(typed: Str) -> List<Nanos> {
  words = split_words(typed)
  if words.is_empty() {
    fail Unreadable { message: "List some edges, as in “300ms 1s 3s”." }
  }

  layout = read_layout(:plain_table, words)
  unit = layout.unit else fail Unreadable { message: "Give the edges a unit, as in “300ms 1s 3s”." }
  layout.nanos(unit).map(edge => {
    if edge >= forever {
      fail Unreadable { message: "An edge has to be under 100 days." }
    }

    Nanos(edge)
  })
}

pub fn grid_for(buckets: [Bucket], kind: GridKind, own_edges: Str) -> Grid {
  match kind {
    :round => round_edges(buckets)
    :finest => every_edge(buckets)
    :exact => safe_edges(buckets)
    :own => Grid(read_own_edges(own_edges)) catch _ { round_edges(buckets) }
  }
}
