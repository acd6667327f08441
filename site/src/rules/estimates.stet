// Takes the estimates back out of a merged distribution, so that verdicts can rest on it.
import ./bounds { ended_by, started_by }
import ./bucket { Bucket, Count, Nanos, Span }
import ./grid { Grid }
import ./merge { CommonBucket, merge, partly_in, spread_within, wholly_in }

// The requests above the part before it, up to and including `up_to`.
pub data Part { up_to: Nanos, count: Count }

// Where two estimates meet, requests may be on the wrong side of the edge, so they're joined. No
// original bucket lies across either edge of an exact row, so each count that's left is exact.
pub fn join_estimates(rows: [CommonBucket]) -> List<Part> {
  claim result.sum(part => part.count) == rows.sum(row => row.count)
  claim if rows.all(row => row.at_least == row.at_most) {
    result.size == rows.size
      and every i, row in rows { result[i] == Part { up_to: row.span.high, count: row.count } }
  }

  claim ends_at_sure_edges(result, rows)

  var parts = List<Part>(), count = 0
  for i, row in rows {
    invariant parts.sum(part => part.count) + count == rows[..i].sum(it => it.count)
    invariant ends_at_sure_edges(parts, rows) and (i < rows.size or count == 0)

    count += row.count
    if i + 1 < rows.size and is_estimate(row) and is_estimate(rows[i + 1]) { continue }
    parts.push(Part { up_to: row.span.high, count })
    count = 0
  }

  parts
}

fn is_estimate(row: CommonBucket) -> Bool { row.at_least < row.at_most }

// The position of the first estimate that has no other next to it.
pub fn find_lone_estimate(rows: [CommonBucket]) -> Int? {
  claim if could_be_merged(rows) { result is none }

  for i, row in rows {
    is_after_one = i > 0 and is_estimate(rows[i - 1])
    is_before_one = i + 1 < rows.size and is_estimate(rows[i + 1])
    if is_estimate(row) and not is_after_one and not is_before_one { return i }
  }

  none
}

// What joining takes for granted of the rows. A request that may be in one row may be in the next
// or the one before, so an estimate is never alone.
pub spec fn could_be_merged(rows: [CommonBucket]) -> Bool {
  every i, row in rows {
    row.at_least <= row.count <= row.at_most
      and (is_exact(rows, i) or not is_exact(rows, i - 1) or not is_exact(rows, i + 1))
  }
}

spec fn is_exact(rows: [CommonBucket], at: Int) -> Bool {
  row = rows.get(at) else return true
  row.at_least >= row.at_most
}

// So refusing any other rows refuses no download.
pub proof fn merged_rows_agree(buckets: [Bucket], grid: Grid) {
  claim if merge(buckets, grid) returns rows { could_be_merged(rows) }
}

spec fn ends_at_sure_edges(parts: [Part], rows: [CommonBucket]) -> Bool {
  every k, part in parts {
    any i in 0..rows.size {
      has_sure_edge(rows, i)
        and part.up_to == rows[i].span.high
        and parts[..k + 1].sum(it => it.count) == rows[..i + 1].sum(it => it.count)
    }
  }
}

spec fn has_sure_edge(rows: [CommonBucket], at: Int) -> Bool {
  0 <= at < rows.size
    and (at == rows.size - 1
      or rows[at].at_least >= rows[at].at_most
      or rows[at + 1].at_least >= rows[at + 1].at_most)
}

// Whatever the common buckets were, the count up to each edge that's kept is the same whether every
// request was as slow as its original bucket allows, or as fast.
pub proof fn joined_counts_are_certain(buckets: [Bucket], grid: Grid) {
  claim if merge(buckets, grid) returns rows and join_estimates(rows) returns parts {
    every k, part in parts {
      is_certain(buckets, part.up_to, parts[..k + 1].sum(it => it.count))
    }
  }

  if merge(buckets, grid) returns rows {
    prove every row in rows { bounds_its_edges(buckets, row.span) } by {
      exact_span_is_not_crossed(buckets, row.span)
    }
  }
}

spec fn is_certain(buckets: [Bucket], time: Nanos, count: Int) -> Bool {
  ended_by(buckets, time) == count and started_by(buckets, time) == count
}

spec fn bounds_its_edges(buckets: [Bucket], span: Span) -> Bool {
  if wholly_in(buckets, span) >= partly_in(buckets, span) {
    is_certain(buckets, span.high, spread_within(buckets, span.high))
      and (span.low == 0 or is_certain(buckets, span.low, spread_within(buckets, span.low)))
  }
}

proof fn exact_span_is_not_crossed(buckets: [Bucket], span: Span) {
  require span.high > 0
  claim bounds_its_edges(buckets, span)
}
