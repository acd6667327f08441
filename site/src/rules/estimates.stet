// Takes the estimates back out of a merged distribution, so that verdicts can rest on it.
import ./bucket { Count, Nanos }
import ./merge { CommonBucket }

// The requests above the part before it, up to and including `up_to`.
pub data Part { up_to: Nanos, count: Count }

// Where two estimates meet, requests may be on the wrong side of the edge, so they're joined. No
// original bucket lies across either edge of an exact row, so each count that's left is exact.
pub fn join_estimates(rows: [CommonBucket]) -> List<Part> {
  var parts = List<Part>(), count = 0
  for i, row in rows {
    count += row.count
    if i + 1 < rows.size and is_estimate(row) and is_estimate(rows[i + 1]) { continue }
    parts.push(Part { up_to: row.span.high, count })
    count = 0
  }

  parts
}

fn is_estimate(row: CommonBucket) -> Bool { row.at_least < row.at_most }
