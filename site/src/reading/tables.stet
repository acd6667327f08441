// Reads the lines of a table, which has a line of edges and then a row of counts for each snapshot.
import ../rules/bucket { Count }
import ./snapshot { Format, Layout, Stamp, Unit, Unreadable }
import ./words { Amount, is_infinity, quoted, read_amount, read_count, read_stamp, read_unit }

pub data Row { stamp: Stamp, counts: List<Count>, follows_restart: Bool }

// `words` are those after the line's keyword, as in "ms 100 250 inf" or "100ms 1s".
pub fn read_layout(format: Format, words: [Str]) -> Layout {
  line_unit = read_unit(words.first() else "")
  var rest = if line_unit is none { words } else { words[1..] }
  if is_infinity(rest.last() else "") { rest = rest[..rest.size - 1] }
  if rest.is_empty() {
    fail Unreadable { message: "List the buckets' upper edges, as in “edges ms 100 250 1000 inf”." }
  }

  amounts = with_units_joined(rest).map(word => {
    amount = read_amount(word)
      else fail Unreadable { message: "{quoted(word)} isn't an edge, such as 250 or 250ms." }
    Amount { ..amount, unit: if amount.unit is none { line_unit } else { amount.unit } }
  })

  unit = amounts.filter_map(amount => amount.unit).min_by(it => it.nanos).map(it => it)
  edges = amounts.map(amount => in_unit(amount, unit))
  if (edges.size - 1).any_below(i => edges[i] >= edges[i + 1]) {
    fail Unreadable { message: "Each edge has to be larger than the one before it." }
  }

  Layout { format, edges, unit }
}

// "250 ms" is one edge, though it's two words.
fn with_units_joined(words: [Str]) -> List<Text> {
  var joined = List<Text>()
  for word in words {
    if read_unit(word) is not none and edit joined.last() is some(number) {
      number.add(word)
    } else {
      joined.push(word)
    }
  }

  joined
}

fn in_unit(amount: Amount, wanted: Unit?) -> F64 {
  unit = wanted else return amount.number
  if amount.number == 0.0 { return 0.0 }
  own = amount.unit
    else fail Unreadable { message: "Give a unit to every edge, or put one before them all." }
  amount.number * F64(own.nanos / unit.nanos)
}

// A row is a time, which may be left out, and then the counts, and perhaps the word "restart".
pub fn read_row(words: [Str], layout: Layout) -> Row {
  claim if succeeds { result.counts.size == layout.edges.size + 1 }

  (stamp, skipped) = read_stamp(words) else (Stamp.missing, 0)
  var cells = words[skipped..]
  if cells.first() is some(first) and first.has(':') {
    fail Unreadable {
      message: "{quoted(first)} isn't a time, such as 14:05 or 2027-01-09T14:05:00Z.",
    }
  }

  follows_restart = (cells.last() else "").equals_no_case_ascii("restart")
  if follows_restart { cells = cells[..cells.size - 1] }
  counts = cells.map(word => read_count(word))
  if counts.size != layout.edges.size + 1 {
    fail Unreadable {
      message: "This row has {counts.size.with_noun("count")} but needs {layout.edges.size + 1}, "
        + "counting one for the uploads slower than the last edge.",
    }
  }

  Row { stamp, counts, follows_restart }
}
