// Reads the CSV that the page downloads, which has a row for each bucket of one snapshot.
import ../rules/bucket { Nanos, Span, forever }
import ../rules/estimates { Part, could_be_merged, find_lone_estimate }
import ../rules/merge { CommonBucket }
import ./snapshot { Layout, Problem, Unit, Unreadable }
import ./words { is_infinity, quoted, read_count }

pub const csv_heading = "above_ms,up_to_ms,uploads,at_least,at_most"

const cells_in_a_row = 5
const nanos_in_ms = F64(Unit.milliseconds.nanos)

pub data CsvLine { number: Int, cells: List<Text> }

// An empty cell is kept, so that the ones after it aren't taken for other columns.
pub fn CsvLine.new(number: Int, text: Str) -> CsvLine {
  CsvLine { number, cells: text.split(',').list().map(cell => Text(cell.trim())) }
}

pub fn CsvLine.has_all_cells(self) -> Bool { @cells.size == cells_in_a_row }

pub fn CsvLine.is_last(self) -> Bool { is_infinity(@cells.get(1) else "") }

// `lines` are those under the heading. It fails with a Problem at the first thing that's wrong.
pub fn read_csv(heading_line: Int, lines: [CsvLine]) -> List<CommonBucket> {
  // It's all or nothing. Every line gives a row, and they cover all times with no gap or overlap.
  claim if succeeds {
    result.size == lines.size >= 2
      and result[0].span.low == 0
      and result[result.size - 1].span.high == forever
      and every i in 1..result.size { result[i].span.low == result[i - 1].span.high }
  }

  claim if succeeds {
    every i, row in result { has_counts_of(row, lines[i]) }
  }

  claim if succeeds { could_be_merged(result) }

  var rows = List<CommonBucket>(), reached: Nanos = 0
  for at, line in lines {
    invariant rows.size == at and reached == if at == 0 { 0 } else { rows[at - 1].span.high }
    invariant every kept in rows { kept.at_least <= kept.count <= kept.at_most }

    row = read_bucket(line, reached) catch e { fail left_out(line.number, e.message) }
    reached = row.span.high
    rows.push(row)
  }

  if reached != forever { fail left_out(heading_line, "No row goes up to “inf”.") }
  if rows.size < 2 {
    fail left_out(heading_line, "There have to be at least two rows.")
  }

  if find_lone_estimate(rows) is some(at) {
    fail left_out(
      lines[at].number,
      "This row is an estimate, so a row next to it has to be one too.",
    )
  }

  rows
}

spec fn has_counts_of(row: CommonBucket, line: CsvLine) -> Bool {
  line.cells.size == 5
    and (read_count(line.cells[2]) returns count and count == row.count)
    and (read_count(line.cells[3]) returns least and least == row.at_least)
    and (read_count(line.cells[4]) returns most and most == row.at_most)
}

fn left_out(line: Int, reason: Str) -> Problem {
  Problem { line, message: "{reason} The whole CSV is left out." }
}

fn read_bucket(line: CsvLine, reached: Nanos) -> CommonBucket {
  [above, up_to, count, at_least, at_most] = line.cells else fail Unreadable {
    message: "This row has {line.cells.size.with_noun("cell")} but needs {cells_in_a_row}.",
  }

  low = read_edge(above)
  if low != reached {
    wanted = if reached == 0 { "0" } else { "the end of the row before it" }
    fail Unreadable { message: "This row has to begin at {wanted}, and not at {quoted(above)}." }
  }

  high: Nanos = if is_infinity(up_to) { forever } else { read_edge(up_to) }
  if high <= low {
    fail Unreadable { message: "This row has to end above where it begins." }
  }

  row = CommonBucket {
    span: Span { low, high },
    count: read_count(count),
    at_least: read_count(at_least),
    at_most: read_count(at_most),
  }

  if not (row.at_least <= row.count <= row.at_most) {
    fail Unreadable {
      message: "This row can't have {row.count.with_noun("upload")}, if it has at least {row.at_least.with_commas()} and at most {row.at_most.with_commas()}.",
    }
  }

  row
}

fn read_edge(cell: Str) -> Nanos {
  number = cell.to_float() else F64.nan()
  if not number.is_finite() or number < 0.0 {
    fail Unreadable { message: "{quoted(cell)} isn't a number of milliseconds." }
  }

  (number * nanos_in_ms).round().to_int(0, forever - 1)
    else fail Unreadable { message: "{quoted(cell)} milliseconds is over 100 days." }
}

// The last part has no upper limit.
pub fn csv_layout(parts: [Part]) -> Layout {
  edges = parts[..parts.size - 1].map(part => F64(part.up_to) / nanos_in_ms)
  Layout { format: :csv, edges, unit: :milliseconds }
}
