// Reads a whole paste. A line that can't be read is reported and left out, and the rest still
// count.
import ../rules/estimates { join_estimates }
import ./csv { CsvLine, csv_heading, csv_layout, read_csv }
import ./prometheus { Scrapes, is_metric_line, read_bucket_line, read_lost_line }
import ./snapshot {
  Format, Gap, Layout, Paste, Problem, Snapshot, Stamp, Unnamed, Unreadable, unnamed_title,
}
import ./tables { Row, read_layout, read_row }
import ./words { quoted, read_stamp, read_unix_time, split_words }

// A heading that can't be read is `broken`, so that the lines under it aren't taken for part of
// the one before.
type Heading<T> = absent | broken | given(T)

// What there has been under the last server line.
type Contents = nothing | scrapes | table

// What a line is, if it's neither blank nor a metric's.
type LineKind = next_file | time | server | edges(Format) | csv_heading | counts | prompt | stray

// None of a CSV counts until it has ended. `stray` is a line in it that may be a server line.
data OpenCsv { heading_line: Int, lines: List<CsvLine> = [], stray: Text? = none }

type Reader {
  paste: Paste = Paste {},
  server: Heading<Text> = :absent,
  contents: Contents = :nothing,
  // Whether a prompt has ended the server line for tables, though not for scrapes.
  skips_tables: Bool = false,
  layout: Heading<Layout> = :absent,
  stamp: Heading<Stamp> = :absent,
  // Whether a row would be the last unnamed table's.
  is_in_unnamed: Bool = false,
  csv: OpenCsv? = none,
  scrapes: Scrapes = Scrapes(),
}

// Where one opened file ends is written in the paste, so that it outlasts edits and reloads. It
// isn't a comment, so a slip in it is reported.
pub const file_divider = "=== next file ==="

// The paste that opening these files gives.
pub fn join_files(texts: [Text]) -> Text {
  files = List.filled_by(texts.size, i => {
    text = texts[i].trim_prefix("\u{feff}")
    if i == texts.size - 1 or text.ends_with("\n") { Text(text) } else { "{text}\n" }
  })

  files.join("{file_divider}\n")
}

pub fn read_paste(text: Str) -> Paste {
  var reader = Reader {}
  for index, line in text.trim_prefix("\u{feff}").lines() {
    _ = reader.read_line(line.trim(), index + 1) catch e {
      reader.paste.problems.push(Problem { line: index + 1, message: e.message })
      reader.note_lost(line, index + 1)
    }
  }

  reader.end_csv()
  var paste = reader.paste
  reader.scrapes.finish(edit paste)
  paste.snapshots.sort_by(snapshot => snapshot.line)
  paste
}

fn Reader.read_line(edit self, line: Str, number: Int) {
  if is_metric_line(line) {
    @end_csv()
    return @read_metric(line, number)
  }

  content = line.cut('#').0.trim()
  words = split_words(content)
  first = words.first() else return
  kind = kind_of(content, words)
  if @csv is not none and kind is :counts | :stray {
    return @add_to_csv(CsvLine(number, content), line, kind)
  }

  @end_csv()
  if kind is not :counts | :time { @is_in_unnamed = false }
  match kind {
    :next_file => @begin_file()
    :time => @read_time(split_words(content[1..]))
    :server => @read_server(words[1..])
    :edges(format) => @read_edges(format, words[1..], number)
    :csv_heading => @begin_csv(number)
    :counts => @read_counts(words, number)
    :prompt if @server is not :broken => @read_prompt(line, number)
    else => fail Unreadable {
      message: "A line begins with “server”, “edges” or a time, and not {quoted(first)}. "
        + @distrust_what_follows(line),
    }
  }
}

fn kind_of(content: Str, words: [Str]) -> LineKind {
  if content == file_divider { return :next_file }
  if content.starts_with("@") { return :time }
  if content == csv_heading { return :csv_heading }
  first = words[0]
  match first.trim_suffix(":").lower_ascii()[..] {
    "server" => :server
    "edges" | "time" => :edges(:plain_table)
    "le" => :edges(:le_table)
    _ if first[0].is_digit() or first[0] == '-' => :counts
    _ if words.any(word => word.ends_with("$")) => :prompt
    else => :stray
  }
}

// A stray line may be a heading with a slip in it. It isn't another server's if it's part of a
// scrape, or if this server has had nothing yet.
fn Reader.may_begin_another_server(self, stray: Str) -> Bool {
  @server is not :absent and @contents != :nothing and read_lost_line(stray, "") is none
}

// Returns a sentence on what's left out.
fn Reader.distrust_what_follows(edit self, stray: Str) -> Text {
  @layout = :broken
  if not @may_begin_another_server(stray) { return "Any rows under it are left out." }
  @server = :broken
  "All that's under it is left out, as far as the next “server” line."
}

fn Reader.read_prompt(edit self, line: Str, number: Int) {
  @layout = :broken
  if @may_begin_another_server(line) { @skips_tables = true }
  left_out = if @skips_tables {
    "tables are left out as far as the next “server” line"
  } else {
    "any rows are left out"
  }

  message = "This is taken for a shell's prompt. Scrapes under it are read, but {left_out}."
  @paste.problems.push(Problem { line: number, message })

  // A bucket's line may have landed after it. A command that only names a histogram has lost none.
  if line.contains("_bucket\{") { @note_lost(line, number) }
}

// A table that's left out for a prompt doesn't stop the server line from naming scrapes.
fn Reader.note_table(edit self) {
  if not @skips_tables { @contents = :table }
}

// Only what has been read is kept, and nothing that's in force.
fn Reader.begin_file(edit self) {
  Reader { paste, scrapes, .. } = replace(edit self, Reader {})
  self = Reader { paste, scrapes }
  @scrapes.begin_file()
}

fn Reader.read_server(edit self, words: [Str]) {
  (@layout, @contents, @skips_tables) = (:absent, :nothing, false)
  @server = if words.is_empty() { :absent } else { :given(words.map(word => Text(word)).join(" ")) }
}

fn Reader.begin_table(edit self, number: Int, is_csv: Bool) {
  @paste.table_lines.push(number)
  @layout = :broken
  @note_table()
  @is_in_unnamed = @server is :absent
  if @is_in_unnamed { @paste.unnamed.push(Unnamed { heading: number, is_csv }) }
}

fn Reader.note_row(edit self, number: Int) {
  if @is_in_unnamed and edit @paste.unnamed.last() is some(table) { table.rows.push(number) }
}

fn Reader.read_edges(edit self, format: Format, words: [Str], number: Int) {
  @begin_table(number, is_csv: false)
  @layout = :given(read_layout(format, words))
}

fn Reader.begin_csv(edit self, number: Int) {
  @begin_table(number, is_csv: true)
  @csv = OpenCsv { heading_line: number }
}

fn Reader.add_to_csv(edit self, row: CsvLine, line: Str, kind: LineKind) {
  may_be_server = kind == :stray and not row.has_all_cells() and @may_begin_another_server(line)
  if edit @csv is some(open) {
    open.lines.push(row)
    if may_be_server { open.stray = line }

    // What comes before a CSV's last row isn't the heading of what comes after.
    if row.is_last() { open.stray = none }
  }

  @note_row(row.number)
  @note_lost(line, row.number)
  if row.is_last() { @end_csv() }
}

// A damaged CSV leaves the layout broken, so that any more of its rows aren't reported again.
fn Reader.end_csv(edit self) {
  open = @csv.take() else return
  @is_in_unnamed = false
  rows = read_csv(open.heading_line, open.lines) catch problem {
    var message = problem.message
    if open.stray is some(stray) { message.add(" {@distrust_what_follows(stray)}") }
    return @paste.problems.push(Problem { line: problem.line, message })
  }

  @layout = :absent
  parts = join_estimates(rows)
  row = Row { stamp: :missing, counts: parts.map(part => part.count), follows_restart: false }
  @add_row(row, csv_layout(parts), open.heading_line, has_joined_rows: parts.size < rows.size)
}

fn Reader.read_time(edit self, words: [Str]) {
  @stamp = :broken
  if read_stamp(words) is some((stamp, size)) and size == words.size {
    @stamp = :given(stamp)
  } else if words is [word] and word.size >= 9 and read_unix_time(word) is some(stamp) {
    @stamp = :given(stamp)
  } else {
    fail Unreadable {
      message: "Write a time after the @, such as 14:05. The snapshots under it are left out.",
    }
  }
}

// A snapshot with no time of its own has that of the last @ line. It's none if that was unreadable.
fn Reader.stamp_for(self, own: Stamp) -> Stamp? {
  if own != :missing { return own }
  match @stamp {
    :absent => Stamp.missing
    :broken => none
    :given(stamp) => stamp
  }
}

fn Reader.read_counts(edit self, words: [Str], line: Int) {
  @note_row(line)
  layout = match @layout {
    :given(given) => given
    :broken => return @note_table()
    :absent => fail Unreadable {
      message: "These counts need a line such as “edges ms 100 250 1000 inf” above them.",
    }
  }

  @add_row(read_row(words, layout), layout, line)
}

fn Reader.add_row(edit self, row: Row, layout: Layout, line: Int, has_joined_rows: Bool = false) {
  if @skips_tables { return }
  server: Text = match @server {
    :given(name) => name
    :broken => return
    :absent => unnamed_title(@paste.unnamed.size)
  }

  if @server is :absent and row.counts.any(count => count > 0) {
    @paste.unnamed[@paste.unnamed.size - 1].has_uploads = true
  }

  @paste.snapshots.push(Snapshot {
    line,
    server,
    histogram: server,
    stamp: @stamp_for(row.stamp) else return,
    layout,
    counts: row.counts,
    follows_restart: row.follows_restart,
    has_joined_rows,
  })
}

// A server line names the scrapes under it, unless it has a table of its own.
fn Reader.scrape_heading(self) -> Text {
  if @contents != :table and @server is :given(name) { name } else { "" }
}

fn Reader.read_metric(edit self, line: Str, number: Int) {
  bucket = read_bucket_line(line, @scrape_heading()) else return
  if @contents == :nothing { @contents = :scrapes }
  if @server is not :broken and @stamp_for(bucket.stamp) is some(stamp) {
    @scrapes.add(bucket, stamp, number)
  } else {
    @note_lost(line, number)
  }
}

fn Reader.note_lost(edit self, line: Str, number: Int) {
  var lost = read_lost_line(line, @scrape_heading()) else return

  // With its server line in doubt, it might have been under any.
  if @server is :broken { lost.has_all_labels = false }
  @scrapes.add_lost(lost, Gap { line: number, stamp: @stamp_for(lost.stamp) })
}
