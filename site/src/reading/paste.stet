// Reads a whole paste. A line that can't be read is reported and left out, and the rest still
// count.
import ../rules/estimates { join_estimates }
import ./csv { CsvLine, csv_heading, csv_layout, read_csv }
import ./prometheus { Scrapes, is_metric_line, read_bucket_line, read_lost_line }
import ./server_line { ServerLine }
import ./snapshot { Format, Gap, Layout, Paste, Problem, Snapshot, Stamp, Unreadable }
import ./tables { Row, read_layout, read_row }
import ./unnamed { Unnamed }
import ./words { quoted, read_stamp, read_unix_time, split_words }

// What a line is, if it's neither blank nor a metric's.
type LineKind = next_file | time | server | edges(Format) | csv_heading | counts | prompt | stray

// What the next row of counts would be part of.
type Table =
  // There's no heading for it, so it's reported.
  | no_heading
  | open(Layout)
  | csv(OpenCsv)
  // It's left out, along with its table's edges line, which couldn't be read.
  | bad_edges
  // It's left out, since a prompt, a stray line or a damaged CSV parts it from any heading. That
  // has been reported, so the row isn't.
  | cut_off

// None of a CSV counts until it has ended.
data OpenCsv { heading_line: Int, lines: List<CsvLine> = [], may_have_server_line: Bool = false }

// What has been read, and then what's in force. Any server line can go with any table and any time.
type Reader {
  paste: Paste = Paste {},
  scrapes: Scrapes = Scrapes(),
  server: ServerLine = :absent,
  table: Table = :no_heading,
  // That of the last @ line. It's none if that couldn't be read.
  time: Stamp? = Stamp.missing,
}

// Where one opened file ends is written in the paste, so that it outlasts edits and reloads. It
// isn't a comment, so a slip in it is reported.
pub const file_divider = "=== next file ==="

// The paste that opening these files gives.
pub fn join_files(texts: [Text]) -> Text {
  files = List.filled_by(texts.size, i => {
    text = texts[i].trim_prefix("\u{feff}")
    if i == texts.size - 1 or text.ends_with("\n") { Text(text) } else { "{text}\n" }
  })

  files.join("{file_divider}\n")
}

pub fn read_paste(text: Str) -> Paste {
  var reader = Reader {}
  for index, line in text.trim_prefix("\u{feff}").lines() {
    _ = reader.read_line(line, index + 1) catch e {
      reader.paste.problems.push(Problem { line: index + 1, message: e.message })
      reader.note_lost(line, index + 1)
    }
  }

  reader.end_csv()
  var paste = reader.paste
  reader.scrapes.finish(edit paste)
  paste.snapshots.sort_by(snapshot => snapshot.line)
  paste
}

fn Reader.read_line(edit self, written: Str, number: Int) {
  line = written.trim()
  if is_metric_line(line) {
    @end_csv()
    return @read_metric(line, number)
  }

  content = line.cut('#').0.trim()
  words = split_words(content)
  first = words.first() else return
  kind = kind_of(content, words)
  if @server is :absent { @note_unnamed(kind, written, number) }
  if @table is :csv(_) and kind is :counts | :stray {
    return @add_to_csv(CsvLine(number, content), line, kind)
  }

  @end_csv()
  match kind {
    :next_file => @begin_file()
    :time => @read_time(split_words(content[1..]))
    :server => (@server, @table) = (ServerLine(words[1..]), :no_heading)
    :edges(format) => @read_edges(format, words[1..], number)
    :csv_heading => @begin_csv(number)
    :counts => @read_counts(words, number)
    :prompt if @server is not :in_doubt => @read_prompt(line, number)
    else => @read_stray(line, first)
  }
}

fn kind_of(content: Str, words: [Str]) -> LineKind {
  if content == file_divider { return :next_file }
  if content.starts_with("@") { return :time }
  if content == csv_heading { return :csv_heading }
  first = words[0]
  match first.trim_suffix(":").lower_ascii()[..] {
    "server" => :server
    "edges" | "time" => :edges(:plain_table)
    "le" => :edges(:le_table)
    _ if first[0].is_digit() or first[0] == '-' => :counts
    _ if words.any(word => word.ends_with("$")) => :prompt
    else => :stray
  }
}

// Only what has been read is kept, and nothing that's in force.
fn Reader.begin_file(edit self) {
  Reader { paste, scrapes, .. } = replace(edit self, Reader {})
  self = Reader { paste, scrapes }
  @scrapes.begin_file()
}

// A stray line may be a server line with a slip in it, unless it's part of a scrape.
fn Reader.may_be_server_line(self, stray: Str) -> Bool {
  @server.has_been_used() and read_lost_line(stray, "") is none
}

const all_is_left_out = "All that's under it is left out, as far as the next “server” line."

fn Reader.read_stray(edit self, line: Str, first_word: Str) {
  ends_server = @may_be_server_line(line)
  if ends_server { @server = :in_doubt }
  @table = :cut_off

  left_out = if ends_server { all_is_left_out } else { "Any rows under it are left out." }
  fail Unreadable {
    message: "A line begins with “server”, “edges” or a time, and not {quoted(first_word)}. {left_out}",
  }
}

fn Reader.read_prompt(edit self, line: Str, number: Int) {
  if @may_be_server_line(line) { @server.end_for_tables() }
  @table = :cut_off

  left_out = if @server is :after_prompt(_, _) {
    "tables are left out as far as the next “server” line"
  } else {
    "any rows are left out"
  }

  message = "This is taken for a shell's prompt. Scrapes under it are read, but {left_out}."
  @paste.problems.push(Problem { line: number, message })

  // A bucket's line may have landed after it. A command that only names a histogram has lost none.
  if line.contains("_bucket\{") { @note_lost(line, number) }
}

fn Reader.read_time(edit self, words: [Str]) {
  @time = time_in(words)
  if @time is none {
    fail Unreadable {
      message: "Write a time after the @, such as 14:05. The snapshots under it are left out.",
    }
  }
}

fn time_in(words: [Str]) -> Stamp? {
  if read_stamp(words) is some((stamp, size)) and size == words.size { return stamp }
  if words is [word] and word.size >= 9 { read_unix_time(word) } else { none }
}

// A snapshot with no time of its own has that of the last @ line.
fn Reader.stamp_for(self, own: Stamp) -> Stamp? {
  if own == :missing { @time } else { own }
}

// An unnamed table keeps its lines, so that it can be found again after an edit.
fn Reader.note_unnamed(edit self, kind: LineKind, written: Str, number: Int) {
  match (kind, @table) {
    (:edges(_) | :csv_heading, _) =>
      @paste.unnamed.push(Unnamed(@paste.unnamed, written, number, is_csv: kind == :csv_heading))
    (:counts, :open(_) | :bad_edges) | (:counts | :stray, :csv(_)) =>
      @paste.unnamed[@paste.unnamed.size - 1].add_row(written, number)
    else => {}
  }
}

fn Reader.note_heading(edit self, number: Int) {
  @server.note_table()
  @paste.table_lines.push(number)
}

fn Reader.read_edges(edit self, format: Format, words: [Str], number: Int) {
  @note_heading(number)
  layout = read_layout(format, words) catch e {
    @table = :bad_edges
    fail e
  }

  @table = :open(layout)
}

fn Reader.read_counts(edit self, words: [Str], number: Int) {
  match @table {
    :open(layout) => @add_row(read_row(words, layout), layout, number)
    :no_heading => fail Unreadable {
      message: "These counts need a line such as “edges ms 100 250 1000 inf” above them.",
    }
    // A row that's left out still shows that the server line is a table's.
    else => @server.note_table()
  }
}

fn Reader.begin_csv(edit self, number: Int) {
  @note_heading(number)
  @table = :csv(OpenCsv { heading_line: number })
}

fn Reader.add_to_csv(edit self, take row: CsvLine, line: Str, kind: LineKind) {
  @note_lost(line, row.number)
  is_last = row.is_last()
  may_be_server = kind == :stray and not row.has_all_cells() and @may_be_server_line(line)
  if edit @table is :csv(open) {
    open.lines.push(row)

    // What comes before a CSV's last row isn't the heading of what comes after.
    open.may_have_server_line = (open.may_have_server_line or may_be_server) and not is_last
  }

  if is_last { @end_csv() }
}

fn Reader.end_csv(edit self) {
  if @table is not :csv(_) { return }
  :csv(open) = replace(edit @table, :no_heading) else never
  rows = read_csv(open.heading_line, open.lines) catch problem {
    return @leave_out_csv(problem, open.may_have_server_line)
  }

  parts = join_estimates(rows)
  row = Row { stamp: :missing, counts: parts.map(part => part.count), follows_restart: false }
  @add_row(row, csv_layout(parts), open.heading_line, has_joined_rows: parts.size < rows.size)
}

fn Reader.leave_out_csv(edit self, take problem: Problem, may_have_server_line: Bool) {
  @table = :cut_off
  if may_have_server_line {
    @server = :in_doubt
    problem.message.add(" {all_is_left_out}")
  }

  @paste.problems.push(problem)
}

fn Reader.add_row(edit self, row: Row, layout: Layout, line: Int, has_joined_rows: Bool = false) {
  server: Text = match @server {
    :absent => {
      edit table = @paste.unnamed[@paste.unnamed.size - 1]
      if row.counts.any(count => count > 0) { table.has_uploads = true }
      table.title
    }
    :fresh(name) | :in_use(name, _) => name
    :after_prompt(_, _) | :in_doubt => return
  }

  @paste.snapshots.push(Snapshot {
    line,
    server,
    histogram: server,
    stamp: @stamp_for(row.stamp) else return,
    layout,
    counts: row.counts,
    follows_restart: row.follows_restart,
    has_joined_rows,
  })
}

fn Reader.read_metric(edit self, line: Str, number: Int) {
  bucket = read_bucket_line(line, @server.name_for_scrapes()) else return
  @server.note_scrape()
  if @server is not :in_doubt and @stamp_for(bucket.stamp) is some(stamp) {
    @scrapes.add(bucket, stamp, number)
  } else {
    @note_lost(line, number)
  }
}

fn Reader.note_lost(edit self, line: Str, number: Int) {
  var lost = read_lost_line(line, @server.name_for_scrapes()) else return

  // With its server line in doubt, it might have been under any.
  if @server is :in_doubt { lost.has_all_labels = false }
  @scrapes.add_lost(lost, Gap { line: number, stamp: @stamp_for(lost.stamp) })
}
