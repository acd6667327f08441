// Reads a whole paste. A line that can't be read is reported and left out, and the rest still
// count.
import ./prometheus { Scrapes, is_metric_line, read_bucket_line, read_lost_line }
import ./snapshot { Format, Gap, Layout, Paste, Problem, Snapshot, Stamp, Unreadable }
import ./tables { read_layout, read_row }
import ./words { quoted, read_stamp, read_unix_time, split_words }

// A heading that can't be read is `broken`, so that the lines under it aren't taken for part of
// the one before.
type Heading<T> = absent | broken | given(T)

type Reader {
  paste: Paste = Paste {},
  server: Text? = none,
  layout: Heading<Layout> = :absent,
  stamp: Heading<Stamp> = :absent,
  unnamed_tables: Int = 0,
  scrapes: Scrapes = Scrapes(),
}

pub fn read_paste(text: Str) -> Paste {
  var reader = Reader {}
  for index, line in text.trim_prefix("\u{feff}").lines() {
    _ = reader.read_line(line.trim(), index + 1) catch e {
      reader.paste.problems.push(Problem { line: index + 1, message: e.message })
      reader.note_lost(line, index + 1)
    }
  }

  var paste = reader.paste
  reader.scrapes.finish(edit paste)
  paste
}

fn Reader.read_line(edit self, line: Str, number: Int) {
  if is_metric_line(line) { return @read_metric(line, number) }
  content = line.cut('#').0.trim()
  if content.strip_prefix("@") is some(rest) { return @read_time(split_words(rest)) }
  words = split_words(content)
  first = words.first() else return
  match first.trim_suffix(":").lower_ascii()[..] {
    "server" => @read_server(words[1..])
    "edges" | "time" => @read_edges(:plain_table, words[1..])
    "le" => @read_edges(:le_table, words[1..])
    _ if first[0].is_digit() or first[0] == '-' => @read_counts(words, number)
    else => {
      // It may be a heading with a slip in it, so the rows below it can't be trusted.
      @layout = :broken
      fail Unreadable {
        message: "A line begins with “server”, “edges” or a time, and not {quoted(first)}. "
          + "Any rows under it are left out.",
      }
    }
  }
}

fn Reader.read_server(edit self, words: [Str]) {
  @layout = :absent
  @server = if words.is_empty() { none } else { words.map(word => Text(word)).join(" ") }
}

fn Reader.read_edges(edit self, format: Format, words: [Str]) {
  @layout = :broken
  if @server is none { @unnamed_tables += 1 }
  @layout = :given(read_layout(format, words))
}

fn Reader.read_time(edit self, words: [Str]) {
  @stamp = :broken
  if read_stamp(words) is some((stamp, size)) and size == words.size {
    @stamp = :given(stamp)
  } else if words is [word] and word.size >= 9 and read_unix_time(word) is some(stamp) {
    @stamp = :given(stamp)
  } else {
    fail Unreadable {
      message: "Write a time after the @, such as 14:05. The snapshots under it are left out.",
    }
  }
}

// A snapshot with no time of its own has that of the last @ line. It's none if that was unreadable.
fn Reader.stamp_for(self, own: Stamp) -> Stamp? {
  if own != :missing { return own }
  match @stamp {
    :absent => Stamp.missing
    :broken => none
    :given(stamp) => stamp
  }
}

fn Reader.read_counts(edit self, words: [Str], line: Int) {
  layout = match @layout {
    :given(given) => given
    :broken => return
    :absent => fail Unreadable {
      message: "These counts need a line such as “edges ms 100 250 1000 inf” above them.",
    }
  }

  row = read_row(words, layout)
  server = @server else "server {@unnamed_tables}"
  @paste.snapshots.push(Snapshot {
    line,
    server,
    histogram: server,
    stamp: @stamp_for(row.stamp) else return,
    layout,
    counts: row.counts,
    follows_restart: row.follows_restart,
  })
}

// A server line names the scrapes under it, unless it has a table of its own.
fn Reader.scrape_heading(self) -> Text {
  if @layout is :absent { @server else "" } else { "" }
}

fn Reader.read_metric(edit self, line: Str, number: Int) {
  bucket = read_bucket_line(line, @scrape_heading()) else return
  stamp = @stamp_for(bucket.stamp) else return @note_lost(line, number)
  @scrapes.add(bucket, stamp, number)
  @note_lost_to_server(line, number)
}

fn Reader.note_lost(edit self, line: Str, number: Int) {
  @note_gap(@scrape_heading(), line, number)
  @note_lost_to_server(line, number)
}

// Below a line that couldn't be read, the server line no longer names the scrapes. They may have
// been that server's all the same.
fn Reader.note_lost_to_server(edit self, line: Str, number: Int) {
  if @layout is :broken and @server is some(name) { @note_gap(name, line, number) }
}

fn Reader.note_gap(edit self, heading: Str, line: Str, number: Int) {
  lost = read_lost_line(line, heading) else return
  @scrapes.add_lost(lost, Gap { line: number, stamp: @stamp_for(lost.stamp) })
}
