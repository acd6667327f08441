// Reads Prometheus's text format, in which each bucket of a snapshot is on a line of its own.
import scan

import ../rules/bucket { Count }
import ./origin { Origin, Titles, titles_for }
import ./snapshot { Gap, Layout, Paste, Problem, Snapshot, Stamp, Unit, Unreadable }
import ./words { is_infinity, quoted, read_count, read_unit, read_unix_time, split_words }

const name_bytes = ascii_set_where(c => c is 'a'..='z' | 'A'..='Z' | '0'..='9' | '_' | ':' | '.')

// `owner` is what the server line and the labels other than `le` say, and `edge` is infinite for
// the last bucket.
pub data BucketLine { origin: Origin, owner: Text, edge: F64, count: Count, stamp: Stamp }

// Whether it's a sample of any metric, so that a whole /metrics page can be pasted.
pub fn is_metric_line(line: Str) -> Bool {
  var scanner = scan.new(line)
  name = scanner.eat_while(name_bytes)
  if name.is_empty() or name[0].is_digit() { return false }
  if scanner.rest.starts_with("\{") { return true }

  // A line such as "edges 100" has the same shape, and so might a slip in one.
  if not (name.has('_') or name == "up") { return false }

  // A name, a value and perhaps a time, with only white space between them. A heading such as
  // "photo_web-2" isn't a name and the value -2.
  words = line.cut('#').0.words().list()
  words.size is 2 | 3 and words[0] == name and words[1..].all(word => is_number(word))
}

fn is_number(word: Str) -> Bool {
  word.to_float() is not none or word == "NaN" or is_infinity(word.trim_prefix("-"))
}

// Returns none for a metric that isn't a histogram's bucket.
pub fn read_bucket_line(line: Str, heading: Str) -> BucketLine? {
  var scanner = scan.new(line), labels = Map<Text, Text>()
  metric = try scanner.eat_while(name_bytes).strip_suffix("_bucket")
  if not read_labels(edit scanner, edit labels) {
    fail Unreadable { message: "The labels should look like \{instance=\"web-1\",le=\"0.5\"}." }
  }

  edge = labels.get("le") else fail Unreadable { message: "This bucket has no “le” label." }
  (count, stamp) = read_value(split_words(scanner.rest.cut('#').0))
  BucketLine {
    origin: Origin(heading, metric, labels),
    owner: "{heading} {owner_in(labels)}".trim(),
    edge: read_edge(edge),
    count,
    stamp,
  }
}

// As much as can be made out of a bucket's line that's being left out.
pub data LostLine { origin: Origin, has_all_labels: Bool, stamp: Stamp }

// Returns none if it doesn't seem to be a bucket's line.
pub fn read_lost_line(line: Str, heading: Str) -> LostLine? {
  if not line.contains("_bucket") { return none }
  var scanner = scan.new(line), labels = Map<Text, Text>(), name = ""
  while not name.ends_with("_bucket") {
    _ = scanner.eat_until_one_of(name_bytes)
    name = scanner.eat_while(name_bytes)
    if name.is_empty() { return none }
  }

  has_all_labels = read_labels(edit scanner, edit labels) and labels.has("le")
  (before_brace, after_brace) = scanner.rest.cut('#').0.cut_last('}')
  stamp: Stamp = match split_words(after_brace else before_brace) {
    [_, time] if read_unix_time(time) is some(own) => own
    else => :missing
  }

  LostLine { origin: Origin(heading, name.trim_suffix("_bucket"), labels), has_all_labels, stamp }
}

// If they're damaged, it returns false, and `labels` has those that came before the damage.
fn read_labels(edit scanner: scan.Scanner, edit labels: Map<Text, Text>) -> Bool {
  if not scanner.eat("\{") { return false }

  // A value that no comma follows may have lost its closing quote, and run on into the next label.
  var unsure: Text? = none
  while not scanner.eat_token("}") {
    (name, value) = read_label(edit scanner) else {
      if unsure is some(last) { labels.swap_remove(last) }
      return false
    }

    unsure = if scanner.eat_token(",") { none } else { name }
    labels[name] = value
  }

  true
}

fn read_label(edit scanner: scan.Scanner) -> (Text, Text)? {
  name = Text(scanner.eat_word(name_bytes))
  if not (scanner.eat_token("=") and scanner.eat_token("\"")) { return none }
  (name, try read_to_quote(edit scanner))
}

const quote_or_escape = ascii_set("\"\\")

fn read_to_quote(edit scanner: scan.Scanner) -> Text? {
  var value = ""
  loop {
    value.add(scanner.eat_until_one_of(quote_or_escape))
    if scanner.eat("\"") { return value }
    if not scanner.eat("\\") { return none }
    value.push_char(try scanner.next())
  }
}

fn owner_in(labels: Map<Text, Text>) -> Text {
  names =
    labels.keys().filter(name => name != "le").sorted_by(name => (name != "instance", name[..]))
  names.filter_map(name => labels.get(name).map(value => Text(value))).join(" ")
}

fn read_edge(word: Str) -> F64 {
  if is_infinity(word) { return F64.infinity() }
  if word.to_float() is some(edge) and edge.is_finite() and edge >= 0.0 { return edge }
  fail Unreadable { message: "{quoted(word)} isn't an edge, such as 0.25 or +Inf." }
}

fn read_value(words: [Str]) -> (Count, Stamp) {
  match words {
    [count] => (read_count(count), :missing)
    [count, time] if read_unix_time(time) is some(stamp) => (read_count(count), stamp)
    else => fail Unreadable { message: "After the labels comes a count, and perhaps a Unix time." }
  }
}

data ScrapeKey { origin: Origin, stamp: Stamp }
data Scrape { line: Int, file: Int, owner: Text, buckets: List<(F64, Count)> = [] }

// Gathers lines into snapshots, in whatever order they come.
pub type Scrapes {
  found: Map<ScrapeKey, Scrape> = Map(),
  gaps: Map<Origin, List<Gap>> = Map(),
  // These origins lack the labels that couldn't be read, so each may fit several histograms. Each
  // has the number of its file.
  vague_gaps: Map<(Origin, Int), List<Gap>> = Map(),
  file: Int = 0,
}

pub fn Scrapes.new() -> Scrapes { Scrapes {} }

pub fn Scrapes.begin_file(edit self) { @file += 1 }

pub fn Scrapes.add(edit self, bucket: BucketLine, stamp: Stamp, line: Int) {
  key = ScrapeKey { origin: bucket.origin, stamp }
  edit scrape = @found.get_or_insert(key, Scrape { line, file: @file, owner: bucket.owner })
  if scrape.buckets.any(((edge, _)) => edge == bucket.edge) {
    fail Unreadable {
      message: "This bucket was already given for this time. Put a line such as “@ 14:05” above each scrape.",
    }
  }

  scrape.buckets.push((bucket.edge, bucket.count))
}

pub fn Scrapes.add_lost(edit self, lost: LostLine, gap: Gap) {
  edit gaps = if lost.has_all_labels {
    @gaps.get_or_insert(lost.origin, [])
  } else {
    @vague_gaps.get_or_insert((copy lost.origin, @file), [])
  }

  if not (gaps.last() is some(last) and last.stamp == gap.stamp) { gaps.push(gap) }
}

// Adds all that was scraped to the paste.
pub fn Scrapes.finish(self, edit paste: Paste) {
  titles = @titles()
  paste.origins = Map.of(titles.keys(), origin => (origin.id(), origin))
  paste.metrics = Set.of(titles.map((origin, _) => Text(origin.metric))).keys().sorted()
  paste.may_mix_names = paste.metrics.size > 1 and @may_mix_names(titles)
  paste.gaps = @gaps_by_histogram(titles)
  @add_snapshots(edit paste, titles)
}

fn Scrapes.titles(self) -> Map<Origin, Titles> {
  var owners = Map<Origin, Text>()
  for key, scrape in @found { _ = owners.get_or_insert(key.origin, scrape.owner) }

  titles_for(owners)
}

// It takes for granted that there are several names.
fn Scrapes.may_mix_names(self, titles: Map<Origin, Titles>) -> Bool {
  if titles.any((origin, _) => origin.is_unplaced()) { return true }
  var first_metrics = Map<(Text, Stamp), Text>()
  for key, _ in @found {
    metric = key.origin.metric
    if first_metrics.get_or_insert((titles[key.origin].server, key.stamp), metric) != metric {
      return true
    }
  }

  false
}

// An incomplete snapshot is reported instead, and leaves a gap.
fn Scrapes.add_snapshots(self, edit paste: Paste, titles: Map<Origin, Titles>) {
  for key, scrape in @found {
    own = titles[key.origin]
    if scrape.snapshot(own, key) is some(snapshot) {
      paste.snapshots.push(snapshot)
    } else {
      message =
        "This snapshot needs an edge and an le=\"+Inf\" line, or its slowest uploads would be lost."
      paste.problems.push(Problem { line: scrape.line, message })
      paste.gaps[own.histogram].push(Gap { line: scrape.line, stamp: key.stamp })
    }
  }
}

fn Scrapes.gaps_by_histogram(self, titles: Map<Origin, Titles>) -> Map<Text, List<Gap>> {
  var files = Map<Text, Set<Int>>()
  for key, scrape in @found {
    files.get_or_insert(titles[key.origin].server, Set()).add(scrape.file)
  }

  Map.of_pairs(
    titles.map((origin, own) => (Text(own.histogram), @gaps_of(origin, files[own.server])))
  )
}

// A line that names no server can only be from one in its own file. `files` are this origin's
// server's.
fn Scrapes.gaps_of(self, origin: Origin, files: Set<Int>) -> List<Gap> {
  var gaps: List<Gap> = @gaps.get(origin) else []
  for (vague, file), own in @vague_gaps {
    if vague.might_be(origin) and (not vague.is_unplaced() or files.has(file)) { gaps.extend(own) }
  }

  gaps
}

fn Scrape.snapshot(self, titles: Titles, key: ScrapeKey) -> Snapshot? {
  buckets = @buckets.sorted_by(((edge, _)) => edge)
  edges = buckets.map(((edge, _)) => edge).filter(edge => edge.is_finite())
  if edges.is_empty() or buckets.size != edges.size + 1 { return none }
  Snapshot {
    line: @line,
    server: titles.server,
    histogram: titles.histogram,
    metric: key.origin.metric,
    origin: key.origin.id(),
    is_unplaced: key.origin.is_unplaced(),
    stamp: key.stamp,
    layout: Layout { format: :prometheus, edges, unit: unit_in(key.origin.metric) },
    counts: buckets.map(((_, count)) => count),
  }
}

// By convention a metric's name ends with its unit.
fn unit_in(metric: Str) -> Unit? { read_unit(try metric.cut_last('_').1) }
