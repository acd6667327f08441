// Reads Prometheus's text format, in which each bucket of a snapshot is on a line of its own.
import scan

import ../rules/bucket { Count }
import ./snapshot { Layout, Problem, Snapshot, Stamp, Unit, Unreadable }
import ./words { is_infinity, quoted, read_count, read_unit, read_unix_time, split_words }

const name_bytes = ascii_set_where(c => c is 'a'..='z' | 'A'..='Z' | '0'..='9' | '_' | ':' | '.')

// `owner` is what the labels other than `le` say, and `edge` is infinite for the last bucket.
pub data BucketLine { metric: Text, owner: Text, edge: F64, count: Count, stamp: Stamp }

// Whether it's a sample of any metric, so that a whole /metrics page can be pasted.
pub fn is_metric_line(line: Str) -> Bool {
  var scanner = scan.new(line)
  name = scanner.eat_while(name_bytes)
  if name.is_empty() or name[0].is_digit() { return false }
  if scanner.rest.starts_with("\{") { return true }

  // A line such as "edges 100" has the same shape, and so might a slip in one.
  words = split_words(scanner.rest)
  (name.has('_') or name == "up") and words.size is 1 | 2 and is_number(words[0])
}

fn is_number(word: Str) -> Bool {
  word.to_float() is not none or word == "NaN" or is_infinity(word.trim_prefix("-"))
}

// Returns none for a metric that isn't a histogram's bucket.
pub fn read_bucket_line(line: Str) -> BucketLine? {
  var scanner = scan.new(line)
  metric = try scanner.eat_while(name_bytes).strip_suffix("_bucket")
  labels = read_labels(edit scanner) else fail Unreadable {
    message: "The labels should look like \{instance=\"web-1\",le=\"0.5\"}.",
  }

  edge = labels.get("le") else fail Unreadable { message: "This bucket has no “le” label." }
  (count, stamp) = read_value(split_words(scanner.rest.cut('#').0))
  BucketLine { metric, owner: owner_in(labels), edge: read_edge(edge), count, stamp }
}

fn read_labels(edit scanner: scan.Scanner) -> Map<Text, Text>? {
  if not scanner.eat("\{") { return none }
  var labels = Map<Text, Text>()
  while not scanner.eat_token("}") {
    name = Text(scanner.eat_word(name_bytes))
    if not (scanner.eat_token("=") and scanner.eat_token("\"")) { return none }
    labels[name] = try read_to_quote(edit scanner)
    _ = scanner.eat_token(",")
  }

  labels
}

const quote_or_escape = ascii_set("\"\\")

fn read_to_quote(edit scanner: scan.Scanner) -> Text? {
  var value = ""
  loop {
    value.add(scanner.eat_until_one_of(quote_or_escape))
    if scanner.eat("\"") { return value }
    if not scanner.eat("\\") { return none }
    value.push_char(try scanner.next())
  }
}

fn owner_in(labels: Map<Text, Text>) -> Text {
  names =
    labels.keys().filter(name => name != "le").sorted_by(name => (name != "instance", name[..]))
  names.filter_map(name => labels.get(name).map(value => Text(value))).join(" ")
}

fn read_edge(word: Str) -> F64 {
  if is_infinity(word) { return F64.infinity() }
  if word.to_float() is some(edge) and edge.is_finite() and edge >= 0.0 { return edge }
  fail Unreadable { message: "{quoted(word)} isn't an edge, such as 0.25 or +Inf." }
}

fn read_value(words: [Str]) -> (Count, Stamp) {
  match words {
    [count] => (read_count(count), :missing)
    [count, time] if read_unix_time(time) is some(stamp) => (read_count(count), stamp)
    else => fail Unreadable { message: "After the labels comes a count, and perhaps a Unix time." }
  }
}

data ScrapeKey { metric: Text, owner: Text, stamp: Stamp }
data Scrape { line: Int, buckets: List<(F64, Count)> = [] }

// Gathers lines into snapshots, in whatever order they come.
pub type Scrapes { found: Map<ScrapeKey, Scrape> = Map() }

pub fn Scrapes.new() -> Scrapes { Scrapes {} }

pub fn Scrapes.add(edit self, bucket: BucketLine, line: Int) {
  key = ScrapeKey { metric: bucket.metric, owner: bucket.owner, stamp: bucket.stamp }
  edit scrape = @found.get_or_insert(key, Scrape { line })
  if scrape.buckets.any(((edge, _)) => edge == bucket.edge) {
    fail Unreadable {
      message: "This bucket was already given for this time. Put a line such as “@ 14:05” above each scrape.",
    }
  }

  scrape.buckets.push((bucket.edge, bucket.count))
}

pub fn Scrapes.finish(self, edit snapshots: List<Snapshot>, edit problems: List<Problem>) {
  var metrics = Map<Text, Set<Text>>()
  for key, _ in @found { metrics.get_or_insert(key.owner, Set()).add(key.metric) }
  for key, scrape in @found {
    // Two histograms of one server are separate counters, so each needs a name of its own.
    needs_metric = key.owner.is_empty() or (metrics.get(key.owner)?.size else 0) > 1
    server: Text = if needs_metric { "{key.owner} {key.metric}".trim() } else { key.owner }
    if scrape.snapshot(server, key) is some(snapshot) {
      snapshots.push(snapshot)
    } else {
      message =
        "This snapshot needs an edge and an le=\"+Inf\" line, or its slowest uploads would be lost."
      problems.push(Problem { line: scrape.line, message })
    }
  }
}

fn Scrape.snapshot(self, server: Str, key: ScrapeKey) -> Snapshot? {
  buckets = @buckets.sorted_by(((edge, _)) => edge)
  edges = buckets.map(((edge, _)) => edge).filter(edge => edge.is_finite())
  if edges.is_empty() or buckets.size != edges.size + 1 { return none }
  Snapshot {
    line: @line,
    server,
    stamp: key.stamp,
    layout: Layout { format: :prometheus, edges, unit: unit_in(key.metric) },
    counts: buckets.map(((_, count)) => count),
  }
}

// By convention a metric's name ends with its unit.
fn unit_in(metric: Str) -> Unit? { read_unit(try metric.cut_last('_').1) }
