// Ways to write scrapes briefly.

// A histogram's three cumulative lines. `labels` are written as they would be before `le`.
pub fn histogram(labels: Str, counts: Str, name: Str = "upload_seconds") -> Text {
  edges = match name {
    "upload_milliseconds" => ["500", "2000", "+Inf"]
    "db_query_seconds" => ["0.01", "0.1", "+Inf"]
    else => ["1", "3", "+Inf"]
  }

  before = if labels.is_empty() { "" } else { "{labels}," }
  cells = counts.words().list()
  List.filled_by(cells.size, i => "{name}_bucket\{{before}le=\"{edges[i]}\"} {cells[i]}\n").join("")
}

// A server's uploads that succeeded, and those that timed out. `server` is the labels that name it.
pub fn statuses(server: Str, ok: Str, timed_out: Str) -> List<Text> {
  before = if server.is_empty() { "" } else { "{server}," }
  [histogram(before + `status="200"`, ok), histogram(before + `status="504"`, timed_out)]
}

pub fn scrape_at(time: Str, histograms: [Text]) -> Text { "@ {time}\n{histograms.join("")}" }

pub const web_1 = `instance="web-1"`
pub const web_2 = `instance="web-2"`

// A histogram on web-1 that isn't of uploads.
pub fn queries(counts: Str) -> Text { histogram(web_1, counts, name: "db_query_seconds") }
