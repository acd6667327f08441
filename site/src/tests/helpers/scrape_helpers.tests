// Ways to write scrapes briefly.

// A histogram's three cumulative lines. `labels` are written as they would be before `le`.
pub fn histogram(labels: Str, counts: Str, name: Str = "upload_seconds") -> Text {
  edges = match name {
    "upload_milliseconds" => ["500", "2000", "+Inf"]
    "db_query_seconds" => ["0.01", "0.1", "+Inf"]
    else => ["1", "3", "+Inf"]
  }

  before = if labels.is_empty() { "" } else { "{labels}," }
  cells = counts.words().list()
  List.filled_by(cells.size, i => "{name}_bucket\{{before}le=\"{edges[i]}\"} {cells[i]}\n").join("")
}

// A server's uploads that succeeded, and those that timed out. `server` is the labels that name it.
pub fn statuses(server: Str, successes: Str, timeouts: Str) -> List<Text> {
  before = if server.is_empty() { "" } else { "{server}," }
  [histogram(before + `status="200"`, successes), histogram(before + `status="504"`, timeouts)]
}

pub fn scrape_at(time: Str, histograms: [Text]) -> Text { "@ {time}\n{histograms.join("")}" }

pub const web_1 = `instance="web-1"`
pub const web_2 = `instance="web-2"`
pub const ok = web_1 + `,status="200"`
pub const timed_out = web_1 + `,status="504"`

// A histogram on web-1 that isn't of uploads.
pub fn queries(counts: Str) -> Text { histogram(web_1, counts, name: "db_query_seconds") }

// Each is a position among four scrapes, of which the last two have the incident.
pub fn incident_scrapes(wanted: [Int]) -> Text {
  counts = ["0 0 0", "9000 10000 10000", "9060 10080 10100", "9160 10180 10200"]
  wanted.map(i => scrape_at("14:{(i * 5).zero_pad(2)}", [histogram(web_1, counts[i])])).join("")
}

// Two scrapes of web-1, with 100 uploads and 5,000 queries between them.
pub fn whole_pages() -> Text {
  scrape_at("14:00", [histogram(web_1, "900 1000 1000"), queries("40000 50000 50000")])
    + scrape_at("14:05", [histogram(web_1, "960 1080 1100"), queries("44000 55000 55000")])
}

// It has 360 uploads after its first row, and none is slow.
pub const web_1_table = """
  server web-1
  edges ms 1000 3000 inf
  14:00 100 20 0
  14:05 200 40 0
  14:10 300 60 0
  14:15 400 80 0
  """
