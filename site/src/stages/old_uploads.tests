// However a server's history is pasted, its old uploads are never accepted without a warning.
import ../caveats { caveats }
import ../reading/paste { read_paste }
import ../rules/window { tally }
import ../tests/helpers/scrape_helpers { histogram, scrape_at, web_1 }
import ./sources { Choices, Intake, take_in }
import ./stops { usual_stretch }

// The server had served this many before the paste begins, and never restarts.
const old_uploads = 10_000

fn is_right_or_warned(intake: Intake) -> Bool {
  stretch = usual_stretch(intake.sources)
  stretch.first == 0
    or tally(intake.series(), stretch.window(), :accepted) < old_uploads
    or caveats(intake, stretch).any(it => it.concern == :odd_restart)
}

type Few = Int where 0 <= it <= 5

// Any histogram can be trimmed from a scrape, and the small ones can be reset at any time.
data Scrape { has_busy: Bool, timeouts: Few?, errors: Few?, queries: Few? }
type Scrapes = List<Scrape> where it.size <= 8

fn Scrape.write(self, minute: Int) -> Text {
  busy: Int? = if @has_busy { old_uploads + minute } else { none }
  all = [
    ("upload_seconds", 200, busy),
    ("upload_seconds", 504, @timeouts.map(it => Int(it))),
    ("upload_seconds", 500, @errors.map(it => Int(it))),
    ("db_query_seconds", 200, @queries.map(it => Int(it))),
  ]

  scrape_at("14:0{minute}", all.filter_map(((name, status, total)) => {
    histogram("{web_1},status=\"{status}\"", "0 0 {try total}", name: name)
  }))
}

test "trimmed scrapes and small resets never let old uploads in without a warning" (
  scrapes: Scrapes,
  counts_queries: Bool,
) {
  paste = read_paste(List.filled_by(scrapes.size, i => scrapes[i].write(i)).join(""))
  ticks = Map.of(paste.metrics, name => (name, counts_queries or name == "upload_seconds"))
  expect is_right_or_warned(take_in(paste, Map(), ticks))
}

type Hour = Int where 0 <= it <= 23
type Snapshots = Int where 3 <= it <= 8

test "clock times never let old uploads in without a warning, on either clock and in either order" (
  first: Hour,
  count: Snapshots,
  is_scraped: Bool,
) {
  (has_12_hours, is_newest_first) = each((false, false), (false, true), (true, false), (true, true))
  var parts = List.filled_by(count, i => {
    (hour, counts) = ((first + i) % 24, "0 0 {old_uploads + i}")
    time = "{if has_12_hours { (hour + 11) % 12 + 1 } else { hour }}:00"
    if is_scraped {
      scrape_at(time, [histogram("", counts)])
    } else {
      "le 1s 3s\n{time} {counts}\n"
    }
  })

  if is_newest_first { parts.reverse() }
  paste = read_paste("server a\n{parts.join("")}")
  running = Choices { counting: :running }
  choices = Map.of(take_in(paste, Map(), Map()).sources, it => (it.id, running))
  expect is_right_or_warned(take_in(paste, choices, Map()))
}
