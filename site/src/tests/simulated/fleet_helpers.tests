// Simulates scraped servers whose uploads' real times are known, and writes out their scrapes.
import ../../rules/bucket { forever }
import ../../rules/counters { Seconds }
import ../../rules/window { TimeWindow, pool }
import ../../stages/intake { Intake }

pub type Millis = Int where 1 <= it <= 30
pub type Minute = Int where 0 <= it <= 2
pub type Second = Int where 0 <= it <= 59
pub type Status = ok | timeout

// How a server is told from the others, and how its next release's histograms differ.
pub type Naming = instance | server_line | job | instance_under_a_line
pub type Upgrade = renames_metric | changes_version | renames_label | changes_edges | changes_unit

// In milliseconds. None is part of another, which would look like a scrape that lost a line.
const edge_sets: List<List<Int>> = [[10, 20], [5, 15, 25], [8, 20], [1, 2, 12, 29]]
const units: List<Text> = ["ms", "seconds", "microseconds"]

pub data Upload { time: Millis, status: Status }

// What happens before a scrape, and at which second of its minute that's taken.
pub data Interval { upgrade: Upgrade?, may_restart: Bool, uploads: List<Upload>, second: Second }

pub type Intervals = List<Interval> where 1 <= it.size <= 4

// `edges` and `unit` choose those of its first release.
pub data Server { naming: Naming, joins: Minute, edges: u8, unit: u8, intervals: Intervals }
pub type Fleet = List<Server> where it.size <= 4

pub fn Server.scraped_at(self, interval: Int) -> Seconds {
  (@joins + interval) * 60 + @intervals[interval].second
}

pub fn Server.labels(self, id: Int) -> Text {
  match @naming {
    :instance | :instance_under_a_line => "instance=\"web-{id}\","
    :server_line => ""
    :job => "instance=\"shared\",job=\"{id}\","
  }
}

pub fn Server.heading(self, id: Int) -> Text {
  match @naming {
    :server_line => "server web-{id}"
    :instance_under_a_line => "server eu"
    :instance | :job => "server"
  }
}

// A server's release at one of its scrapes, and the uploads that it has counted since it started.
data Process {
  edges: Int,
  unit: Int,
  name: Text = "upload",
  label: Text = "status",
  version: Text = "",
  held: List<Upload> = [],
}

fn Server.process_at(self, interval: Int) -> Process {
  var process = Process { edges: @edges, unit: @unit }
  for i, next in @intervals[..interval + 1] {
    if next.upgrade is some(upgrade) { process.upgrade(upgrade, i, next.uploads) }
    if next.may_restart and would_show_restart(process.held, next.uploads) { process.held.clear() }
    process.held.extend(next.uploads)
  }

  process
}

fn Process.upgrade(edit self, upgrade: Upgrade, release: Int, since: [Upload]) {
  if upgrade is :renames_metric | :changes_unit { @name = "upload{release}" }
  if upgrade == :changes_unit { @unit += 1 }
  if upgrade == :renames_label { @label = "status{release}" }
  if upgrade == :changes_edges { @edges += 1 }

  // Timeouts that go missing with no fall to explain it have a step across the gap, which a window
  // would cut. That has a test of its own, so here they come back under a new version.
  goes_missing = has_timeouts(@held) and not has_timeouts(since)
  is_unexplained = goes_missing and not would_show_restart(@held, since)
  if upgrade == :changes_version or (upgrade == :changes_edges and is_unexplained) {
    @version = "version=\"{release}\","
  }

  @held.clear()
}

fn has_timeouts(uploads: [Upload]) -> Bool { uploads.any(it => it.status == :timeout) }

// A server only restarts where that shows: it has served fewer since, of the kind that it had most
// of. If nothing has timed out since, only its successes can show it.
fn would_show_restart(held: [Upload], since: [Upload]) -> Bool {
  (ok, ok_since) = (held.count(it => it.status == :ok), since.count(it => it.status == :ok))
  (timeouts, timeouts_since) = (held.size - ok, since.size - ok_since)
  if timeouts_since == 0 { return ok_since < ok }
  (ok >= timeouts and ok_since < ok) or (timeouts >= ok and timeouts_since < timeouts)
}

fn Process.labels(self, status: Status) -> Text { "{@version}{@label}=\"{status.name}\"," }

fn Process.edges_in_ms(self) -> List<Int> { edge_sets[@edges % edge_sets.size] }

// One histogram in one scrape. `counts` are cumulative, and have one more for +Inf.
pub data Scraped {
  server: Text,
  heading: Text,
  at: Seconds,
  metric: Text,
  labels: Text,
  edges: List<Text>,
  counts: List<Int>,
}

// As a real client does, it has no histogram for timeouts until there has been one.
fn Server.scrape(self, id: Int, interval: Int) -> List<Scraped> {
  process = @process_at(interval)
  (edges, unit) = (process.edges_in_ms(), units[process.unit % units.size])
  Status.all.filter(status => status == :ok or has_timeouts(process.held)).map(status => Scraped {
    server: "{id}",
    heading: @heading(id),
    at: @scraped_at(interval),
    metric: "{process.name}_{unit}",
    labels: @labels(id) + process.labels(status),
    edges: edges.map(edge => match unit[..] {
      "seconds" => "0.{edge.zero_pad(3)}"
      "microseconds" => "{edge}000"
      else => "{edge}"
    }),
    counts: (edges + [30]).map(
      edge => process.held.count(it => it.status == status and it.time <= edge)
    ),
  })
}

// They're in order of minute, and then of server.
pub fn scrapes_of(fleet: [Server]) -> List<Scraped> {
  var all = List<Scraped>()
  for id, server in fleet {
    for interval in 0..server.intervals.size { all.append(server.scrape(id, interval)) }
  }

  all.sorted_by(it => it.at / 60)
}

pub fn Scraped.lines(self) -> List<Text> {
  List.filled_by(
    @counts.size,
    i => "{@metric}_bucket\{{@labels}le=\"{@edges.get(i) else "+Inf"}\"} {@counts[i]}",
  )
}

// `lines_of` says what to paste for each histogram.
pub fn paste_with(all: [Scraped], lines_of: fn(Scraped) -> List<Text>) -> Text {
  all.map(it => "@ {clock(it.at)}\n{it.heading}\n{lines_of(it).join("\n")}\n").join("")
}

pub fn paste_of(all: [Scraped]) -> Text { paste_with(all, it => it.lines()) }

pub fn clock(at: Seconds) -> Text { "00:{(at / 60).zero_pad(2)}:{(at % 60).zero_pad(2)}" }

pub const all_along = TimeWindow { from: 0, to: 3600 }

// Every window from one of the fleet's scrapes to the same one or a later.
pub fn windows_of(fleet: [Server]) -> List<TimeWindow> {
  times = Set.of(scrapes_of(fleet).map(it => it.at)).keys()
  times.flat_map(from => times.filter(to => from <= to).map(to => TimeWindow { from, to }))
}

// An upload's real time and its bucket's edges, in milliseconds. The slowest bucket has no `high`.
// `server` is a position in the fleet, and `edges` and `labels` are those of its histogram.
pub data Recorded {
  time: Millis,
  low: Int,
  high: Int?,
  server: Int,
  edges: List<Int>,
  labels: Text,
}

// The uploads that came between two scrapes of one server, both inside the window.
pub fn placed_inside(fleet: [Server], window: TimeWindow) -> List<Recorded> {
  var found = List<Recorded>()
  for id, server in fleet {
    for i in 1..server.intervals.size {
      if server.scraped_at(i - 1) < (window.from else 0) or server.scraped_at(i) > window.to {
        continue
      }

      process = server.process_at(i)
      edges = process.edges_in_ms()
      found.append(server.intervals[i].uploads.map(upload => Recorded {
        time: upload.time,
        low: edges.last_where(edge => edge < upload.time) else 0,
        high: edges.first_where(edge => upload.time <= edge).map(edge => edge),
        server: id,
        edges,
        labels: server.labels(id) + process.labels(upload.status),
      }))
    }
  }

  found
}

// This and `accepted` list each upload's bucket, in nanoseconds and in order.
pub fn buckets_of(uploads: [Recorded]) -> List<(Int, Int)> {
  uploads
    .map(it => (it.low * 1_000_000, it.high.map(high => high * 1_000_000) else forever))
    .sorted()
}

pub fn accepted(intake: Intake, window: TimeWindow) -> List<(Int, Int)> {
  pool(intake.series(), window)
    .flat_map(it => List.filled(it.count, (Int(it.span.low), Int(it.span.high))))
    .sorted()
}

// A histogram of something else, in each scrape from `since` on. It may be on one of the fleet's
// servers, or on one that has no uploads and is scraped at other times.
pub data Other { server: Minute, is_on_fleet: Bool, since: Minute, counts: List<(Millis, Millis)> }

pub type Others = List<Other> where it.size <= 3

pub fn other_histogram(
  heading: Str,
  labels: Str,
  at: Int,
  metric: Str,
  counts: (Millis, Millis),
) -> Scraped {
  totals: List<Int> = [counts.0, counts.0 + counts.1]
  Scraped { server: heading, heading, at, metric, labels, edges: ["7"], counts: totals }
}

pub fn other_on(
  fleet: [Server],
  id: Int,
  at: Int,
  metric: Str,
  counts: (Millis, Millis),
) -> Scraped {
  scraped = other_histogram(fleet[id].heading(id), fleet[id].labels(id), at, metric, counts)
  Scraped { ..scraped, server: "{id}" }
}

// Each scrape of the first server has a second histogram, so that the page has to ask.
pub fn with_others(fleet: [Server], others: [Other]) -> List<Scraped> {
  var all = scrapes_of(fleet)
  for id, server in fleet {
    for interval in 0..server.intervals.size {
      at = server.scraped_at(interval)
      if id == 0 {
        all.push(other_on(fleet, id, at, "queries_seconds", (at / 60 + 1, 1)))
      }

      for i, other in others {
        if not other.is_on_fleet or other.server != id { continue }
        counts = other.counts.get(at / 60 - other.since) else continue
        all.push(other_on(fleet, id, at, "other{i}_bytes", counts))
      }
    }
  }

  for i, other in others {
    if other.is_on_fleet { continue }
    for minute, counts in other.counts.first_items(3) {
      at = (other.since + minute) * 60 + 30
      all.push(other_histogram("server database", "", at, "other{i}_bytes", counts))
    }
  }

  all.sorted_by(it => it.at / 60)
}
