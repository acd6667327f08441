// Simulates scraped servers whose uploads' real times are known, and checks the pipeline against
// the truth from the pasted text on.
import ../caveats { caveats }
import ../reading/paste { read_paste }
import ../rules/bucket { forever, surely_within }
import ../rules/counters { Step }
import ../rules/grid { every_edge }
import ../rules/helpers { ms }
import ../rules/merge { combine }
import ../rules/window { TimeWindow, pool, tally }
import ./sources { Intake, take_in }
import ./stops { usual_stretch }

type Millis = Int where 1 <= it <= 30
type Minute = Int where 0 <= it <= 2
type Status = ok | timeout

// How a server is told from the others, and how its next release's histograms differ.
type Naming = instance | server_line | job | instance_under_a_line
type Upgrade = renames_metric | changes_version | renames_label

data Upload { time: Millis, status: Status }

// What happens in the minute before a scrape.
data Interval { upgrade: Upgrade?, may_restart: Bool, uploads: List<Upload> }

type Intervals = List<Interval> where 1 <= it.size <= 4
data Server { naming: Naming, joins: Minute, intervals: Intervals }
type Fleet = List<Server> where it.size <= 4

const last_minute = 5

// As a real client does, it has no histogram for timeouts until there has been one.
fn Server.histograms(self, id: Int, minute: Int) -> List<List<Text>> {
  if not (0 <= minute - @joins < @intervals.size) { return [] }
  var metric = "upload_ms", label = "status", version = "", held = List<Upload>()
  for i, interval in @intervals[..minute - @joins + 1] {
    if interval.upgrade is some(upgrade) {
      held.clear()
      match upgrade {
        :renames_metric => metric = "upload{i}_ms"
        :changes_version => version = "version=\"{i}\","
        :renames_label => label = "status{i}"
      }
    }

    if interval.may_restart and would_show_restart(held, interval.uploads) { held.clear() }
    held.extend(interval.uploads)
  }

  Status.all.filter(status => status == :ok or held.any(it => it.status == status)).map(status => {
    [("10", 10), ("20", 20), ("+Inf", 30)]
      .map(((edge, limit)) => {
        count = held.count(it => it.status == status and it.time <= limit)
        "{metric}_bucket\{{@labels(id)}{version}{label}=\"{status.name}\",le=\"{edge}\"} {count}"
      })
      .list()
  })
}

// A server only restarts where that shows: it has served fewer since, of the kind that it had most
// of. If nothing has timed out since, only its successes can show it.
fn would_show_restart(held: [Upload], since: [Upload]) -> Bool {
  (ok, ok_since) = (held.count(it => it.status == :ok), since.count(it => it.status == :ok))
  (timeouts, timeouts_since) = (held.size - ok, since.size - ok_since)
  if timeouts_since == 0 { return ok_since < ok }
  (ok >= timeouts and ok_since < ok) or (timeouts >= ok and timeouts_since < timeouts)
}

fn Server.labels(self, id: Int) -> Text {
  match @naming {
    :instance | :instance_under_a_line => "instance=\"web-{id}\","
    :server_line => ""
    :job => "instance=\"shared\",job=\"{id}\","
  }
}

fn Server.heading(self, id: Int) -> Text {
  match @naming {
    :server_line => "server web-{id}"
    :instance_under_a_line => "server eu"
    :instance | :job => "server"
  }
}

// `lines_of` is given each histogram's server, minute and lines, and says what to paste for it.
fn paste_of(fleet: [Server], lines_of: fn(Int, Int, [Text]) -> List<Text>) -> Text {
  var lines = List<Text>()
  for minute in 0..=last_minute {
    lines.push("@ 0:0{minute}")
    for id, server in fleet {
      for histogram in server.histograms(id, minute) {
        lines.push(server.heading(id))
        lines.append(lines_of(id, minute, histogram))
      }
    }
  }

  lines.join("\n")
}

fn intake_of(text: Str) -> Intake { take_in(read_paste(text), Map(), Map()) }

// How many uploads took up to 10 ms, up to 20 ms and any time, of those that came between two
// scrapes of one server, both inside the window.
fn placed_inside(fleet: [Server], from: Int, to: Int) -> List<Int> {
  var uploads = List<Upload>()
  for server in fleet {
    for i, interval in server.intervals {
      if i > 0 and from < server.joins + i <= to { uploads.extend(interval.uploads) }
    }
  }

  [10, 20, 30].map(limit => uploads.count(it => it.time <= limit)).list()
}

fn accepted(intake: Intake, from: Int, to: Int) -> List<Int> {
  buckets = pool(intake.series(), TimeWindow { from: from * 60, to: to * 60 })
  [ms(10), ms(20), forever].map(limit => Int(surely_within(buckets, limit))).list()
}

test "uploads that a server's scrapes place inside the window are accepted once" (fleet: Fleet) {
  intake = intake_of(paste_of(fleet, (_, _, lines) => lines.list()))
  expect intake.problems == []
  for to in 0..=last_minute {
    for from in 0..=to {
      expect accepted(intake, from, to) == placed_inside(fleet, from, to)
    }
  }

  expect intake.servers.size == fleet.size
}

// It restarts before each scrape where that would show. It has timeouts all along, so that their
// histogram never goes missing.
fn crash_loop(naming: Naming, minutes: [List<Upload>]) -> Server {
  intervals = minutes.map(uploads => Interval {
    upgrade: none,
    may_restart: true,
    uploads: uploads + [Upload { time: 30, status: :timeout }],
  })

  Server { naming, joins: 0, intervals }
}

type Minutes = List<List<Upload>> where 2 <= it.size <= 4

test "a crash loop loses no uploads, and isn't taken for a slip" (
  naming: Naming,
  minutes: Minutes,
  rest: Fleet,
) {
  fleet = [crash_loop(naming, minutes)] + rest
  intake = intake_of(paste_of(fleet, (_, _, lines) => lines.list()))
  for from in 0..last_minute {
    expect accepted(intake, from, from + 1) == placed_inside(fleet, from, from + 1)
  }

  expect intake.sources.all(source => source.odd_restarts.is_empty())
}

type Damage = cut_off | lost_line | falling | bad_counts | bad_edges | bad_labels | junk | bad_time

fn damaged(lines: [Text], damage: Damage, minute: Int) -> List<Text> {
  match damage {
    :cut_off => lines[..2].list()
    :lost_line => lines[1..].list()
    :falling => ["{lines[0].cut(' ').0} 999", lines[1], lines[2]]
    :bad_counts => lines.map(line => "{line}x")
    :bad_edges => lines.map(line => line.replace("le=", "el="))
    :bad_labels => lines.map(line => line.replace("\",", ","))
    :junk => lines.map(line => "> {line}")
    :bad_time => ["@ noon"] + lines.list() + ["@ 0:0{minute}"]
  }
}

test "damaged lines never bring in uploads from outside the window" (
  fleet: Fleet,
  victim: Status,
  when: Minute,
) {
  for damage in Damage.all {
    intake = intake_of(paste_of(fleet, (_, minute, lines) => {
      is_hit = minute == when and lines[0].contains("\"{victim.name}\"")
      if is_hit { damaged(lines, damage, minute) } else { lines.list() }
    }))

    for from in 0..=last_minute {
      expect accepted(intake, from, last_minute)[2] <= placed_inside(fleet, from, last_minute)[2]
    }
  }
}

// A histogram of something else, in each scrape from `since` on. It may be on one of the fleet's
// servers, or on one that has no uploads and is scraped at other times.
data Other { server: Minute, is_on_fleet: Bool, since: Minute, counts: List<(Millis, Millis)> }
type Others = List<Other> where it.size <= 3

fn other_lines(metric: Str, labels: Str, counts: (Millis, Millis)) -> List<Text> {
  [
    "{metric}_bucket\{{labels}le=\"7\"} {counts.0}",
    "{metric}_bucket\{{labels}le=\"+Inf\"} {counts.0 + counts.1}",
  ]
}

// Each scrape of the first server has a second histogram, so that the page has to ask.
fn paste_with_others(fleet: [Server], others: [Other]) -> Text {
  var text = paste_of(fleet, (id, minute, lines) => {
    if not lines[0].contains("\"ok\"") { return lines.list() }
    var all = lines.list(), labels = fleet[id].labels(id)
    if id == 0 {
      all.append(other_lines("queries_seconds", labels, (minute + 1, 1)))
    }

    for i, other in others {
      if other.is_on_fleet
          and other.server == id
          and other.counts.get(minute - other.since) is some(counts) {
        all.append(other_lines("other{i}_bytes", labels, counts))
      }
    }

    all
  })

  for i, other in others {
    if other.is_on_fleet { continue }
    for at, counts in other.counts.first_items(3) {
      text.add("\nserver database\n@ 0:0{other.since + at}:30\n")
      text.add(other_lines("other{i}_bytes", "", counts).join("\n"))
    }
  }

  text
}

test "nothing but uploads is ever accepted" (first: Server, rest: Fleet, others: Others) {
  fleet = [first] + rest
  intake = intake_of(paste_with_others(fleet, others))
  expect accepted(intake, 0, last_minute)[2] <= placed_inside(fleet, 0, last_minute)[2]
}

test "with the uploads' names ticked, the others change nothing but the ledger" (
  first: Server,
  rest: Fleet,
  others: Others,
) {
  fleet = [first] + rest
  plain = intake_of(paste_of(fleet, (_, _, lines) => lines.list()))
  paste = read_paste(paste_with_others(fleet, others))
  mixed = take_in(paste, Map(), Map.of(paste.metrics, name => (name, name.starts_with("upload"))))

  stretch = usual_stretch(plain.sources)
  expect usual_stretch(mixed.sources) == stretch
  expect combine(mixed.series(), stretch.window(), buckets => every_edge(buckets))
    == combine(plain.series(), stretch.window(), buckets => every_edge(buckets))
  expect caveats(mixed, stretch) == caveats(plain, stretch)

  // Ticking the others too moves their counts out of that heading, and loses none.
  all = take_in(paste, Map(), Map.of(paste.metrics, name => (name, true)))
  (before, after) = (steps_in(mixed) + mixed.unticked, steps_in(all))
  expect after.map(step => step.to).sorted() == before.map(step => step.to).sorted()

  // But once it's ticked, a histogram can show a restart, or be too busy for the uploads to.
  if others.any(other => not other.counts.map(it => it.0 + it.1).is_sorted())
      or steps_in(plain).any(step => step.kind == :restart) {
    return
  }

  expect after.sum(step => step.total()) == before.sum(step => step.total())
}

fn steps_in(intake: Intake) -> List<Step> { intake.series().flat_map(series => series.steps) }

// The first server's pages are as it serves them, with nothing to say whose they are.
fn paste_with_raw_pages(intervals: Intervals, rest: [Server]) -> (List<Server>, Text) {
  fleet = [Server { naming: :server_line, joins: 0, intervals }] + rest.list()
  (fleet, paste_of(fleet, (_, _, lines) => lines.list()).replace("server web-0", "server"))
}

test "nothing but uploads is accepted from a raw page" (
  intervals: Intervals,
  rest: Fleet,
  others: Others,
) {
  (fleet, uploads) = paste_with_raw_pages(intervals, rest)
  var text = uploads
  for i, other in others {
    for at, counts in other.counts.first_items(3) {
      text.add("\nserver\n@ 0:0{other.since + at}\n")
      text.add(other_lines("other{i}_bytes", "kind=\"{other.server}\",", counts).join("\n"))
    }
  }

  expect accepted(intake_of(text), 0, last_minute)[2] <= placed_inside(fleet, 0, last_minute)[2]
}

test "a raw page's uploads are all accepted, or else there's a warning" (
  intervals: Intervals,
  rest: Fleet,
) {
  (fleet, text) = paste_with_raw_pages(intervals, rest)
  paste = read_paste(text)
  intake = take_in(paste, Map(), Map.of(paste.metrics, name => (name, true)))
  is_warned =
    caveats(intake, usual_stretch(intake.sources)).any(it => it.text.contains("taken for a server"))

  expect is_warned or accepted(intake, 0, last_minute) == placed_inside(fleet, 0, last_minute)
  expect is_warned == (intake.servers.size > fleet.size)
}

test "the usual window has no old uploads, and leaves out no others without a word" (fleet: Fleet) {
  intake = intake_of(paste_of(fleet, (_, _, lines) => lines.list()))
  stretch = usual_stretch(intake.sources)
  taken = tally(intake.series(), stretch.window(), :accepted)
  said = caveats(intake, stretch).map(caveat => caveat.text).join(" ")

  // With nothing to take a difference from, the totals are all that there is.
  if fleet.all(server => server.intervals.size == 1) {
    expect taken == fleet.sum(server => server.intervals[0].uploads.size) and said == ""
    return
  }

  expect taken == placed_inside(fleet, 0, last_minute)[2]
  opens = fleet.map(server => server.joins).min() else panic("one has two scrapes")
  for id, server in fleet {
    unplaced = server.intervals[0].uploads.size
    if server.joins > opens and unplaced > 0 {
      expect said.contains(
        "{intake.servers[position_of(fleet, id)]} at 00:0{server.joins} ({unplaced.with_commas()} upload"
      )
    }
  }

  expect said.is_empty() == fleet.all(it => it.joins == opens or it.intervals[0].uploads.is_empty())
}

// Servers are listed as they first appear in the paste.
fn position_of(fleet: [Server], id: Int) -> Int {
  fleet[..id].count(it => it.joins <= fleet[id].joins)
    + fleet[id..].count(it => it.joins < fleet[id].joins)
}
