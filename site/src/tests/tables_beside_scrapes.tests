// One server has both a table and scrapes, which may be one history, be set apart or overlap.
import test_tabs

import ../caveats { caveats }
import ../rules/counters { Seconds }
import ../rules/selection { Ticks }
import ../rules/window { pool }
import ../stages/cards { Choices }
import ../stages/intake { Intake }
import ../stages/recognize { Counting }
import ../stages/stops { Stretch, latecomers, usual_stretch }
import ../work { Work }
import ./helpers/answer_helpers {
  intake_of, late_warning, outcome_of, servers_warned_of, uploads_ticked, warnings_of,
}
import ./helpers/group_helpers { open_grouped }
import ./helpers/page_helpers {
  ledger, open_with, open_with_one_target, outcome, paste_over, shown, warns_of,
}
import ./helpers/scrape_helpers { histogram, ok, queries, scrape_at, web_1 }

test "a table leads on to its server's scrapes, unless those have several names" {
  (others, from, late) = each<(Text, Seconds?, Int)>(("", 300, 0), (queries("1 2 3"), none, 1))
  text = "server web-1\nle 1s\n0:00 1 1\n0:05 3 3\n"
    + scrape_at("0:10", [histogram(web_1, "4 5 6"), others])
  intake = intake_of(text, ticks: uploads_ticked)
  expect intake.sources[1].series.steps.map(step => step.from) == [from]
  expect latecomers(intake.sources, usual_stretch(intake.sources).window()).size == late
}

test "an unticked histogram isn't part of the history of a table with its server's name" {
  text = scrape_at("0:05", [queries("1 2 3")]) + "server web-1\nle 1s\n0:00 1 1\n0:05 3 3"
  ticks: Ticks = Map.of_pairs([("upload_seconds", true), ("db_query_seconds", false)])
  intake = intake_of(text, ticks: ticks)
  expect intake.problems == [] and intake.sources.map(it => Text(it.name)) == ["web-1"]
}

const first_scrape = scrape_at("13:55", [histogram(web_1, "20000 20000 20000")])
const last_scrape = scrape_at("14:20", [histogram(web_1, "20180 20192 20200")])
const two_scrapes = first_scrape + last_scrape

const intervals = "14:00 40 9 1\n14:05 38 10 2\n14:10 41 6 3\n14:15 39 9 2\n"

fn table_of(first_edge: Int, rows: Str) -> Text {
  "server web-1\nedges ms {first_edge} 3000 inf\n{rows}"
}

fn restarts_in(intake: Intake) -> Int {
  intake.series().sum(series => series.steps.count(step => step.follows_restart()))
}

test "a table of counts per interval is a histogram of its own, whatever its edges" {
  intake = intake_of(two_scrapes + table_of(each(500, 1000), intervals))
  expect outcome_of(intake) == "350 | Missed"
  expect intake.sources.size == 2 and restarts_in(intake) == 0
  expect warnings_of(intake) == [
    "Uploads may be counted twice, since a table overlaps its server's scrapes: web-1.",
    late_warning("web-1 at 14:00 (50 uploads)"),
  ]
}

test "with the table switched off, the scrapes answer by themselves" with test_tabs {
  set_time_limit(120s)
  tab = open_with_one_target(two_scrapes + table_of(500, intervals))
  expect outcome(tab) == "350 | Missed" and tab.is_visible("0 restarts")
  expect shown(tab, ".sources .title b") == ["web-1", "web-1 (table)"]
  tab.click("Include web-1 (table)")
  expect outcome(tab) == "200 | Missed" and shown(tab, ".caveat") == []
}

test "a table that's set apart is in its server's group, and in that of its own edges"
    with test_tabs {
  set_time_limit(120s)
  tab = open_grouped(two_scrapes + table_of(500, intervals), "Server")
  expect shown(tab, ".breakdown :is(.name, .uploads)") == ["web-1", "350 from 1 server"]
  tab.type("Group by", "Edges")
  expect shown(tab, ".breakdown :is(.name, .uploads)")
    == ["1 s, 3 s", "200 from 1 server", "500 ms, 3 s", "150 from 1 server"]
}

test "a table stays switched off as an edit moves it among the scrapes and out again"
    with test_tabs {
  set_time_limit(120s)
  table = table_of(500, intervals)
  tab = open_with_one_target(two_scrapes + table)
  tab.click("Include web-1 (table)")
  paste_over(tab, first_scrape + table)
  expect shown(tab, ".sources .title b") == ["web-1 (old)", "web-1 (new)"]
  expect shown(tab, ".sources .off .title b") == ["web-1 (new)"]
  expect ledger(tab)[..2] == ["Accepted", "0"]
  paste_over(tab, two_scrapes + table)
  expect shown(tab, ".sources .off .title b") == ["web-1 (table)"]
  expect outcome(tab) == "200 | Missed" and shown(tab, ".caveat") == []
}

test "a table that's taken for running totals brings in old uploads, with or without a warning" {
  (first_edge, rows, accepted, warnings) = each<(Int, Text, Text, List<Text>)>(
    (500, "14:00 40 9 1\n", "20,250", ["1 restart might be a slip in the counts."]),
    (500, "14:00 0 0 0\n", "20,200", []),
    (1000, "14:00 40 9 1\n14:05 48 10 2\n14:10 51 11 3\n14:15 59 12 4\n", "20,200", []),
  )

  intake = intake_of(first_scrape + table_of(first_edge, rows) + last_scrape)
  expect outcome_of(intake) == "{accepted} | Met" and warnings_of(intake) == warnings
}

// Where each card's steps begin, in minutes past 13:00, and what they hold.
fn outline(intake: Intake) -> List<Text> {
  intake.sources.map(source => {
    steps = source.series.steps.map(step => {
      "{step.from.map(at => "{at / 60 - 780}") else "?"}: {step.total()}"
    })

    "{source.name} = {steps.join(", ")}"
  })
}

const running = "14:00 20040 9 1\n14:05 20078 10 2\n14:10 20119 11 3\n"

test "a table of running totals still carries on from one scrape to the next" {
  expect outline(intake_of(two_scrapes + table_of(1000, running))) == [
    "web-1 (edges 1) = ?: 20000",
    "web-1 (edges 2) = 55: 50, 60: 40, 65: 43",
    "web-1 (edges 3) = 70: 67",
  ]
}

test "a lone row is set apart if it's less than the scrape before it, with the same edges" {
  expect outline(intake_of(two_scrapes + table_of(1000, "14:00 40 9 1\n")))
    == ["web-1 = ?: 20000, 55: 200", "web-1 (table) = ?: 50"]
}

test "clear running totals aren't set apart for one row that follows a restart" {
  text = first_scrape
    + table_of(1000, running + "14:12 20150 11 3\n14:14 5 1 0\n")
    + scrape_at("14:13", [histogram(web_1, "20160 20171 20174")])
    + scrape_at("14:20", [histogram(web_1, "9 10 10")])
  expect intake_of(text).sources.all(it => it.name.starts_with("web-1 (edges"))
}

test "a table of counts per interval that's before or after all the scrapes stays with them" {
  before = table_of(500, "13:00 40 9 1\n13:05 38 10 2\n")
  after = table_of(500, "14:25 40 9 1\n14:30 38 10 2\n")
  expect outline(intake_of(before + two_scrapes + after)) == [
    "web-1 (edges 1) = ?: 50, 0: 50",
    "web-1 (edges 2) = 5: 20000, 55: 200",
    "web-1 (edges 3) = 80: 50, 85: 50",
  ]
}

test "running totals still lead on to the scrapes, beside a table that's set apart" {
  first_edge = each(500, 1000)
  text = table_of(1000, "13:00 19000 0 0\n13:05 19500 0 0\n")
    + two_scrapes
    + table_of(first_edge, intervals)
  expect outline(intake_of(text)) == [
    "web-1 (old) = ?: 19000, 0: 500",
    "web-1 (new) = 5: 500, 55: 200",
    "web-1 (table) = ?: 50, 60: 50, 65: 50, 70: 50",
  ]
}

test "a table is set apart whole, however its rows are spread over headings and among scrapes" {
  rows = intervals.lines().map(row => "{row}\n")
  tables = each(
    table_of(500, intervals),
    rows.map(row => table_of(500, row)).join(""),
    table_of(500, rows[0] + rows[1]) + table_of(500, rows[2] + rows[3]),
  )

  middle =
    ["14:02", "14:10", "14:12"].map(at => scrape_at(at, [histogram(web_1, "20100 20100 20100")]))
  intake = intake_of(two_scrapes + middle.join("") + tables)
  expect intake.problems == []
    and outline(intake) == [
      "web-1 = ?: 20000, 55: 100, 62: 0, 70: 0, 72: 100",
      "web-1 (table) = ?: 50, 60: 50, 65: 50, 70: 50",
    ]
}

fn choose(edit work: Work, name: Str, chosen: Choices) {
  card = work.intake().sources.first_where(it => it.name == name) else panic("it has a card")
  work.choices.by_card[card.id] = chosen
}

test "saying how a table counts moves it in or out, and each card keeps its own choices" {
  var work = Work {
    text: two_scrapes + table_of(500, "14:00 40 9 1\n") + table_of(1000, "14:25 1 1 1\n"),
  }

  before = outline(work.intake())
  choose(edit work, "web-1 (edges 4)", Choices { is_included: false })
  choose(edit work, "web-1 (edges 2)", Choices { counting: :per_interval })
  expect work.intake().sources.map(it => (Text(it.name), it.series.is_included))
    == [("web-1 (old)", true), ("web-1 (new)", false), ("web-1 (table)", true)]

  choose(edit work, "web-1 (table)", Choices { counting: each<Counting?>(:running, none) })
  expect outline(work.intake()) == before
  expect work.intake().series().map(it => it.is_included) == [true, true, true, false]
}

fn table_and_scrapes(first: Str, second: Str) -> Text {
  "server web-1\nle s 1 3 inf\n14:00 9000 10000 10000\n14:05 9090 10100 10100\n"
    + scrape_at(first, [histogram(ok, "9000 10000 10000")])
    + scrape_at(second, [histogram(ok, "9090 10100 10100")])
}

const twice_warning =
  "Uploads may be counted twice, since a table overlaps its server's scrapes: web-1."

test "a table that overlaps its server's scrapes is warned of, until it's switched off"
    with test_tabs {
  set_time_limit(120s)
  tab = open_with(table_and_scrapes("14:00", "14:05"))
  expect ledger(tab)[..2] == ["Accepted", "200"] and warns_of(tab, twice_warning)
  tab.click("Include web-1")
  expect ledger(tab)[..2] == ["Accepted", "100"] and shown(tab, ".caveat") == []
}

test "steps that only touch don't overlap, but totals from the start do" with test_tabs {
  set_time_limit(120s)
  tab = open_with(table_and_scrapes("14:05", "14:10"))
  expect ledger(tab)[..2] == ["Accepted", "200"]
  expect shown(tab, ".caveat").all(it => not it.contains("twice"))
  tab.type("Start of the window", "0")
  expect warns_of(tab, twice_warning)
}

fn counted_twice_in(text: Str) -> Text? { servers_warned_of(:counted_twice, intake_of(text)) }

// Its table runs from 0:00 to 0:10, and its scrapes from 0:05 to 0:15.
fn overlapping(name: Str, labels: Str = `,status="200"`) -> Text {
  own = "instance=\"{name}\"{labels}"
  "server {name}\nle 1s 3s\n0:00 1 1 1\n0:10 3 3 3\n"
    + scrape_at("0:05", [histogram(own, "2 2 2")])
    + scrape_at("0:15", [histogram(own, "4 4 4")])
}

test "three servers whose tables overlap their scrapes are named, and the others are counted" {
  servers = ["e", "d", "c", "b", "a"].map(name => overlapping(name))
  expect counted_twice_in(servers[..3].join("")) == "e, d, c."
  expect counted_twice_in(servers[..4].join("")) == "e, d, c, and 1 more server."
  expect counted_twice_in(servers.join("")) == "e, d, c, and 2 more servers."
}

test "a table that's one history with its server's scrapes doesn't overlap them" {
  expect counted_twice_in(overlapping("a", labels: "")) is none
}

// A server with 10,000 old uploads is scraped, and has a table of counts per interval, at any
// times.
type Minute = Int where 0 <= it <= 8
type Few = Int where 0 <= it <= 3
type Edges = same | other | cumulative

data Server { scrapes: List<Minute>, rows: List<(Minute, Few)>, edges: Edges, is_table_first: Bool }

fn Server.write(self, labels: Str) -> Text {
  scrapes = Set.of(@scrapes).keys().sorted().map(minute => {
    scrape_at("0:0{minute}", [histogram(labels, "{10_000 + minute * 9} ".repeat(3))])
  })

  heading = match @edges {
    :other => "edges ms 500 3000"
    :cumulative => "le s 1 3"
    else => "edges ms 1000 3000"
  }

  var table = "server web-1\n{heading}\n"
  for (minute, fast) in Map.of_pairs(copy @rows).into_list().sorted() {
    counts: Text = if @edges == :cumulative { "{fast} 4 5" } else { "{fast + 2} 1 0" }
    table.add("0:0{minute} {counts}\n")
  }

  if @is_table_first { table + scrapes.join("") } else { scrapes.join("") + table }
}

fn Server.has_row_between_scrapes(self) -> Bool {
  @rows.any(((row, _)) => @scrapes.any(at => at < row) and @scrapes.any(at => row < at))
}

// If the table has a card, the engineer says on one of them that it's per interval.
fn told(text: Str, pick: u8) -> Intake? {
  var work = Work { text }
  cards = work.intake().sources.filter(source => not source.is_scraped())
  if cards.is_empty() { return none }
  work.choices.by_card[cards[Int(pick) % cards.size].id] = Choices { counting: :per_interval }
  work.intake()
}

fn is_alike(intake: Intake, labeled: Intake) -> Bool {
  intake.series() == labeled.series() and warnings_of(intake) == warnings_of(labeled)
}

test "a table that's per interval counts just as it does beside scrapes with a status label" (
  server: Server,
  pick: u8,
) {
  if not server.has_row_between_scrapes() { return }
  (plain, labeled) = (server.write(web_1), server.write(web_1 + `,status="200"`))
  (recognized, wanted) = (intake_of(plain), intake_of(labeled))
  if wanted.sources.any(it => it.counting.value == :per_interval)
      or (wanted.sources.any(it => it.counting.basis == :guess)
        and recognized.sources.any(it => it.counting.value == :per_interval)) {
    expect is_alike(recognized, wanted)
  }

  if told(plain, pick) is some(chosen) {
    expect told(labeled, pick) is some(other) and is_alike(chosen, other)
  }
}

// Servers have their uploads written both in a table and in labeled scrapes, at any times.
type SharedMinute = Int where 0 <= it <= 6

// The minutes at which each of its histograms has a snapshot.
data DoubledServer {
  table: List<SharedMinute>,
  scrapes: List<SharedMinute>,
  is_table_on: Bool,
  is_scrape_on: Bool,
}

type DoubledServers = List<DoubledServer> where it.size <= 3

// It serves 2^n uploads in minute n, so a count's bits say which minutes are in it.
fn counts_at(minute: SharedMinute) -> Text { "0 0 {(2 << minute) - 1}" }

fn DoubledServer.write(self, id: Int) -> Text {
  labels = "instance=\"web-{id}\",status=\"200\""
  rows = Set.of(@table).keys().map(minute => "0:0{minute} {counts_at(minute)}\n")
  scrapes = Set.of(@scrapes)
    .keys()
    .map(minute => scrape_at("0:0{minute}", [histogram(labels, counts_at(minute))]))

  "server web-{id}\nle 1s 3s\n{rows.join("")}{scrapes.join("")}"
}

test "a server is warned of exactly when some of its uploads are accepted twice" (
  servers: DoubledServers,
  ends: (u8, u8),
) {
  text = List.filled_by(servers.size, id => servers[id].write(id)).join("")
  choices = Map.of(intake_of(text).sources, source => {
    server = servers[source.name[4..5].to_int() else panic("each is named by its position")]
    is_included = if source.is_scraped() { server.is_scrape_on } else { server.is_table_on }
    (source.id, Choices { is_included })
  })

  intake = intake_of(text, choices: choices)
  times = usual_stretch(intake.sources).times
  (one, other) = (Int(ends.0) % (times.size + 1), Int(ends.1) % (times.size + 1))
  for stretch in [
    usual_stretch(intake.sources),
    Stretch { times, first: min(one, other), last: max(one, other) },
  ] {
    accepted = pool(intake.series(), stretch.window()).filter(it => it.count > 0)
    said = caveats(intake, stretch).first_where(it => it.text.contains("twice"))?.text else ""
    for server, name in intake.servers {
      own = accepted.filter(it => intake.sources[it.series].server == server)
      expect said.contains(name) == (own is [a, b] and (Int(a.count) & b.count) != 0)
    }
  }
}
