// The paste can't settle whether old uploads have been counted, so a restart is questioned.
import test_tabs { css }

import ../caveats { caveats }
import ../reading/paste { read_paste }
import ../rules/counters { Seconds }
import ../rules/window { tally }
import ../stages/cards { AllChoices, Choices }
import ../stages/intake { Intake, take_in }
import ../stages/slips { Slip }
import ../stages/stops { usual_stretch }
import ./helpers/answer_helpers { intake_of }
import ./helpers/page_helpers {
  ledger, open_with, open_with_one_target, outcome, shown, verdict, warns_of,
}
import ./helpers/scrape_helpers { histogram, ok, queries, scrape_at, statuses, timed_out, web_1 }

test "a restart in which the total rose is questioned, until its row is marked" with test_tabs {
  rows = "le 1s\n0:00 1 2\n0:01 2 4\n0:02 3 6\n0:03 4 8\n0:04 90 91"
  tab = open_with(rows)
  expect shown(tab, ".caveat") == ["1 restart might be a slip in the counts. See which"]
  expect tab.has_text(css(".restarts"), "A bucket fell but the total didn't")
  tab.type("Snapshots", "{rows} restart")
  expect shown(tab, ".caveat") == [] and tab.is_visible("1 restart")
}

test "new edges with which no total fell are questioned" with test_tabs {
  tab = open_with("server a\nle 1s\n0:00 1 2\nle 2s\n0:01 2 4")
  expect shown(tab, ".caveat") == ["1 restart might be a slip in the counts. See which"]
  expect tab.has_text(css(".restarts"), "No total fell, so check that it really did.")
}

const one_slip = "1 restart might be a slip in the counts."

const older =
  "This step may hold older uploads, since it has more than all of its server's last scrape."

test "a busy histogram that comes back after a small one's reset is questioned" with test_tabs {
  set_time_limit(120s)
  tab = open_with(
    scrape_at("14:00", statuses(web_1, "9000 10000 10000", "0 0 20"))
      + scrape_at("14:05", [histogram(timed_out, "0 0 3")])
      + scrape_at("14:10", statuses(web_1, "9180 10200 10200", "0 0 3"))
  )

  expect ledger(tab)[..2] == ["Accepted", "10,203"] and warns_of(tab, one_slip)
  expect shown(tab, ".restarts li") == [
    "web-1 200 appeared between 14:05 and 14:10, and had counted 10,200 uploads. {older}",
    "web-1 504 restarted between 14:00 and 14:05, then counted 3 uploads.",
  ]
  tab.click("Include web-1 200")
  expect shown(tab, ".caveat") == []
}

test "uploads whose page was fetched a second after another are questioned" with test_tabs {
  set_time_limit(120s)
  tab = open_with(
    scrape_at("14:00:00", [queries("4 5 5")])
      + scrape_at("14:00:01", [histogram(web_1, "9000 10000 10000")])
      + scrape_at("14:05:00", [queries("4 5 5")])
      + scrape_at("14:05:01", [histogram(web_1, "9060 10080 10100")])
  )

  expect ledger(tab)[..2] == ["Accepted", "10,100"] and warns_of(tab, one_slip)
  expect shown(tab, ".restarts li") == [
    "web-1 upload_seconds appeared between 14:00:00 and 14:00:01, and had counted 10,000 uploads. {older}",
  ]
}

test "a small histogram that appears, and outlasts a restart, isn't questioned" with test_tabs {
  set_time_limit(120s)
  tab = open_with(
    scrape_at("14:00", [histogram(ok, "9000 10000 10000")])
      + scrape_at("14:05", statuses(web_1, "9090 10100 10100", "0 0 20"))
      + scrape_at("14:10", statuses(web_1, "90 100 100", "0 0 20"))
  )

  expect ledger(tab)[..2] == ["Accepted", "240"] and verdict(tab).starts_with("Missed:")
  expect shown(tab, ".caveat, .restarts .warning") == []
  tab.click("Include web-1 200")
  expect ledger(tab)[..2] == ["Accepted", "40"] and shown(tab, ".caveat") == []
}

test "a possible slip is listed first, so that a long list doesn't hide it" with test_tabs {
  set_time_limit(120s)
  servers: List<Text> = List.filled_by(9, i => "instance=\"s{i + 1}\"")
  tab = open_with_one_target(
    scrape_at("14:00", servers.map(it => histogram(it, "100 100 100")))
      + scrape_at("14:05", servers[..8].map(it => histogram(it, "10 10 10")))
      + histogram(servers[8], "10 10 110")
  )

  expect outcome(tab) == "190 | Missed" and tab.is_visible("9 restarts")
  expect shown(tab, ".restarts b") == ["s9", "s1", "s2", "s3", "s4", "s5", "s6", "s7"]
  expect shown(tab, ".restarts li:first-child .warning") == shown(tab, ".restarts .warning")
    and tab.count(css(".restarts .warning")) == 1
  expect shown(tab, ".restarts li").last() == "And 1 more, marked below."
}

// Three rows, of which the last was taken at one in the afternoon.
fn afternoon(one: Str) -> List<Text> {
  ["12:50 9000 10000 10000\n", "12:55 9090 10100 10100\n", "{one} 9150 10180 10200\n"]
}

const table_top = "server a\nle s 1 3 inf\n"

test "a fall that sorting clock times made is questioned" with test_tabs {
  set_time_limit(120s)
  tab = open_with(table_top + afternoon("1:00").join(""))
  expect ledger(tab)[..2] == ["Accepted", "10,100"] and warns_of(tab, one_slip)
  expect shown(tab, ".restarts li") == [
    "a restarted between 01:00 and 12:50, then counted 10,000 uploads. Its snapshots were sorted by their clock times, so check the order of the times.",
  ]
}

test "sorting that makes no fall isn't questioned" with test_tabs {
  set_time_limit(120s)
  rows = afternoon("13:00")
  tab = open_with(table_top + each(rows, rows.reversed()).join(""))
  expect ledger(tab)[..2] == ["Accepted", "200"] and verdict(tab).starts_with("Missed:")
  expect shown(tab, ".caveat").all(it => not it.contains("slip")) and tab.is_visible("0 restarts")
}

test "two scrapes in a row that lost the same line are questioned" {
  text = scrape_at("0:00", [histogram(web_1, "900 1000 1000")])
    + scrape_at("0:05", [histogram(web_1, "960 1080 1100").cut('\n').1 else ""])
    + scrape_at("0:10", [histogram(web_1, "970 1090 1110").cut('\n').1 else ""])
  expect intake_of(text).sources.map(it => it.slips.keys()) == [[], [300]]
}

test "each fall in rows that were sorted is questioned, unless it's marked or they all have dates" {
  (date, other_date, mark, count) = each(
    ("", "", "", 2),
    ("", "", "restart", 1),
    ("2027-01-09T", "", "", 2),
    ("2027-01-09T", "2027-01-09T", "", 0),
  )

  text = "server a\nle 1s\n{date}02:00 5 5 {mark}\n{date}01:00 9 9\n{date}03:00 6 6\n"
    + "{date}04:00 7 7\nle 2s\n{other_date}05:00 1 1"
  expect intake_of(text).sources.flat_map(it => it.slips.values())
    == List.filled(count, Slip.fell_once_sorted)
}

test "running totals after counts per interval are questioned if the edges are the same" {
  (edges, mark, slips) =
    each<(Text, Text, List<Seconds>)>(("1s", "", [240]), ("1s", "restart", []), ("2s", "", []))
  text = "server a\nedges 1s\n0:01 9 1\n0:02 8 1\n0:03 7 1\nle {edges}\n0:04 90 99 {mark}"
  expect intake_of(text).sources[1].slips.keys() == slips
}

test "a histogram that comes back with other counts is only questioned if it outgrew a scrape" {
  (between, slips) = each<(Text, List<Slip>)>(("1 1 1", []), ("0 0 0", [:may_hold_older]))
  text = scrape_at("0:05", [histogram(ok, "9 9 9"), histogram(timed_out, "0 1 1")])
    + scrape_at("0:10", [histogram(ok, between)])
    + scrape_at("0:15", [histogram(timed_out, "1 1 1")])

  expect intake_of(text).sources.map(source => source.slips.values()) == [[], slips]
}

test "a server's restart is questioned where a total that didn't fall outgrew the last scrape" {
  (busy, slips) = each<(Text, List<Slip>)>(("9000 10000 10000", [:may_hold_older]), ("9 9 9", []))
  text = scrape_at("0:00", statuses(web_1, "9000 10000 10000", "0 0 20"))
    + scrape_at("0:05", statuses(web_1, "0 0", "0 0 3"))
    + scrape_at("0:10", statuses(web_1, busy, "0 0 3"))

  expect intake_of(text).sources.map(source => source.slips.values()) == [slips, []]
}

// The server had served this many before the paste begins, and never restarts.
const old_uploads = 10_000

fn is_right_or_warned(intake: Intake) -> Bool {
  stretch = usual_stretch(intake.sources)
  stretch.first == 0
    or tally(intake.series(), stretch.window(), :accepted) < old_uploads
    or caveats(intake, stretch).any(it => it.concern == :possible_slip)
}

type Few = Int where 0 <= it <= 5

// Any histogram can be trimmed from a scrape, and the small ones can be reset at any time.
data Scrape { has_busy: Bool, timeouts: Few?, errors: Few?, queries: Few? }
type Scrapes = List<Scrape> where it.size <= 8

fn Scrape.write(self, minute: Int) -> Text {
  busy: Int? = if @has_busy { old_uploads + minute } else { none }
  all = [
    ("upload_seconds", 200, busy),
    ("upload_seconds", 504, @timeouts.map(it => Int(it))),
    ("upload_seconds", 500, @errors.map(it => Int(it))),
    ("db_query_seconds", 200, @queries.map(it => Int(it))),
  ]

  scrape_at("14:0{minute}", all.filter_map(((name, status, total)) => {
    histogram("{web_1},status=\"{status}\"", "0 0 {try total}", name: name)
  }))
}

test "trimmed scrapes and small resets never let old uploads in without a warning" (
  scrapes: Scrapes,
  counts_queries: Bool,
) {
  paste = read_paste(List.filled_by(scrapes.size, i => scrapes[i].write(i)).join(""))
  ticks = Map.of(paste.metrics, name => (name, counts_queries or name == "upload_seconds"))
  expect is_right_or_warned(take_in(paste, AllChoices {}, ticks))
}

type Hour = Int where 0 <= it <= 23
type Snapshots = Int where 3 <= it <= 8

test "clock times never let old uploads in without a warning, on either clock and in either order" (
  first: Hour,
  count: Snapshots,
  is_scraped: Bool,
) {
  (has_12_hours, is_newest_first) = each((false, false), (false, true), (true, false), (true, true))
  var parts = List.filled_by(count, i => {
    (hour, counts) = ((first + i) % 24, "0 0 {old_uploads + i}")
    time = "{if has_12_hours { (hour + 11) % 12 + 1 } else { hour }}:00"
    if is_scraped {
      scrape_at(time, [histogram("", counts)])
    } else {
      "le 1s 3s\n{time} {counts}\n"
    }
  })

  if is_newest_first { parts.reverse() }
  text = "server a\n{parts.join("")}"
  running = Choices { counting: :running }
  choices = Map.of(intake_of(text).sources, it => (it.id, running))
  expect is_right_or_warned(intake_of(text, choices: choices))
}
