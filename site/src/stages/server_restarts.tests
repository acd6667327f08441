// A server restarts, and only some of its totals fall.
import test_tabs

import ../rules/counters { StepKind }
import ../tests/helpers/answer_helpers { intake_of, uploads_ticked }
import ../tests/helpers/page_helpers { before_first, ledger, open_with, shown, verdict }
import ../tests/helpers/scrape_helpers {
  histogram, ok, queries, scrape_at, statuses, timed_out, web_1, web_2,
}

// The kind and the total of each step after the first, for the source with this name.
fn steps_of(name: Str, text: Str) -> List<(StepKind, Int)> {
  source = intake_of(text, ticks: uploads_ticked).sources.first_where(it => it.name == name)
    else panic("it's pasted")
  source.series.steps[1..].map(step => (step.kind, Int(step.total())))
}

fn before() -> Text {
  scrape_at("0:00", statuses(web_1, "900 1000 1000", "0 0 20"))
}

fn after() -> Text { scrape_at("0:10", statuses(web_1, "90 100 100", "0 0 25")) }

// The ways in which a snapshot with this total is read, but left out.
fn left_out(labels: Str, total: Int) -> List<Text> {
  [
    histogram(labels, "{total + 1} {total} {total}"),
    Text(histogram(labels, "0 0 {total}").cut('\n').1 else ""),
  ]
}

test "scrapes are successive in time, in whatever order they're pasted" {
  expect steps_of("web-1 504", each(before() + after(), after() + before())) == [(:restart, 25)]
}

test "a bucket that falls in the busiest histogram isn't enough" {
  text = before() + scrape_at("0:10", statuses(web_1, "800 1100 1100", "0 0 25"))
  expect steps_of("web-1 504", text) == [(:ordinary, 5)]
}

test "the busiest histogram shows a restart across a change of edges, if its total falls" {
  (counts, step) = each(("9 9 9", (StepKind.restart, 25)), ("9 9 2000", (StepKind.ordinary, 5)))
  text = before()
    + scrape_at("0:10", [histogram(timed_out, "0 0 25")])
    + histogram(ok, counts).replace(`le="3"`, `le="5"`)
  expect steps_of("web-1 504", text) == [step]
}

test "a snapshot that's left out shows no restart" {
  text =
    before() + scrape_at("0:10", [left_out(ok, 100)[each(0, 1)], histogram(timed_out, "0 0 25")])
  expect steps_of("web-1 504", text) == [(:ordinary, 5)]
}

test "a step spans a restart on either side of a snapshot that's left out" {
  busy = histogram(ok, each("9 9 9", "900 1000 1000"))
  middle = scrape_at("0:05", [busy, left_out(timed_out, 22)[each(0, 1)]])
  expect steps_of("web-1 504", before() + middle + after()) == [(:restart, 25)]
}

test "a page on which all the uploads are left out doesn't hide a restart" {
  how = each(0, 1)
  middle = scrape_at("0:05", [left_out(ok, 9)[how], left_out(timed_out, 22)[how]])
  text = before() + middle + each("", queries("1 2 3")) + after()
  expect steps_of("web-1 504", text) == [(:restart, 25)]
}

test "a scrape with only unticked names doesn't let a small reset bring in old uploads" {
  text = before()
    + queries("1 2 3")
    + scrape_at("0:05", [queries("1 2 3")])
    + scrape_at("0:10", statuses(web_1, "990 1100 1100", "0 0 3"))
  expect steps_of("web-1 200", text) == [(:ordinary, 100)]
  expect steps_of("web-1 504", text) == [(:restart, 3)]
}

test "an unticked histogram counts from zero in the ledger, and can't outweigh the uploads" {
  text = before() + queries("0 0 5000") + after() + queries("0 0 6000")
  expect intake_of(text, ticks: uploads_ticked).unticked.map(step => step.total()) == [5000, 6000]
  expect steps_of("web-1 504", text) == [(:restart, 25)]
}

test "a table neither takes its server's restart nor shows one" {
  expect steps_of("web-1", before() + after() + "server web-1\nle 1s\n0:00 5 5\n0:10 7 7")
    == [(:ordinary, 2)]
  steady = before() + scrape_at("0:10", statuses(web_1, "990 1100 1100", "0 0 25"))
  expect steps_of("web-1 504", steady + "server web-1\nle 1s\n0:00 5 5000\n0:10 7 7 restart")
    == [(:ordinary, 5)]
}

test "a histogram whose earlier lines were left out still has no known zero" {
  text = scrape_at("0:00", statuses(web_1, "900 1000 1000", "0 0")) + after()
  expect intake_of(text, ticks: uploads_ticked).sources[1].series.steps.map(step => step.from)
    == [none]
}

// web-1 has twenty timeouts, crashes, and has twenty more, which `timeouts` gives.
fn crash(timeouts: Str = "0 0 20") -> Text {
  scrape_at("14:00", statuses(web_1, "9000 10000 10000", "0 0 20"))
    + scrape_at("14:05", statuses(web_1, "90 100 100", timeouts))
}

fn afterward() -> Text { scrape_at("14:10", statuses(web_1, "180 200 200", "0 0 25")) }

test "timeouts after a restart count, though there are as many as before it" with test_tabs {
  set_time_limit(120s)
  tab = open_with(crash())
  expect ledger(tab) == ["Accepted", "120", before_first, "10,020", "Counted in all", "10,140"]
  expect shown(tab, ".restarts li") == [
    "web-1 200 restarted between 14:00 and 14:05, then counted 100 uploads.",
    "web-1 504 restarted between 14:00 and 14:05, then counted 20 uploads.",
  ]
  expect shown(tab, ".caveat") == []
  expect verdict(tab).starts_with("Missed: At most 83.34% were in time.")
  tab.click("Include web-1 200")
  expect ledger(tab)[..2] == ["Accepted", "20"]
}

test "the step after the restart's is a difference again" with test_tabs {
  set_time_limit(120s)
  tab = open_with(crash() + afterward())
  expect ledger(tab)[..2] == ["Accepted", "225"]
  expect verdict(tab).starts_with("Missed: At most 88.89% were in time.")
  tab.type("Start of the window", "2")
  expect ledger(tab)[..6]
    == ["Accepted", "105", before_first, "10,020", "Outside the window", "120"]
}

test "a step across a snapshot that was left out spans the restart too" with test_tabs {
  set_time_limit(120s)
  tab = open_with(crash(timeouts: "0 0") + afterward())
  expect shown(tab, ".caveat") == ["Left out 1 part of the paste. See why"]
  expect shown(tab, ".restarts li")[1..]
    == ["web-1 504 restarted between 14:00 and 14:10, then counted 25 uploads."]
  expect ledger(tab)[..2] == ["Accepted", "225"]
}

test "one server's restart doesn't touch another" with test_tabs {
  set_time_limit(120s)
  tab = open_with(
    crash()
      + scrape_at("14:00", statuses(web_2, "900 1000 1000", "0 0 20"))
      + scrape_at("14:05", statuses(web_2, "990 1100 1100", "0 0 20"))
  )

  expect ledger(tab)[..2] == ["Accepted", "220"]
  expect verdict(tab).starts_with("Missed: At most 90.91% were in time.")
}

test "a small label that was reset doesn't bring in the busy one's old uploads" with test_tabs {
  set_time_limit(120s)
  tab = open_with(
    scrape_at("14:00", statuses(web_1, "9000 10000 10000", "0 0 20"))
      + scrape_at("14:05", statuses(web_1, "9090 10100 10100", "0 0 3"))
  )

  expect shown(tab, ".restarts li")
    == ["web-1 504 restarted between 14:00 and 14:05, then counted 3 uploads."]
  expect ledger(tab)[..2] == ["Accepted", "103"]
}

test "an unticked name never shows a restart" with test_tabs {
  set_time_limit(120s)
  tab = open_with(
    scrape_at("14:00", [histogram(web_1, "900 1000 1000")])
      + queries("40000 50000 50000")
      + scrape_at("14:05", [histogram(web_1, "990 1100 1100")])
      + queries("400 500 500")
  )

  tab.click("upload_seconds")
  expect ledger(tab)[..2] == ["Accepted", "100"] and shown(tab, ".restarts li") == []
}

test "a scrape with only an unticked name doesn't turn a miss into a false “Met”" with test_tabs {
  set_time_limit(120s)
  tab = open_with(
    scrape_at("14:00", statuses(web_1, "9000 10000 10000", "0 0 20") + [queries("1 2 3")])
      + scrape_at("14:05", [queries("1 2 3")])
      + scrape_at("14:10", statuses(web_1, "9090 10100 10100", "0 0 3"))
  )

  tab.click("upload_seconds")
  expect ledger(tab)[..2] == ["Accepted", "103"]
  expect verdict(tab).starts_with("Missed: At most 97.09% were in time.")
}
