// What the page shows when a server restarts, and only some of its totals fall.
import test_tabs

import ./tests/helpers/page_helpers { ledger, open_with, shown, verdict }
import ./tests/helpers/scrape_helpers { histogram, queries, scrape_at, statuses, web_1, web_2 }

with test_tabs

const before_first = "Before a server's first snapshot"

// web-1 has twenty timeouts, crashes, and has twenty more, which `timed_out` gives.
fn crash(timed_out: Str = "0 0 20") -> Text {
  scrape_at("14:00", statuses(web_1, "9000 10000 10000", "0 0 20"))
    + scrape_at("14:05", statuses(web_1, "90 100 100", timed_out))
}

fn afterward() -> Text { scrape_at("14:10", statuses(web_1, "180 200 200", "0 0 25")) }

test "timeouts after a restart count, though there are as many as before it" {
  set_time_limit(120s)
  tab = open_with(crash())
  expect ledger(tab) == ["Accepted", "120", before_first, "10,020", "Counted in all", "10,140"]
  expect shown(tab, ".restarts li") == [
    "web-1 200 restarted between 14:00 and 14:05, then counted 100 uploads.",
    "web-1 504 restarted between 14:00 and 14:05, then counted 20 uploads.",
  ]
  expect shown(tab, ".caveat") == []
  expect verdict(tab).starts_with("Missed: At most 83.34% were in time.")
  tab.click("Include web-1 200")
  expect ledger(tab)[..2] == ["Accepted", "20"]
}

test "the step after the restart's is a difference again" {
  set_time_limit(120s)
  tab = open_with(crash() + afterward())
  expect ledger(tab)[..2] == ["Accepted", "225"]
  expect verdict(tab).starts_with("Missed: At most 88.89% were in time.")
  tab.type("Start of the window", "2")
  expect ledger(tab)[..6]
    == ["Accepted", "105", before_first, "10,020", "Outside the window", "120"]
}

test "a step across a snapshot that was left out spans the restart too" {
  set_time_limit(120s)
  tab = open_with(crash(timed_out: "0 0") + afterward())
  expect shown(tab, ".caveat") == ["Left out 1 part of the paste. See why"]
  expect shown(tab, ".restarts li")[1..]
    == ["web-1 504 restarted between 14:00 and 14:10, then counted 25 uploads."]
  expect ledger(tab)[..2] == ["Accepted", "225"]
}

test "one server's restart doesn't touch another" {
  set_time_limit(120s)
  tab = open_with(
    crash()
      + scrape_at("14:00", statuses(web_2, "900 1000 1000", "0 0 20"))
      + scrape_at("14:05", statuses(web_2, "990 1100 1100", "0 0 20"))
  )

  expect ledger(tab)[..2] == ["Accepted", "220"]
  expect verdict(tab).starts_with("Missed: At most 90.91% were in time.")
}

test "a small label that was reset doesn't bring in the busy one's old uploads" {
  set_time_limit(120s)
  tab = open_with(
    scrape_at("14:00", statuses(web_1, "9000 10000 10000", "0 0 20"))
      + scrape_at("14:05", statuses(web_1, "9090 10100 10100", "0 0 3"))
  )

  expect shown(tab, ".restarts li")
    == ["web-1 504 restarted between 14:00 and 14:05, then counted 3 uploads."]
  expect ledger(tab)[..2] == ["Accepted", "103"]
}

test "an unticked name never shows a restart" {
  set_time_limit(120s)
  tab = open_with(
    scrape_at("14:00", [histogram(web_1, "900 1000 1000")])
      + queries("40000 50000 50000")
      + scrape_at("14:05", [histogram(web_1, "990 1100 1100")])
      + queries("400 500 500")
  )

  tab.click("upload_seconds")
  expect ledger(tab)[..2] == ["Accepted", "100"] and shown(tab, ".restarts li") == []
}

test "a scrape with only an unticked name doesn't turn a miss into a false “Met”" {
  set_time_limit(120s)
  tab = open_with(
    scrape_at("14:00", statuses(web_1, "9000 10000 10000", "0 0 20") + [queries("1 2 3")])
      + scrape_at("14:05", [queries("1 2 3")])
      + scrape_at("14:10", statuses(web_1, "9090 10100 10100", "0 0 3"))
  )

  tab.click("upload_seconds")
  expect ledger(tab)[..2] == ["Accepted", "103"]
  expect verdict(tab).starts_with("Missed: At most 97.09% were in time.")
}
