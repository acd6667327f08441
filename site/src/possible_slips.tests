// What the page shows when the paste can't settle whether old uploads have been counted.
import test_tabs

import ./tests/helpers/page_helpers { ledger, open_with, shown, verdict, warns_of }
import ./tests/helpers/scrape_helpers { histogram, queries, scrape_at, statuses, web_1 }

with test_tabs

const one_slip = "1 restart might be a slip in the counts."

const older =
  "This step may hold older uploads, since it has more than all of its server's last scrape."

const ok = web_1 + `,status="200"`
const timed_out = web_1 + `,status="504"`

test "a busy histogram that comes back after a small one's reset is questioned" {
  set_time_limit(120s)
  tab = open_with(
    scrape_at("14:00", statuses(web_1, "9000 10000 10000", "0 0 20"))
      + scrape_at("14:05", [histogram(timed_out, "0 0 3")])
      + scrape_at("14:10", statuses(web_1, "9180 10200 10200", "0 0 3"))
  )

  expect ledger(tab)[..2] == ["Accepted", "10,203"] and warns_of(tab, one_slip)
  expect shown(tab, ".restarts li") == [
    "web-1 200 appeared between 14:05 and 14:10, and had counted 10,200 uploads. {older}",
    "web-1 504 restarted between 14:00 and 14:05, then counted 3 uploads.",
  ]
  tab.click("Include web-1 200")
  expect shown(tab, ".caveat") == []
}

test "uploads whose page was fetched a second after another are questioned" {
  set_time_limit(120s)
  tab = open_with(
    scrape_at("14:00:00", [queries("4 5 5")])
      + scrape_at("14:00:01", [histogram(web_1, "9000 10000 10000")])
      + scrape_at("14:05:00", [queries("4 5 5")])
      + scrape_at("14:05:01", [histogram(web_1, "9060 10080 10100")])
  )

  expect ledger(tab)[..2] == ["Accepted", "10,100"] and warns_of(tab, one_slip)
  expect shown(tab, ".restarts li") == [
    "web-1 upload_seconds appeared between 14:00:00 and 14:00:01, and had counted 10,000 uploads. {older}",
  ]
}

test "a small histogram that appears, and outlasts a restart, isn't questioned" {
  set_time_limit(120s)
  tab = open_with(
    scrape_at("14:00", [histogram(ok, "9000 10000 10000")])
      + scrape_at("14:05", statuses(web_1, "9090 10100 10100", "0 0 20"))
      + scrape_at("14:10", statuses(web_1, "90 100 100", "0 0 20"))
  )

  expect ledger(tab)[..2] == ["Accepted", "240"] and verdict(tab).starts_with("Missed:")
  expect shown(tab, ".caveat, .restarts .warning") == []
  tab.click("Include web-1 200")
  expect ledger(tab)[..2] == ["Accepted", "40"] and shown(tab, ".caveat") == []
}

// Three rows, of which the last was taken at one in the afternoon.
fn afternoon(one: Str) -> List<Text> {
  ["12:50 9000 10000 10000\n", "12:55 9090 10100 10100\n", "{one} 9150 10180 10200\n"]
}

const table_top = "server a\nle s 1 3 inf\n"

test "a fall that sorting clock times made is questioned" {
  set_time_limit(120s)
  tab = open_with(table_top + afternoon("1:00").join(""))
  expect ledger(tab)[..2] == ["Accepted", "10,100"] and warns_of(tab, one_slip)
  expect shown(tab, ".restarts li") == [
    "a restarted between 01:00 and 12:50, then counted 10,000 uploads. Its snapshots were sorted by their clock times, so check the order of the times.",
  ]
}

test "sorting that makes no fall isn't questioned" {
  set_time_limit(120s)
  rows = afternoon("13:00")
  tab = open_with(table_top + each(rows, rows.reversed()).join(""))
  expect ledger(tab)[..2] == ["Accepted", "200"] and verdict(tab).starts_with("Missed:")
  expect shown(tab, ".caveat").all(it => not it.contains("slip")) and tab.is_visible("0 restarts")
}
