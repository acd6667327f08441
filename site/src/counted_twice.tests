// What the page shows when a server has both a table and labeled scrapes.
import test_tabs

import ./tests/helpers/page_helpers { ledger, open_with, shown, warns_of }
import ./tests/helpers/scrape_helpers { histogram, scrape_at, web_1 }

with test_tabs

fn table_and_scrapes(first: Str, second: Str) -> Text {
  ok = web_1 + `,status="200"`
  "server web-1\nle s 1 3 inf\n14:00 9000 10000 10000\n14:05 9090 10100 10100\n"
    + scrape_at(first, [histogram(ok, "9000 10000 10000")])
    + scrape_at(second, [histogram(ok, "9090 10100 10100")])
}

const warning = "Uploads may be counted twice, since a table overlaps its server's scrapes: web-1."

test "a table that overlaps its server's scrapes is warned of, until it's switched off" {
  set_time_limit(120s)
  tab = open_with(table_and_scrapes("14:00", "14:05"))
  expect ledger(tab)[..2] == ["Accepted", "200"] and warns_of(tab, warning)
  tab.click("Include web-1")
  expect ledger(tab)[..2] == ["Accepted", "100"] and shown(tab, ".caveat") == []
}

test "steps that only touch don't overlap, but totals from the start do" {
  set_time_limit(120s)
  tab = open_with(table_and_scrapes("14:05", "14:10"))
  expect ledger(tab)[..2] == ["Accepted", "200"]
  expect shown(tab, ".caveat").all(it => not it.contains("twice"))
  tab.type("Start of the window", "0")
  expect warns_of(tab, warning)
}
