// What the page shows when a server's first snapshot comes after the others'.
import test_tabs { BrowserTab }

import ./tests/helpers/answer_helpers { late_warning }
import ./tests/helpers/page_helpers { ledger, open_with, shown, verdict, warns_of }
import ./tests/helpers/scrape_helpers { histogram, scrape_at, web_1, web_2 }

with test_tabs

fn warns_only_of_late(tab: BrowserTab, servers: Str) -> Bool {
  warning = late_warning(servers)
  warns_of(tab, warning) and shown(tab, ".caveat") == ["{warning} See the window"]
}

test "a server with one snapshot doesn't let the others' old uploads in" {
  set_time_limit(120s)
  tab = open_with(
    scrape_at("14:00", [histogram(web_1, "9000 10000 10000")])
      + scrape_at("14:05", [histogram(web_1, "9060 10080 10100"), histogram(web_2, "5 5 5")])
  )

  expect shown(tab, ".scope") == ["14:00 to 14:05 · 2 servers"]
  expect ledger(tab)[..2] == ["Accepted", "100"] and verdict(tab).starts_with("Missed:")
  expect warns_only_of_late(tab, "web-2 at 14:05 (5 uploads)")
  tab.type("Start of the window", "0")
  expect ledger(tab)[..2] == ["Accepted", "10,105"] and shown(tab, ".caveat") == []
}

test "a late server's first uploads are warned of, while it's counted and they may be in the window" {
  set_time_limit(120s)
  tab = open_with(
    scrape_at("14:00", [histogram(web_1, "900 1000 1000")])
      + scrape_at("14:05", [histogram(web_1, "990 1100 1100"), histogram(web_2, "100 150 200")])
      + scrape_at("14:10", [histogram(web_1, "1080 1200 1200"), histogram(web_2, "190 250 300")])
  )

  expect ledger(tab)[..2] == ["Accepted", "300"] and verdict(tab).starts_with("Met:")
  expect warns_only_of_late(tab, "web-2 at 14:05 (200 uploads)")
  tab.click("Include web-2")
  expect shown(tab, ".caveat") == []
  tab.click("Include web-2")
  expect warns_only_of_late(tab, "web-2 at 14:05 (200 uploads)")
  tab.type("Start of the window", "2")
  expect shown(tab, ".caveat") == []
}
