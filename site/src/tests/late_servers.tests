// A server's first snapshot comes after the others'.
import test_tabs { BrowserTab }

import ../stages/cards { CardId, Choices }
import ./helpers/answer_helpers { intake_of, late_warning, servers_warned_of }
import ./helpers/page_helpers { ledger, open_with, shown, verdict, warns_of }
import ./helpers/scrape_helpers { histogram, scrape_at, web_1, web_2 }

fn warns_only_of_late(tab: BrowserTab, servers: Str) -> Bool {
  warning = late_warning(servers)
  warns_of(tab, warning) and shown(tab, ".caveat") == ["{warning} See the window"]
}

test "a server with one snapshot doesn't let the others' old uploads in" with test_tabs {
  set_time_limit(120s)
  tab = open_with(
    scrape_at("14:00", [histogram(web_1, "9000 10000 10000")])
      + scrape_at("14:05", [histogram(web_1, "9060 10080 10100"), histogram(web_2, "5 5 5")])
  )

  expect shown(tab, ".scope") == ["14:00 to 14:05 · 2 servers"]
  expect ledger(tab)[..2] == ["Accepted", "100"] and verdict(tab).starts_with("Missed:")
  expect warns_only_of_late(tab, "web-2 at 14:05 (5 uploads)")
  tab.type("Start of the window", "0")
  expect ledger(tab)[..2] == ["Accepted", "10,105"] and shown(tab, ".caveat") == []
}

test "a late server's first uploads are warned of, while it's counted and they may be in the window"
    with test_tabs {
  set_time_limit(120s)
  tab = open_with(
    scrape_at("14:00", [histogram(web_1, "900 1000 1000")])
      + scrape_at("14:05", [histogram(web_1, "990 1100 1100"), histogram(web_2, "100 150 200")])
      + scrape_at("14:10", [histogram(web_1, "1080 1200 1200"), histogram(web_2, "190 250 300")])
  )

  expect ledger(tab)[..2] == ["Accepted", "300"] and verdict(tab).starts_with("Met:")
  expect warns_only_of_late(tab, "web-2 at 14:05 (200 uploads)")
  tab.click("Include web-2")
  expect shown(tab, ".caveat") == []
  tab.click("Include web-2")
  expect warns_only_of_late(tab, "web-2 at 14:05 (200 uploads)")
  tab.type("Start of the window", "2")
  expect shown(tab, ".caveat") == []
}

const early = "server a\nle 1s\n0:00 9 9\n0:09 9 9 restart\n"

fn late_in(text: Str, choices: Map<CardId, Choices> = Map()) -> Text? {
  servers_warned_of(:late_servers, intake_of(text, choices: choices))
}

test "three late servers are named, and the others that hold uploads are counted" {
  late = [1, 0, 2, 1000, 4, 5].map(count => "server s{count}\nle 1s\n0:05 0 {count}\n")
  named = "s1 at 00:05 (1 upload), s2 at 00:05 (2 uploads), s1000 at 00:05 (1,000 uploads)"
  expect late_in(early + late[..4].join("")) == "{named}."
  expect late_in(early + late[..5].join("")) == "{named}, and 1 more server."
  expect late_in(early + late.join("")) == "{named}, and 2 more servers."
}

fn two_statuses() -> Text {
  scrape_at("0:05", [
    histogram(web_1 + `,status="200"`, "1 2 3"),
    histogram(web_1 + `,status="504"`, "0 0 20"),
  ])
}

test "a late server's count is that of its histograms that are switched on" {
  expect late_in(two_statuses() + early) == "web-1 at 00:05 (23 uploads)."
  timeouts = copy intake_of(two_statuses()).sources[1].id
  choices = Map.of_pairs([(timeouts, Choices { is_included: false })])
  expect late_in(two_statuses() + early, choices: choices) == "web-1 at 00:05 (3 uploads)."
}

test "labeled scrapes that begin after their server's table are warned of" {
  expect late_in(two_statuses() + early.replace("server a", "server web-1"))
    == "web-1 at 00:05 (23 uploads)."
}
