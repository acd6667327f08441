// One group is shown alone.
import test_tabs { css, wait }

import ./helpers/group_helpers {
  from_zero, open_grouped, release, restarted_statuses, rows, with_canary, without_canary,
}
import ./helpers/page_helpers { ledger, paste_over, shown }

with test_tabs

const answer =
  ".scope, .headline, .basis, .tile, .bracket, .lane, .targets li, .culprits td, .distribution td"

test "the answer, the ledger and the CSV are for the group that's shown, until all are again" {
  tab = open_grouped(with_canary(), "version")
  (overall, breakdown) = (shown(tab, answer), rows(tab))
  tab.click("Show alone: 1.9")
  expect shown(tab, ".shown b, .scope, .headline mark")
    == ["Showing only “1.9”", "14:00 to 14:05 · 1 server", "over 3 s"]
  expect ledger(tab) == ["Accepted", "100", "In other groups", "15,000", "Counted in all", "15,100"]
  expect shown(tab, ".targets .badge") == ["Missed"] and shown(tab, ".lane") == ["1.9"]
  expect shown(tab, ".culprits tbody td") == ["1.9", "over 3 s", "20", "100%"]
  expect rows(tab) == breakdown
  tab.click("Download CSV")
  expect tab.downloads()[0].text().lines()[1..]
    == ["0,1000,60,60,60", "1000,2000,10,0,20", "2000,inf,30,20,40"]

  tab.click("Show all groups")
  expect shown(tab, answer) == overall and shown(tab, ".shown") == []
  expect ledger(tab) == ["Accepted", "15,100", "Counted in all", "15,100"]
}

test "a shown group outlasts a reload and its own lines, but not Clear" {
  tab = open_grouped(with_canary(), "version")
  tab.click("Show alone: 1.9")
  before = shown(tab, ".answer, .ledger")
  wait(1s)
  tab.reload()
  expect shown(tab, ".answer, .ledger") == before

  paste_over(tab, without_canary())
  expect shown(tab, ".shown b, .answer .empty h2")
    == ["Showing only “1.9”", "No uploads in this group"]
  expect shown(tab, ".headline, .targets .badge") == [] and tab.is_disabled("Download CSV")
  expect ledger(tab)[..4] == ["Accepted", "0", "In other groups", "15,000"]
  expect rows(tab)
    == ["1.8 | 15,000 from 2 servers | 1 s – 3 s | Baseline | Met", "1.9 | No uploads"]
  expect tab.is_visible("Show all groups")

  tab.click("Clear")
  expect tab.value("Group by") == "Nothing" and shown(tab, ".shown") == []
  tab.click("Undo")
  expect shown(tab, ".shown b") == ["Showing only “1.9”"]
}

test "a shown group outlasts an empty paste, but not another grouping" {
  tab = open_grouped(with_canary(), "version")
  tab.click("Show alone: 1.9")
  tab.type("Snapshots", "")
  expect tab.is_visible("Nothing to combine yet") and tab.is_visible("Show all groups")
  paste_over(tab, with_canary())
  expect ledger(tab)[..2] == ["Accepted", "100"]
  tab.type("Group by", "Server")
  expect shown(tab, ".shown") == [] and ledger(tab)[..2] == ["Accepted", "15,100"]
}

test "a group that's shown alone keeps the restart that another showed" {
  tab = open_grouped(restarted_statuses(), "status")
  tab.click("Show alone: 504")
  expect ledger(tab)[..4] == ["Accepted", "20", "In other groups", "100"]
}

test "a shown group's targets speak only of it, and the warnings are all still there" {
  text = with_canary() + "server a\nle s 1 3\n14:00 0 0 0\n14:05 5 5 5\n"
  tab = open_grouped(text, "version")
  warnings = shown(tab, ".caveat")
  expect warnings.size == 1 and tab.count(css(".targets :is(.proviso, .misses)")) == 2
  tab.click("Show alone: 1.8")
  expect shown(tab, ".targets :is(.badge, .proviso, .misses)") == ["Met"]
  expect shown(tab, ".caveat") == warnings
  tab.click("Show alone: no version")
  expect tab.count(css(".targets .proviso")) == 1
}

test "showing a group is the same as switching off the others" {
  text = with_canary().replace(`le="3"`, `le="4"`) + from_zero([(release("web-4", "1.9"), "7 9 9")])
  tab = open_grouped(text, "version")
  tab.click(css("summary", showing: "1.8"))
  tab.click(css("summary", showing: "1.9"))
  tab.click("Include web-4 1.9")
  tab.click("Show alone: 1.9")
  alone = shown(tab, answer)
  tab.click("Show all groups")
  for server in ["web-1", "web-2"] { tab.click("Include {server} 1.8") }
  expect shown(tab, answer) == alone
}

test "showing a group from far down a phone brings its name into view" {
  tab = open_grouped("le 1s\n3 3\n".repeat(9), "Server")
  tab.resize(360, 740)
  tab.click("Show alone: server 9")
  wait(1s)
  expect 0.0 <= tab.bounding_box(css(".shown")).y < 700.0
}
