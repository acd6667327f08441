import test_tabs { BrowserTab, css, open_tab, wait }

import ../tests/helpers/group_helpers { rows }
import ../tests/helpers/page_helpers { drop_texts, open_with, shown }

with test_tabs

const mine = "server mine\nle 7s\n3 3"

fn pick(tab: BrowserTab, example: Example) {
  tab.click("Examples")
  tab.click(example.title)
}

test "the first screen's example has one target of each kind, and nothing to check" {
  tab = open_tab("/")
  expect shown(tab, ".headline mark") == ["between 1.2 s and 5 s"]
  expect tab.has_text(css(".basis"), "the 74,677 uploads") and shown(tab, ".caveat") == []
  expect shown(tab, ".targets .badge") == ["Met", "Can't tell", "Missed"]
}

test "every example is read in full" {
  tab = open_tab("/")
  for example in Example.all {
    pick(tab, example)
    expect tab.value("Snapshots") == example.text
    expect shown(tab, ".problems li") == [] and tab.count(css(".headline")) == 1
  }
}

test "a paste can be brought back after looking at two examples" {
  tab = open_with(mine)
  pick(tab, :scrapes)
  pick(tab, :by_hand)
  tab.click("Undo")
  expect tab.value("Snapshots") == mine and shown(tab, ".headline mark") == ["7 s or less"]
}

test "clearing leaves the field ready for a paste, and keeps the targets" {
  tab = open_tab("/")
  tab.click("Clear")
  expect tab.value("Snapshots") == "" and tab.is_focused("Snapshots")
  tab.paste("Snapshots", mine)
  expect tab.count(css(".targets li")) == 3
}

test "the paste and every choice outlast a reload" {
  tab = open_tab("/")
  tab.click("Include paris")
  tab.type("Start of the window", "9")
  tab.type("Another percentile", "97.5")
  tab.click("Every edge")
  tab.click("Remove 90% within 2\u{a0}s")
  before = shown(tab, ".answer, .outcome")
  wait(1s)
  tab.reload()
  expect shown(tab, ".answer, .outcome") == before and tab.value("Another percentile") == "97.5"
}

test "a reload keeps this tab's work, though another tab was changed since" {
  tab = open_with(mine)
  wait(1s)
  open_tab("/").click("Clear")
  wait(1s)
  tab.reload()
  expect tab.value("Snapshots") == mine
}

test "a change that's made just before the tab closes is kept" {
  open_with(mine).close()
  expect open_tab("/").value("Snapshots") == mine
}

test "what was pasted since clearing can be brought back after Undo" {
  tab = open_with(mine)
  tab.click("Clear")
  tab.paste("Snapshots", "le 9s\n4 4")
  tab.click("Undo")
  expect tab.value("Snapshots") == mine
  tab.click("Undo")
  expect tab.value("Snapshots") == "le 9s\n4 4"
}

test "the canary opens grouped by version, and hides in the fleet's verdicts" {
  tab = open_tab("/")
  pick(tab, :canary)
  expect shown(tab, ".targets :is(.badge, .misses)") == ["Met", "Met", "But “1.9” misses it."]
  expect shown(tab, ".caveat") == []
    and rows(tab) == [
      "1.9 | 600 from 1 server | 5 s – 10 s | Slower by more than 3 s | Met | Missed",
      "1.8 | 18,000 from 3 servers | 1 s – 2 s | Baseline | Met | Met",
    ]
}

test "examples and opened files drop what was chosen among the groups" {
  tab = open_tab("/")
  pick(tab, :canary)
  fresh = shown(tab, ".answer")
  tab.click("Use as baseline: 1.9")
  tab.click("Show alone: 1.9")
  pick(tab, :canary)
  expect shown(tab, ".answer") == fresh
  pick(tab, :scrapes)
  expect tab.value("Group by") == "Nothing"

  pick(tab, :canary)
  tab.click("Show alone: 1.9")
  drop_texts(tab, [Example.canary.text])
  expect tab.value("Group by") == "Nothing" and shown(tab, ".shown") == []
}
