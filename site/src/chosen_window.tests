// What the page shows when the paste is edited after the window has been chosen.
import test_tabs { BrowserTab, open_tab }

import ./page_helpers { ledger, paste_over, shown, verdict }
import ./scrape_helpers { histogram, scrape_at, web_1 }

with test_tabs

// Each is a position among four scrapes, of which the last two have the incident.
fn scrapes(wanted: [Int]) -> Text {
  counts = ["0 0 0", "9000 10000 10000", "9060 10080 10100", "9160 10180 10200"]
  wanted.map(i => scrape_at("14:{(i * 5).zero_pad(2)}", [histogram(web_1, counts[i])])).join("")
}

fn open_at_incident() -> BrowserTab {
  tab = open_tab("/")
  paste_over(tab, scrapes([0, 1, 2]))
  tab.type("Start of the window", "2")
  tab
}

// The window, the accepted uploads and the verdict.
fn answer(tab: BrowserTab) -> List<Text> {
  [shown(tab, "#window .outcome")[0], ledger(tab)[1], verdict(tab).cut(':').0]
}

test "a start that was moved outlasts the next scrape and a reload, while the end follows" {
  set_time_limit(120s)
  tab = open_at_incident()
  expect answer(tab) == ["14:05 to 14:10", "100", "Missed"]
  paste_over(tab, scrapes([0, 1, 2, 3]))
  expect answer(tab) == ["14:05 to 14:15", "200", "Missed"]
  tab.reload()
  expect answer(tab) == ["14:05 to 14:15", "200", "Missed"]
}

test "a start that was moved keeps its time when its scrape is deleted" {
  set_time_limit(120s)
  tab = open_at_incident()
  paste_over(tab, scrapes([0, 2, 3]))
  expect answer(tab) == ["14:05 to 14:15", "100", "Met"]
  expect shown(tab, ".caveat")
    == ["Left out 10,100 uploads that may have been in the window or outside it. See the window"]
}
