// What the page shows when the paste is edited after the window has been chosen.
import json
import test_tabs { BrowserTab, open_blank_tab, open_tab, wait }

import ./examples { Example }
import ./tests/helpers/page_helpers { drop_texts, ledger, open_saved, paste_over, shown, verdict }
import ./tests/helpers/scrape_helpers { histogram, scrape_at, web_1 }

with test_tabs

// Each is a position among four scrapes, of which the last two have the incident.
fn scrapes(wanted: [Int]) -> Text {
  counts = ["0 0 0", "9000 10000 10000", "9060 10080 10100", "9160 10180 10200"]
  wanted.map(i => scrape_at("14:{(i * 5).zero_pad(2)}", [histogram(web_1, counts[i])])).join("")
}

fn open_at_incident() -> BrowserTab {
  tab = open_tab("/")
  paste_over(tab, scrapes([0, 1, 2]))
  tab.type("Start of the window", "2")
  tab
}

// The window, the accepted uploads and the verdict.
fn answer(tab: BrowserTab) -> List<Text> {
  [shown(tab, "#window .outcome")[0], ledger(tab)[1], verdict(tab).cut(':').0]
}

test "a start that was moved outlasts the next scrape and a reload, while the end follows" {
  set_time_limit(120s)
  tab = open_at_incident()
  expect answer(tab) == ["14:05 to 14:10", "100", "Missed"]
  paste_over(tab, scrapes([0, 1, 2, 3]))
  expect answer(tab) == ["14:05 to 14:15", "200", "Missed"]
  tab.reload()
  expect answer(tab) == ["14:05 to 14:15", "200", "Missed"]
}

test "a start that was moved keeps its time when its scrape is deleted" {
  set_time_limit(120s)
  tab = open_at_incident()
  paste_over(tab, scrapes([0, 2, 3]))
  expect answer(tab) == ["14:05 to 14:15", "100", "Met"]
  expect shown(tab, ".caveat")
    == ["Left out 10,100 uploads that may have been in the window or outside it. See the window"]
}

test "a thumb that leaves a stop with no snapshot shows where it has gone" {
  set_time_limit(120s)
  tab = open_tab("/")
  paste_over(tab, scrapes([0, 1, 2]))
  tab.type("End of the window", "2")
  paste_over(tab, scrapes([0, 2, 3]))
  tab.press_in("End of the window", "right")
  expect answer(tab)[0] == "14:00 to 14:10" and tab.value("End of the window") == "2"
  tab.press_in("End of the window", "right")
  expect answer(tab)[0] == "14:00 to 14:15"
}

test "Clear, Open files and the examples start afresh, and Undo brings the window back" {
  set_time_limit(120s)
  tab = open_at_incident()
  match each("Clear", "Open files", "Examples") {
    "Clear" => tab.click("Clear")
    "Examples" => {
      tab.click("Examples")
      tab.click(Example.by_hand.title)
    }
    else => drop_texts(tab, [scrapes([0, 1])])
  }

  paste_over(tab, scrapes([0, 1, 2, 3]))
  expect answer(tab)[0] == "14:00 to 14:15"
  tab.click("Undo")
  expect answer(tab)[0] == "14:05 to 14:10"
}

// The start was moved to the second of `times`.
fn old_work(times: Str) -> Text {
  text = json.encode(scrapes([0, 1, 2]))
  `{"text":` + text + `,"stretch":{"times":[` + times + `],"first":2,"last":3}}`
}

test "an earlier version's window opens as it was last shown, and then outlasts edits" {
  set_time_limit(120s)
  (times, start) = each(("50400,50700,51000", "14:05"), ("0,60,120", "14:00"))
  tab = open_saved(old_work(times))
  expect shown(tab, "#window .outcome") == ["{start} to 14:10"]
  paste_over(tab, scrapes([0, 1, 2, 3]))
  expect shown(tab, "#window .outcome") == ["{start} to 14:15"]
}

test "opening a tab's old window doesn't replace the work that was changed last" {
  set_time_limit(120s)
  tab = open_blank_tab()
  tab.store(:session, "tab-work", old_work("50400,50700,51000"))
  tab.store(:local, "work", `{"text":"# The latest"}`)
  tab.visit("/")
  wait(1s)
  expect shown(tab, "#window .outcome") == ["14:05 to 14:10"]
  expect open_tab("/").value("Snapshots") == "# The latest"
}
