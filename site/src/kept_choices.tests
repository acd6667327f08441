// What's chosen for an unnamed CSV, as the paste is edited around it.
import test_tabs { BrowserTab, wait }

import ./tests/helpers/csv_helpers { exact_csv }
import ./tests/helpers/group_helpers { open_grouped, rows }
import ./tests/helpers/page_helpers { ledger, open_with_one_target, outcome, paste_over, shown }

with test_tabs

const small = exact_csv(500, 0, 0)
const slow = exact_csv(600, 100, 300)
const big = exact_csv(9000, 1000, 0)

fn switched_off(tab: BrowserTab) -> Text {
  entries = ledger(tab)
  entries[(entries.find("On servers that are switched off") else return "none") + 1]
}

test "deleting a CSV that's switched off doesn't switch off the next" {
  set_time_limit(120s)
  tab = open_with_one_target(small + slow + big)
  tab.click("Include server 1")
  expect outcome(tab) == "11,000 | Missed" and switched_off(tab) == "500"
  paste_over(tab, slow + big)
  expect outcome(tab) == "11,000 | Missed" and switched_off(tab) == "none"
}

test "a CSV stays off when another is pasted above it, and when a count is corrected" {
  set_time_limit(120s)
  tab = open_with_one_target(small + slow + big)
  tab.click("Include server 1")
  paste_over(tab, exact_csv(100, 50, 50) + small + slow + big)
  expect outcome(tab) == "11,200 | Missed" and switched_off(tab) == "500"
  paste_over(tab, exact_csv(100, 50, 50) + exact_csv(501, 0, 0) + slow + big)
  expect outcome(tab) == "11,200 | Missed" and switched_off(tab) == "501"
  wait(1s)
  tab.reload()
  expect outcome(tab) == "11,200 | Missed" and switched_off(tab) == "501"
}

test "the CSV that's shown alone and the baseline stay the same, or have no uploads once they're gone" {
  set_time_limit(120s)
  tab = open_grouped(small + slow + big, "Server")
  tab.click("Use as baseline: server 2")
  tab.click("Show alone: server 2")
  paste_over(tab, slow + big)
  expect outcome(tab) == "1,000 | Missed" and shown(tab, ".shown b") == ["Showing only “server 1”"]
  expect rows(tab)[0] == "server 1 | 1,000 from 1 server | over 3 s | Baseline | Missed"
  paste_over(tab, big)
  expect tab.is_visible("No uploads in this group")
  expect shown(tab, ".shown b") == ["Showing only “server 1 (gone)”"]
}
