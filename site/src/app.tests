import test_tabs

import ./page_helpers { open_with, shown }

with test_tabs

test "an empty paste says what to do" {
  tab = open_with("")
  expect tab.is_visible("Paste some snapshots, or pick one of the examples.")
}

test "a narrow window has a tab for each side, and keeps the paste between them" {
  tab = open_with("edges 1s\n3 0")
  tab.resize(390, 800)
  expect shown(tab, ".headline") == ["The time that 99% of uploads beat is 1 s or less."]
  tab.click("Snapshots and stages")
  expect tab.value("Snapshots") == "edges 1s\n3 0"
}
