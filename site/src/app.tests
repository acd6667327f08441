import test_tabs { css, open_tab }

import ./tests/helpers/page_helpers { open_with, shown }

with test_tabs

test "an empty paste says what to do" {
  tab = open_with("")
  expect tab.is_visible("Paste some snapshots, or pick one of the examples.")
  tab.click("Small enough to check by hand")
  expect shown(tab, ".headline mark") == ["between 200 ms and 1 s"]
}

test "a narrow window has a tab for each side, and keeps the paste between them" {
  tab = open_with("edges 1s\n3 0")
  tab.resize(390, 800)
  expect shown(tab, ".headline") == ["The time that 99% of uploads beat is 1 s or less."]
  tab.click("Snapshots and stages")
  expect tab.value("Snapshots") == "edges 1s\n3 0"
}

test "both sides fit a phone" {
  tab = open_tab("/")
  tab.resize(360, 740)
  expect not tab.overflows_horizontally(css("html"))
  for part in [".culprits", ".distribution"] {
    table = tab.bounding_box(css("{part} table"))
    expect table.x + table.width <= 360.0
  }

  tab.click("Snapshots and stages")
  expect not tab.overflows_horizontally(css("html"))
}

test "nothing that someone does at random makes the page panic" {
  set_time_limit(120s)
  tab = open_tab("/")
  tab.run_random_steps(150)
}

test "nor does anything that they do to a grouped answer" {
  set_time_limit(120s)
  tab = open_tab("/")
  tab.click("Examples")
  tab.click("A slow canary")
  tab.click("Show alone: 1.9")
  tab.run_random_steps(100)
}
