import test_tabs

import ../tests/helpers/page_helpers { open_with, shown }

with test_tabs

test "both of the help's samples can be pasted" {
  tab = open_with("{table_sample}\n{scrape_sample}")
  expect tab.is_visible("3 snapshots from 2 servers") and shown(tab, ".problems li") == []
}

test "the help has a CSV, which can be pasted" {
  tab = open_with(csv_sample)
  expect tab.is_visible("1 snapshot from 1 server") and shown(tab, ".problems li") == []
  tab.click(test_tabs.css("summary", text: "What can I paste?"))
  expect shown(tab, "details pre")
    .any(it => it.contains("above_ms,up_to_ms,uploads,at_least,at_most"))
}

test "bad lines are listed until they're mended" {
  tab = open_with("edges 1s\n0:00 1 x\n0:01 1 2")
  expect shown(tab, ".problems li") == ["Line 2: “x” isn't a whole number."]
  tab.type("Snapshots", "edges 1s\n" + "0:00 1\n".repeat(7))
  expect shown(tab, ".problems li").last() == "And 2 more."
  tab.type("Snapshots", "edges 1s\n0:00 1 2")
  expect shown(tab, ".problems li") == []
}
