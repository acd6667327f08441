import test_tabs

import ../tests/helpers/page_helpers { open_small, open_with, shown }

with test_tabs

test "each percentile's range is shown, and picking one changes the headline" {
  tab = open_small()
  expect shown(tab, "button.tile")
    == ["p50 up to 200 ms", "p90 200 ms – 1 s", "p99 200 ms – 1 s", "p99.9 over 1 s"]

  expect shown(tab, ".headline") == ["The time that 99% of uploads beat is between 200 ms and 1 s."]
  tab.click(test_tabs.css("button.tile:nth-child(1)"))
  expect shown(tab, ".headline") == ["The time that 50% of uploads beat is 200 ms or less."]
  tab.click(test_tabs.css("button.tile:nth-child(4)"))
  expect shown(tab, ".headline")
    == ["The time that 99.9% of uploads beat is over 1 s, with no upper limit."]
}

test "another percentile can be typed, and a wrong one changes nothing" {
  tab = open_small()
  tab.type("Another percentile", "80")
  expect shown(tab, ".own b") == ["100 ms – 500 ms"]
  tab.type("Another percentile", "0")
  expect tab.is_visible("0.001 to 100")
  expect shown(tab, ".headline")
    == ["The time that 80% of uploads beat is between 100 ms and 500 ms."]
}

test "a range with awkward edges is rounded outward" {
  tab = open_with("edges us 1048576 4194304\n0 5 0")
  expect shown(tab, ".headline mark") == ["between 1.048 s and 4.195 s"]
  expect shown(tab, "button.tile")[0] == "p50 1.048 s – 4.195 s"
}
