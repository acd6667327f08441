import test_tabs { css }

import ../tests/helpers/page_helpers { ledger, open_with, shown }

with test_tabs

// Server a serves 10, 4 and 20 uploads in its steps, with a restart, and b serves 300 in one.
const history = """
  server a
  le 1s
  0:00 90 100
  0:10 99 110
  0:20 4 4 restart
  0:30 4 24
  server b
  le 2s
  0:00 1000 1000
  0:30 1300 1300
  """

test "a restart is listed, and adds only what was counted after it" {
  tab = open_with(history)
  expect shown(tab, ".restarts li")
    == ["a restarted between 00:10 and 00:20, then counted 4 uploads."]
  expect tab.count(css(".history .restart")) == 1 and tab.is_visible("00:00 to 00:30")
  expect ledger(tab)
    == ["Accepted", "334", "Before a server's first snapshot", "1,100", "Counted in all", "1,434"]
}

test "a narrower window moves uploads to other headings, and the total stays" {
  tab = open_with(history)
  tab.type("End of the window", "3")
  expect tab.is_visible("00:00 to 00:20") and shown(tab, ".headline mark") == ["over 1 s"]
  expect ledger(tab)[..2] == ["Accepted", "14"]
  expect ledger(tab)[4..]
    == ["Outside the window", "20", "Only partly in the window", "300", "Counted in all", "1,434"]
  tab.type("Start of the window", "2")
  expect ledger(tab)[..2] == ["Accepted", "4"] and shown(tab, ".headline mark") == ["1 s or less"]
}

test "the bars show each step's rate and fate" {
  tab = open_with(history)
  tab.type("End of the window", "3")
  expect tab.attribute(css(".history:nth-child(1) .accepted"), "d")
    == "M25.30 100V50H49.70V100ZM50.30 100V80H74.70V100Z"
  expect tab.attribute(css(".history:nth-child(1) .left-out"), "d")
    == "M0.30 100V85H24.70V100ZM75.30 100V0H99.70V100Z"
  expect tab.attribute(css(".history:nth-child(2) .cut"), "d") == "M25.30 100V0H99.70V100Z"
}

test "the window can take in what came before the first snapshots" {
  tab = open_with(history)
  tab.type("Start of the window", "0")
  expect ledger(tab) == ["Accepted", "1,434", "Counted in all", "1,434"]
}

test "an empty window says so, and stays empty while its end is before every snapshot" {
  tab = open_with(history)
  tab.type("End of the window", "1")
  expect tab.is_visible("No uploads were accepted") and tab.count(css(".targets li")) == 0
  tab.type("Snapshots", "le 1s\n1:00 1 1\n1:05 3 3\n1:10 9 9")
  expect ledger(tab)[..2] == ["Accepted", "0"] and tab.is_visible("An empty window")
  tab.type("End of the window", "4")
  expect ledger(tab)[..2] == ["Accepted", "8"] and tab.value("End of the window") == "3"
}

test "the answer names its window, and says if the window cuts through a step" {
  tab = open_with(history)
  tab.click("Confirm: Counting of b")
  expect shown(tab, ".scope") == ["00:00 to 00:30 · 2 servers"] and shown(tab, ".caveat") == []
  tab.type("End of the window", "3")
  expect shown(tab, ".caveat")
    == ["Left out 300 uploads that may have been in the window or outside it. See the window"]
  tab.click("Include b")
  expect shown(tab, ".scope") == ["00:00 to 00:20 · 1 server"] and shown(tab, ".caveat") == []
}

test "a restart's mark is at the start of its step" {
  tab = open_with(history)
  (lane, mark) =
    (tab.bounding_box(css(".history:nth-child(1)")), tab.bounding_box(css(".history .restart")))
  expect ((mark.x + mark.width / 2.0 - lane.x) / lane.width).is_near(0.5, 0.005)
}

test "a change of edges is listed as a restart" {
  tab = open_with("server a\nle 1s\n0:00 5 5\n0:01 8 8\nle 2s\n0:02 2 2")
  expect shown(tab, ".restarts li")
    == ["a (new) came back with new edges between 00:01 and 00:02, then counted 2 uploads."]
}
