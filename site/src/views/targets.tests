import test_tabs { BrowserTab, css }

import ../tests/helpers/page_helpers { open_small, open_with, shown }

with test_tabs

fn add(tab: BrowserTab, share: Str, limit: Str) {
  tab.type("Share of uploads", share)
  tab.type("Time limit", limit)
  tab.click("Add target")
}

fn without_targets() -> BrowserTab {
  tab = open_small()
  for _ in 0..3 { tab.click(css(".targets li:first-child button")) }
  tab
}

test "each verdict is given with the figures behind it" {
  tab = without_targets()
  add(tab, "80", "0.5s")
  add(tab, "90", "300 ms")
  add(tab, "90%", "200ms")
  add(tab, "71", "100ms")
  expect shown(tab, ".targets .goal")
    == ["80% within 500 ms", "90% within 300 ms", "90% within 200 ms", "71% within 100 ms"]

  expect shown(tab, ".targets .badge") == ["Met", "Can't tell", "Missed", "Missed"]
  expect shown(tab, ".targets .reason")[..3] == [
    "At least 80% were in time, even if each was as slow as its bucket allows.",
    "From 70% to 99.5% were in time. It needs 40 of the 59 uploads that could be on either side. "
      + "An edge at 300 ms in the “100 ms – 1 s” bucket on old would settle 39 of them.",
    "At most 89.5% were in time. It allows 20 uploads to be slower, but at least 21 were.",
  ]

  expect tab.count(css(".pins .verdict-met")) == 1 and tab.count(css(".pins .verdict-missed")) == 2
}

test "a target that's incomplete or repeated is refused, with a reason" {
  tab = without_targets()
  add(tab, "", "1s")
  expect tab.is_visible("Give a share from 0.001 to 100, such as 99.5.")
  add(tab, "99", "2")
  expect tab.is_visible("Give a time with its unit, such as 800 ms or 2 s.")
  add(tab, "99", "2s")
  add(tab, "99", "2000ms")
  expect tab.is_visible("That target is already in the list.")
  expect shown(tab, ".targets .goal") == ["99% within 2 s"]
}

test "a double click removes one target, and not the next as well" {
  tab = open_small()
  tab.double_click(css(".targets li:first-child button"))
  expect tab.count(css(".targets li")) == 2
}

// Presses the only pin, and moves it to 50% within 1 s.
fn start_drag(tab: BrowserTab) {
  plot = tab.bounding_box(css(".plot"))
  tab.hover(css(".pins .pin"))
  tab.pointer_down()
  tab.point_at(css(".plot"), plot.width * 0.812, plot.height * 0.768)
}

test "dragging a pin changes its target, until it's let go" {
  tab = without_targets()
  add(tab, "90", "123ms")
  start_drag(tab)
  tab.pointer_up()
  tab.point_at(css(".plot"), 50.0, 50.0)
  expect shown(tab, ".targets .goal") == ["50% within 1 s"]
    and shown(tab, ".targets .badge") == ["Met"]
}

test "a click on a pin, or a drag that's escaped, leaves its target alone" {
  tab = without_targets()
  add(tab, "90", "123ms")
  tab.click(css(".pins .pin"))
  expect shown(tab, ".targets .goal") == ["90% within 123 ms"]
  start_drag(tab)
  tab.press("escape")
  tab.point_at(css(".plot"), 50.0, 50.0)
  tab.pointer_up()
  expect shown(tab, ".targets .goal") == ["90% within 123 ms"]
}

test "a pin stands at its target's time and share" {
  tab = without_targets()
  add(tab, "80", "500ms")
  (plot, pin) = (tab.bounding_box(css(".plot")), tab.bounding_box(css(".pins .pin")))
  expect ((pin.x + pin.width / 2.0 - plot.x) / plot.width).is_near(0.624, 0.005)
  expect ((pin.y + pin.height / 2.0 - plot.y) / plot.height).is_near(0.660, 0.005)
}

test "the shares in a verdict are rounded outward" {
  tab = open_with("edges 1s 5s\n4 2 1")
  add(tab, "70", "2s")
  expect shown(tab, ".targets .reason")[3]
    == "From 57.14% to 85.72% were in time. It needs 1 of the 2 uploads that could be on either side. "
      + "An edge at 2 s in the “1 s – 5 s” bucket on server 1 would settle all of them."
}

test "a verdict that rests on a guess says so, until the guess is settled" {
  tab = open_with("server a\nedges 1s 5s\n1 1 1")
  expect shown(tab, ".targets .badge")[0] == "Met" and tab.count(css(".proviso")) == 3
  tab.type("Rows of a", "Separate counts")
  expect shown(tab, ".targets .badge")[0] == "Missed" and tab.count(css(".proviso")) == 0
}
