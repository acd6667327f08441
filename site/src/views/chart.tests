import test_tabs { css, open_tab }

import ../examples { Example }
import ../tests/helpers/page_helpers { open_small, open_with_one_target, shown }

with test_tabs

// The edges at 100, 200, 500 and 1,000 ms are 18.8, 37.6, 62.4 and 81.2 percent of the way across.
test "the band steps through the least and the most that can have finished" {
  tab = open_small()

  // The least are 0%, 30%, 70%, 80% and 99.5%, and the most are 70%, 89.5%, 99.5% twice, and 100%.
  least = "0.0,100.0 18.8,100.0 18.8,83.4 37.6,83.4 37.6,70.2 62.4,70.2 62.4,66.0 81.2,66.0 81.2,35.7 100.0,35.7"
  most = "0.0,70.2 18.8,70.2 18.8,60.2 37.6,60.2 37.6,35.7 62.4,35.7 62.4,35.7 81.2,35.7 81.2,0.0 100.0,0.0"
  expect tab.attribute(css("path.met"), "d") == "M{least} 100.0,100.0 0.0,100.0Z"
  expect tab.attribute(css("path.missed"), "d") == "M{most} 100.0,0.0 0.0,0.0Z"
  expect tab.attribute(css("path.doubt"), "d")
    == "M{least} {most.words().list().reversed().map(it => Text(it)).join(" ")}Z"
}

test "the bracket spans the percentile's range, at its level" {
  tab = open_small()
  test_tabs.wait(1s)
  (plot, bracket) = (tab.bounding_box(css(".plot")), tab.bounding_box(css(".bracket")))
  expect shown(tab, ".bracket") == ["p99: 200 ms – 1 s"]
  expect ((bracket.x - plot.x) / plot.width).is_near(0.376, 0.002)
  expect (bracket.width / plot.width).is_near(0.812 - 0.376, 0.002)
  expect ((bracket.y + bracket.height / 2.0 - plot.y) / plot.height).is_near(0.411, 0.005)
}

test "pointing at a time reads off its bounds" {
  tab = open_small()
  tab.point_at(css(".plot"), tab.bounding_box(css(".plot")).width * 0.486, 20.0)
  expect shown(tab, ".readout") == ["70% to 99.5% within 300 ms"]
  tab.hover(css("h1"))
  expect shown(tab, ".readout") == []
}

test "each server's lane has its own buckets" {
  tab = open_small()
  expect shown(tab, ".lane") == ["old", "new"]
  expect tab.attribute(css(".lane:nth-child(2) .bucket:nth-child(3)"), "aria-label")
    == "200\u{a0}ms – 500\u{a0}ms: 20 uploads"

  (plot, bucket) = (
    tab.bounding_box(css(".plot")),
    tab.bounding_box(css(".lane:nth-child(2) .bucket:nth-child(3)")),
  )
  expect ((bucket.x - plot.x) / plot.width).is_near(0.376, 0.002)
  expect (bucket.width / plot.width).is_near(0.624 - 0.376, 0.002)
}

test "the frame over the lanes spans the percentile's range" {
  tab = open_small()
  (plot, frame) = (tab.bounding_box(css(".plot")), tab.bounding_box(css(".lanes .range")))
  expect ((frame.x - plot.x) / plot.width).is_near(0.376, 0.002)
  expect (frame.width / plot.width).is_near(0.812 - 0.376, 0.002)
}

test "the keyboard can reach each count that a lane shows under the pointer" {
  tab = open_small()
  tab.press_in(css("summary", text: "Each server's counts"), "enter")
  expect shown(tab, ".counts dt, .counts dd") == [
    "old",
    "up to 100 ms: 60 uploads",
    "100 ms – 1 s: 39 uploads",
    "over 1 s: 1 upload",
    "new",
    "up to 200 ms: 80 uploads",
    "200 ms – 500 ms: 20 uploads",
    "over 500 ms: 0 uploads",
  ]
}

test "every tooltip on every example's lanes is in the list of counts" {
  tab = open_tab("/")
  tab.click("Examples")
  tab.click(Example.all[each(0..Example.all.size)].title)
  var tips = List<Text?>()
  for lane in 1..=tab.count(css(".lane")) {
    parts = ".lane:nth-child({lane}) [data-tip]"
    for part in 1..=tab.count(css(parts)) {
      tips.push(tab.attribute(css("{parts}:nth-child({part})"), "data-tip"))
    }
  }

  for summary in tab.texts(css(".answer summary")) {
    tab.press_in(css("summary", text: summary), "enter")
  }

  expect tips.filter_map(tip => tip.map(it => it.replace("\u{a0}", " ")))
    == shown(tab, ".counts dt, .counts dd")
}

test "the range's label stays on the chart, and clear of the pins at its level" {
  set_time_limit(120s)
  (percentile, label) =
    each(("99", "p99: over 3 s"), ("99.99", "p99.99: over 3 s"), ("50", "p50: up to 1 s"))
  tab = open_with_one_target("le 1s 3s\n60 80 100")
  tab.resize(each(360, 1360), 640)
  tab.type("Another percentile", percentile)
  tab.type("Share of uploads", percentile)
  tab.type("Time limit", "2 s")
  tab.click("Add target")
  test_tabs.wait(1s)

  (plot, text) = (tab.bounding_box(css(".plot")), tab.bounding_box(css(".bracket span")))
  pin = tab.bounding_box(css(".pins .pin:last-child"))
  expect shown(tab, ".bracket") == [label] and text.y >= plot.y
  expect text.y + text.height <= pin.y or pin.y + pin.height <= text.y
}
