import test_tabs { css }

import ../tests/helpers/page_helpers { open_small, open_with, shown }

with test_tabs

test "the buckets are ranked by their uploads times their part of the range" {
  tab = open_small()

  // From 200 ms to 1 s, that's 39 × 800 and 20 × 300.
  expect shown(tab, ".culprits tbody td")
    == ["old", "100 ms – 1 s", "39", "84%", "new", "200 ms – 500 ms", "20", "16%"]
  expect shown(tab, ".basis")[0]
    .ends_with("The most doubt comes from the “100 ms – 1 s” bucket on old.")
  expect tab.attribute(css(".bucket.blamed"), "aria-label") == "100\u{a0}ms – 1\u{a0}s: 39 uploads"
}

test "a range with no end is blamed on the overflow" {
  tab = open_small()
  tab.type("Another percentile", "100")
  expect shown(tab, ".culprits tbody td") == ["old", "over 1 s", "1", "100%"]
}

test "only the worst five are listed, and the rest are summed up" {
  tab = open_with("edges 1s\n3 0\n".repeat(8))
  expect tab.count(css(".culprits .blame")) == 5
  expect shown(tab, ".remainder") == ["The other 38% is in 3 more buckets."]
}

test "a bucket's bar is as long as its share of the doubt" {
  tab = open_small()
  tab.resize(1360, 860)
  track = ".culprits tbody tr:has(.server-0) .track"
  expect (tab.bounding_box(css("{track} span")).width / tab.bounding_box(css(track)).width).is_near(
    0.84,
    0.01,
  )
}
