import test_tabs { BrowserTab, css }

import ../tests/helpers/page_helpers { open_small, shown }

with test_tabs

fn rows(tab: BrowserTab) -> List<Text> {
  shown(tab, ".distribution tbody td").chunks(4).list().map(cells => cells.join(" | "))
}

test "the table has each common bucket's count and bounds" {
  tab = open_small()
  expect rows(tab) == [
    "up to 100 ms | 100 | 60 | 140",
    "100 ms – 200 ms | 44 | 0 | 119",
    "200 ms – 500 ms | 33 | 20 | 59",
    "500 ms – 1 s | 22 | 0 | 39",
    "over 1 s | 1 | 1 | 1",
  ]

  expect shown(tab, ".sum") == ["The counts add up to 200, which is every accepted upload."]
}

test "a bar is stacked by server, on the same scale as its whisker" {
  tab = open_small()
  pixels = tab.bounding_box(css(".bar:first-child")).height / 140.0
  uploads = [".server-0", ".server-1", ".whisker"].map(part => {
    (tab.bounding_box(css(".bar:first-child {part}")).height / pixels).to_fixed(0)
  })

  expect uploads == ["60", "40", "80"]
  (bar, whisker) =
    (tab.bounding_box(css(".bar:first-child")), tab.bounding_box(css(".bar:first-child .whisker")))
  expect ((bar.y + bar.height - whisker.y - whisker.height) / pixels).to_fixed(0) == "60"
  expect shown(tab, ".bar .edge") == ["100 ms", "200 ms", "500 ms", "1 s"]
}

test "other common edges change the distribution, and not the percentiles" {
  tab = open_small()
  tab.click("Exact")
  expect rows(tab) == ["up to 1 s | 199 | 199 | 199", "over 1 s | 1 | 1 | 1"]
  tab.click("My own")
  tab.type("My own edges", "550 ms")
  expect rows(tab) == ["up to 550 ms | 179 | 160 | 199", "over 550 ms | 21 | 1 | 40"]
  expect shown(tab, ".headline mark") == ["between 200 ms and 1 s"] and shown(tab, ".mistake") == []
}

test "edges that can't be read are explained, and round ones stand in" {
  tab = open_small()
  tab.click("My own")
  tab.type("My own edges", "300 500")
  expect shown(tab, ".mistake")
    == ["Give the edges a unit, as in “300ms 1s 3s”. Until then, the edges are round ones."]
  expect rows(tab).size == 5
}

test "a long table has pages, and its sum covers them all" {
  tab = open_small()
  tab.click("My own")
  tab.type("My own edges", "ms {List.filled_by(30, i => "{i + 1}").join(" ")}")
  expect rows(tab).size == 25
  expect shown(tab, ".sum") == ["The counts add up to 200, which is every accepted upload."]
  tab.click("Next page")
  expect rows(tab).size == 6
}
