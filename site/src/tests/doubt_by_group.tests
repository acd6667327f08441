// The doubt, the lanes and the merged distribution, when the answer is grouped.
import test_tabs { css, open_tab }

import ./helpers/group_helpers { from_zero, open_grouped, release, rows, with_canary }
import ./helpers/page_helpers { open_with_one_target, shown }
import ./helpers/scrape_helpers { web_2 }

with test_tabs

fn with_edge(scrapes: Str, edge: Str) -> Text { scrapes.replace(`le="3"`, "le=\"{edge}\"") }

test "a bucket that two servers share leads the doubt once they're grouped" {
  text = with_edge(from_zero([(web_2, "80 100 100")]), "5")
    + from_zero([(`instance="web-3"`, "40 100 100")])
    + "server a\nle ms 1000 5000 inf\n14:00 0 0 0\n14:05 80 100 100\n"
  tab = open_with_one_target(text)
  expect shown(tab, ".culprits tbody td")[..4] == ["web-3", "1 s – 3 s", "60", "43%"]

  tab.type("Group by", "Edges")
  expect rows(tab).size == 2 and shown(tab, ".lane") == ["1 s, 5 s", "1 s, 3 s"]
  expect shown(tab, ".culprits tbody td")
    == ["1 s, 5 s", "1 s – 5 s", "40", "57%", "1 s, 3 s", "1 s – 3 s", "60", "43%"]

  bucket = "the “1 s – 5 s” bucket in the group “1 s, 5 s”"
  expect shown(tab, ".basis")[0].ends_with("The most doubt comes from {bucket}.")
  expect tab.attribute(css(".bucket.blamed"), "aria-label") == "1\u{a0}s – 5\u{a0}s: 40 uploads"
  expect shown(tab, ".targets .badge") == ["Can't tell"]
  expect shown(tab, ".targets .reason")[0].ends_with(
    "the 40 uploads that could be on either side. An edge at 3 s in {bucket} would settle all of them."
  )
}

test "a group has a lane for each set of edges, and a bucket that they share is one culprit" {
  text = from_zero([(release("a", "1"), "10 10 10"), (release("b", "2"), "5 5 5")])
    + with_edge(from_zero([(release("c", "1"), "20 20 20")]), "5")
    + from_zero([(release("d", "1"), "300 301 301")])
  tab = open_grouped(text, "version")
  expect shown(tab, ".culprits tbody td")
    == ["1", "up to 1 s", "330", "99%", "2", "up to 1 s", "5", "1%"]
  expect tab.count(css(".bucket.blamed")) == 2
  tab.press_in(css("summary", text: "Each group's counts"), "enter")
  expect shown(tab, ".counts :is(dt, dd:nth-of-type(-n + 2))").join(" | ")
    == "1 (edges 1) | up to 1 s: 310 uploads | 1 s – 3 s: 1 upload | "
      + "1 (edges 2) | up to 1 s: 20 uploads | 1 s – 5 s: 0 uploads | "
      + "2 | up to 1 s: 5 uploads | 1 s – 3 s: 0 uploads"
}

test "a group's buckets that share only one edge stay apart" {
  text = from_zero([(release("a", "1"), "0 0 10")])
    + with_edge(from_zero([(release("b", "1"), "0 0 30")]), "5")
  expect shown(open_grouped(text, "version"), ".culprits tbody td")
    == ["1", "over 5 s", "30", "75%", "1", "over 3 s", "10", "25%"]
}

test "the merged distribution is colored by group" {
  tab = open_grouped(with_canary(), "version")
  expect shown(tab, ".distribution .swatch") == ["1.8", "1.9"]
  expect shown(tab, ".answer .swatch.server-1") == ["1.9", "1.9", "1.9"]
  height = tab.bounding_box(css(".bar:first-child .layer.server-0")).height
  expect (height / tab.bounding_box(css(".bar:first-child")).height).is_near(
    13_500.0 / 13_560.0,
    0.001,
  )
}

test "grouping doesn't change how the merged counts are rounded" {
  // Each server's one upload is shared out by itself, and is too few to split at 2 s.
  text = from_zero([(release("a", "1"), "0 1 1"), (release("b", "1"), "0 1 1")])
  tab = open_with_one_target(text)
  before = shown(tab, ".distribution td")
  tab.type("Group by", "version")
  expect shown(tab, ".distribution td") == before
}

test "the doubt fits a phone when the groups have long names" {
  tab = open_tab("/")
  tab.type("Group by", "Edges")
  tab.resize(360, 740)
  table = tab.bounding_box(css(".culprits table"))
  expect table.x + table.width <= 360.0 and not tab.overflows_horizontally(css("html"))
  tab.click("Snapshots and stages")
  expect not tab.overflows_horizontally(css("html"))
}
