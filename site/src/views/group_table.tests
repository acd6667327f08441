import test_tabs { BrowserTab, css, open_tab, wait }

import ../tests/helpers/csv_helpers { exact_csv }
import ../tests/helpers/group_helpers {
  choices, from_zero, open_grouped, release, restarted_statuses, rows, thirteen_servers,
  with_canary, without_canary,
}
import ../tests/helpers/page_helpers { ledger, paste_over, shown }
import ../tests/helpers/scrape_helpers { histogram, scrape_at, web_1 }

with test_tabs

fn comparisons(tab: BrowserTab) -> List<Text> { shown(tab, ".breakdown .comparison") }

test "there's no breakdown until a grouping is chosen" {
  tab = open_tab("/")
  expect tab.value("Group by") == "Nothing" and rows(tab) == []
  before = shown(tab, ".headline, .tile, .targets .badge, .distribution td, .ledger, .outcome")
  tab.type("Group by", "Server")
  expect rows(tab).size == 4
  expect shown(tab, ".headline, .tile, .targets .badge, .distribution td, .ledger, .outcome")
    == before
}

test "a canary that the fleet hides has the first row" {
  tab = open_grouped(with_canary(), "version")
  expect ledger(tab)[..2] == ["Accepted", "15,100"] and shown(tab, ".targets .badge") == ["Met"]
  expect shown(tab, ".misses") == ["But “1.9” misses it."]
  expect rows(tab) == [
    "1.9 | 100 from 1 server | over 3 s | Slower | Missed",
    "1.8 | 15,000 from 2 servers | 1 s – 3 s | Baseline | Met",
  ]
}

test "a restart that one group shows still counts in another" {
  tab = open_grouped(restarted_statuses(), "status")
  expect rows(tab) == [
    "504 | 20 from 1 server | over 3 s | Slower | Missed",
    "200 | 100 from 1 server | 1 s – 3 s | Baseline | Met",
  ]
}

test "an upgraded server is in both versions, until the window leaves one out" {
  (before, after) = (release("web-1", "1.8"), release("web-1", "1.9"))
  text = scrape_at("14:00", [histogram(before, "900 1000 1000")])
    + scrape_at("14:05", [histogram(before, "990 1100 1100")])
    + scrape_at("14:10", [histogram(after, "100 150 200")])
  tab = open_grouped(text, "version")
  expect rows(tab) == [
    "1.9 | 200 from 1 server | over 3 s | Baseline | Missed",
    "1.8 | 100 from 1 server | 1 s – 3 s | Faster | Met",
  ]

  tab.type("Start of the window", "2")
  expect rows(tab) == ["1.9 | 200 from 1 server | over 3 s | Baseline | Missed", "1.8 | No uploads"]
  tab.click("Use as baseline: 1.8")
  expect rows(tab) == ["1.9 | 200 from 1 server | over 3 s | Missed", "1.8 | No uploads | Baseline"]
  expect tab.has_text(css(".breakdown hgroup"), "“1.8”, has no uploads, so nothing is compared")
}

test "tables and empty labels have no version, and an unticked name's labels aren't offered" {
  text = with_canary()
    + from_zero([(release("web-4", ""), "10 10 10")])
    + histogram(web_1 + `,query="find"`, "5 5 5", name: "db_query_seconds")
    + "server old\nle s 1 3 inf\n14:00 0 0 0\n14:05 10 10 10\n"
  tab = open_grouped(text, "Server")
  expect rows(tab) == []
  tab.click("upload_seconds")
  expect choices(tab) == ["Nothing", "Server", "Edges", "version"]
  tab.type("Group by", "version")
  expect rows(tab) == [
    "1.9 | 100 from 1 server | over 3 s | Slower | Missed",
    "1.8 | 15,000 from 2 servers | 1 s – 3 s | Baseline | Met",
    "no version | 20 from 2 servers | 1 s or less | Faster | Met | if the guesses are right",
  ]

  tab.click("Confirm: Counting of old")
  tab.click(css(".folds summary", showing: "1.9"))
  tab.click("Include web-3 1.9")
  expect rows(tab)[1..]
    == ["no version | 20 from 2 servers | 1 s or less | Faster | Met", "1.9 | No uploads"]
  expect shown(tab, ".misses") == []
}

test "ten rows are shown until the rest are asked for" {
  tab = open_grouped(thirteen_servers(), "Server")
  expect ledger(tab)[..2] == ["Accepted", "101,200"] and shown(tab, ".targets .badge") == ["Met"]
  expect shown(tab, ".breakdown .name") == List.filled_by(10, i => "s{(i + 1).zero_pad(2)}")
  expect shown(tab, ".misses") == ["But “s01”, “s02”, “s03” and 9 more miss it."]
  tab.click("Show 3 more")
  expect shown(tab, ".breakdown .name")[9..] == ["s10", "s11", "s12", "big"]
  tab.click("Use as baseline: s01")
  expect comparisons(tab).join(", ") == "Baseline, {"Can't tell, ".repeat(11)}Faster"
}

test "the rest are all shown, however many there are" {
  tab = open_grouped("le 1s\n3 3\n".repeat(40), "Server")
  tab.click("Show 30 more")
  expect tab.count(css(".breakdown .name")) == 40
}

test "a label that's gone stays chosen through a reload, until the paste is cleared" {
  tab = open_grouped(with_canary(), "version")
  paste_over(tab, from_zero([(web_1, "5 5 5")]))
  wait(1s)
  tab.reload()
  expect tab.value("Group by") == "label version"
  expect rows(tab) == ["no version | 5 from 1 server | 1 s or less | Baseline | Met"]
  tab.click("Clear")
  expect tab.value("Group by") == "Nothing" and choices(tab) == ["Nothing", "Server", "Edges"]
}

test "a label can have the name of another grouping" {
  tab = open_grouped(from_zero([(web_1 + `,Edges="odd"`, "5 5 5")]), "label Edges")
  expect shown(tab, ".breakdown .name") == ["odd"]
}

test "groups are compared at the chosen percentile, with the baseline that's picked" {
  tab = open_grouped(with_canary(), "version")
  tab.click(css(".tile", showing: "p90"))
  expect comparisons(tab) == ["Slower by more than 2 s", "Baseline"]
  tab.click(css(".tile", showing: "p50"))
  expect rows(tab) == [
    "1.8 | 15,000 from 2 servers | 1 s or less | Baseline | Met",
    "1.9 | 100 from 1 server | 1 s or less | Can't tell | Missed",
  ]

  tab.type("Another percentile", "99")
  tab.click("Use as baseline: 1.9")
  expect comparisons(tab) == ["Baseline", "Faster"]
  tab.type("Group by", "Server")
  expect shown(tab, ".breakdown :is(.name, .comparison)")
    == ["web-3", "Slower", "web-1", "Baseline", "web-2", "Can't tell"]
  tab.type("Group by", "version")
  expect comparisons(tab) == ["Slower", "Baseline"]
}

test "a picked baseline outlasts a reload, and its own lines" {
  tab = open_grouped(with_canary(), "version")
  tab.click("Use as baseline: 1.9")
  paste_over(tab, without_canary())
  wait(1s)
  tab.reload()
  expect rows(tab)
    == ["1.8 | 15,000 from 2 servers | 1 s – 3 s | Met", "1.9 | No uploads | Baseline"]
  paste_over(tab, with_canary())
  expect comparisons(tab) == ["Baseline", "Faster"]
}

test "the breakdown fits a phone, however long a group's name is" {
  tab = open_grouped(with_canary().replace("1.9", "0123456789abcdef".repeat(4)), "version")
  tab.resize(360, 740)
  expect not tab.overflows_horizontally(css("html"))
  for part in ["table", "tr:first-child .name", "tr:first-child .badge"] {
    box = tab.bounding_box(css(".breakdown {part}"))
    expect box.x + box.width <= 360.0
  }
}

test "dragging a pin changes the groups' verdicts, and doesn't move the chart" {
  tab = open_grouped(with_canary(), "version")
  tab.resize(each(390, 1360), 1600)
  plot = tab.bounding_box(css(".plot"))
  tab.hover(css(".pins .pin"))
  tab.pointer_down()
  tab.point_at(css(".plot"), plot.width * 0.1, plot.height * 0.85)
  expect shown(tab, ".breakdown .badge") == ["Can't tell", "Can't tell"]
  expect tab.bounding_box(css(".plot")).y == plot.y
}

test "the columns follow the percentile and the targets" {
  tab = open_grouped(with_canary(), "version")
  tab.resize(1360, 900)
  tab.type("Another percentile", "95")
  tab.click("Remove 99% within 3\u{a0}s")
  expect shown(tab, ".breakdown th") == ["version", "Uploads", "p95", "Compared"]
  tab.type("Share of uploads", "99.99")
  tab.type("Time limit", "250 ms")
  tab.click("Add target")
  expect shown(tab, ".breakdown tr:first-child .verdicts") == ["99.99% within 250 ms Missed"]
  expect not tab.overflows_horizontally(css(".breakdown tr:first-child .goal"))
}

test "a seventh group has the first one's color, and no other does" {
  set_time_limit(120s)
  numbers = List.filled_by(7, i => i + 1)
  csvs = numbers.map(n => "server s{n}\n{exact_csv(100, 0, 0)}")
  versions = numbers.map(n => histogram(release("web-1", "{n}"), "100 100 100"))
  (parts, grouping, sharing) = each<(List<Text>, Text, List<Text>)>(
    (csvs, "Server", ["s1", "s7"]),
    (versions, "version", ["1", "7"]),
  )

  tab = open_grouped(parts.join(""), grouping)
  expect shown(tab, ".breakdown .swatch.server-0") == sharing
  for color in 1..6 {
    expect tab.count(css(".breakdown .swatch.server-{color}")) == 1
  }
}
