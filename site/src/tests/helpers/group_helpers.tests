// A fleet with a slow canary, and ways to read its breakdown off the page.
import test_tabs { BrowserTab, css }

import ./page_helpers { open_with_one_target, shown }
import ./scrape_helpers { histogram, scrape_at, statuses, web_1 }

// Each histogram has its labels' counts at 14:05, and had none at 14:00.
pub fn from_zero(all: [(Text, Text)]) -> Text {
  scrape_at("14:00", all.map(((labels, _)) => histogram(labels, "0 0 0")))
    + scrape_at("14:05", all.map(((labels, counts)) => histogram(labels, counts)))
}

pub fn release(server: Str, version: Str) -> Text { "instance=\"{server}\",version=\"{version}\"" }

pub fn without_canary() -> Text {
  from_zero([
    (release("web-1", "1.8"), "9000 10000 10000"),
    (release("web-2", "1.8"), "4500 5000 5000"),
  ])
}

pub fn with_canary() -> Text {
  without_canary() + from_zero([(release("web-3", "1.9"), "60 80 100")])
}

// Only its successes show that it restarted.
pub fn restarted_statuses() -> Text {
  scrape_at("14:00", statuses(web_1, "9000 10000 10000", "0 0 20"))
    + scrape_at("14:05", statuses(web_1, "90 100 100", "0 0 20"))
}

// Twelve slow servers, and a big one that hides them.
pub fn thirteen_servers() -> Text {
  slow: List<(Text, Text)> =
    List.filled_by(12, i => ("instance=\"s{(12 - i).zero_pad(2)}\"", "60 80 100"))
  from_zero(slow + [(`instance="big"`, "90000 100000 100000")])
}

pub fn open_grouped(text: Str, grouping: Str) -> BrowserTab {
  tab = open_with_one_target(text)
  tab.type("Group by", grouping)
  tab
}

// What each row of the breakdown says, without its buttons.
pub fn rows(tab: BrowserTab) -> List<Text> {
  List.filled_by(tab.count(css(".breakdown .name")), at => {
    parts = ":is(.name, .uploads, .range, .comparison, .badge, .proviso)"
    shown(tab, ".breakdown tbody tr:nth-child({at + 1}) {parts}").join(" | ")
  })
}

pub fn choices(tab: BrowserTab) -> List<Text> { shown(tab, ".group-bar option") }
