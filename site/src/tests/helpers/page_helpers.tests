// Steps and questions that the page tests share.
import json
import test_tabs { BrowserTab, css, open_blank_tab, open_tab }

import ../../examples { Example }
import ../../rules/bounds { Target }
import ../../rules/helpers { ms }
import ../../work { Work }

pub fn open_with(text: Str) -> BrowserTab {
  tab = open_tab("/")
  tab.type("Snapshots", text)
  tab
}

// `saved` is the JSON of the work that the browser had kept.
pub fn open_saved(saved: Str) -> BrowserTab {
  tab = open_blank_tab()
  tab.store(:local, "work", saved)
  tab.visit("/")
  tab
}

// That's 99% within 3 s.
pub fn open_with_one_target(text: Str) -> BrowserTab {
  open_saved(json.encode(Work { text, targets: [Target { share: 99_000, limit: ms(3000) }] }))
}

// Opens a file for each text, all together.
pub fn drop_texts(tab: BrowserTab, texts: [Text], as_csvs: Bool = false) {
  (ending, kind) = if as_csvs { ("csv", "text/csv") } else { ("txt", "text/plain") }
  names = List.filled_by(texts.size, i => "{i}.{ending}")
  for i, text in texts { tab.add_file(names[i], kind, text.bytes) }
  tab.drop_files(css(".editor"), names)
}

// It's quicker than typing, for a long text.
pub fn paste_over(tab: BrowserTab, text: Str) {
  tab.press_in("Snapshots", "ctrl+a")
  tab.paste("Snapshots", text)
}

// It has 60, 39 and 1 uploads around edges at 100 ms and 1 s, and 80, 20 and 0 around 200 and 500
// ms.
pub fn open_small() -> BrowserTab { open_with(Example.by_hand.text) }

// The text of each element that matches, with ordinary spaces.
pub fn shown(tab: BrowserTab, selector: Str) -> List<Text> {
  tab.texts(css(selector)).map(text => text.replace("\u{a0}", " "))
}

pub const before_first = "Before a server's first snapshot"

pub fn ledger(tab: BrowserTab) -> List<Text> { shown(tab, ".ledger dt, .ledger dd") }

// What's said of “99% within 3 s”, which is the second of the targets that the page starts with.
pub fn verdict(tab: BrowserTab) -> Text {
  shown(tab, ".targets li:nth-child(2) :is(.badge, .reason)").join(": ")
}

// Whether it's given once beside the answer, and in the report.
pub fn warns_of(tab: BrowserTab, warning: Str) -> Bool {
  tab.click("Copy report")
  shown(tab, ".caveat").count(it => it.starts_with(warning)) == 1
    and tab.copied() is some(report)
    and report.lines().has(warning)
}

// The accepted uploads, and the verdict on each target.
pub fn outcome(tab: BrowserTab) -> Text {
  (ledger(tab)[1..2] + shown(tab, ".targets .badge")).join(" | ")
}
