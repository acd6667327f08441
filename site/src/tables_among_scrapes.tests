// A dashboard's table has rows between two of its server's scrapes.
import test_tabs

import ./answer_helpers { intake_of, outcome_of, warnings_of }
import ./group_helpers { open_grouped }
import ./page_helpers { outcome, shown }
import ./scrape_helpers { histogram, scrape_at, web_1 }
import ./stages/sources { Choices, Intake }
import ./work { Work }

const scrapes = scrape_at("13:55", [histogram(web_1, "20000 20000 20000")])
  + scrape_at("14:20", [histogram(web_1, "20180 20192 20200")])

const intervals = "14:00 40 9 1\n14:05 38 10 2\n14:10 41 6 3\n14:15 39 9 2\n"

fn table_of(first_edge: Int, rows: Str) -> Text {
  "server web-1\nedges ms {first_edge} 3000 inf\n{rows}"
}

fn restarts_in(intake: Intake) -> Int {
  intake.series().sum(series => series.steps.count(step => step.follows_restart()))
}

test "a table of counts per interval is a histogram of its own, whatever its edges" {
  intake = intake_of(Work { text: scrapes + table_of(each(500, 1000), intervals) })
  expect outcome_of(intake) == "350 | Missed"
  expect intake.sources.size == 2 and restarts_in(intake) == 0
  expect warnings_of(intake) == [
    "Uploads may be counted twice, since a table overlaps its server's scrapes: web-1.",
    "Left out uploads that may belong in the window, since a server's first snapshot came after it "
      + "opened: web-1 at 14:00 (50 uploads).",
  ]
}

test "with the table switched off, the scrapes answer by themselves" with test_tabs {
  set_time_limit(120s)
  tab = open_grouped(scrapes + table_of(500, intervals), "Nothing")
  expect outcome(tab) == "350 | Missed" and tab.is_visible("0 restarts")
  expect shown(tab, ".sources .title b") == ["web-1", "web-1 (table)"]
  tab.click("Include web-1 (table)")
  expect outcome(tab) == "200 | Missed" and shown(tab, ".caveat") == []
}
