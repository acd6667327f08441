// A dashboard's table has rows between two of its server's scrapes.
import test_tabs

import ./stages/recognize { Counting }
import ./stages/sources { Choices, Intake }
import ./tests/helpers/answer_helpers { intake_of, late_warning, outcome_of, warnings_of }
import ./tests/helpers/page_helpers { open_with_one_target, outcome, shown }
import ./tests/helpers/scrape_helpers { histogram, scrape_at, web_1 }
import ./work { Work }

const scrapes = scrape_at("13:55", [histogram(web_1, "20000 20000 20000")])
  + scrape_at("14:20", [histogram(web_1, "20180 20192 20200")])

const intervals = "14:00 40 9 1\n14:05 38 10 2\n14:10 41 6 3\n14:15 39 9 2\n"

fn table_of(first_edge: Int, rows: Str) -> Text {
  "server web-1\nedges ms {first_edge} 3000 inf\n{rows}"
}

fn restarts_in(intake: Intake) -> Int {
  intake.series().sum(series => series.steps.count(step => step.follows_restart()))
}

test "a table of counts per interval is a histogram of its own, whatever its edges" {
  intake = intake_of(scrapes + table_of(each(500, 1000), intervals))
  expect outcome_of(intake) == "350 | Missed"
  expect intake.sources.size == 2 and restarts_in(intake) == 0
  expect warnings_of(intake) == [
    "Uploads may be counted twice, since a table overlaps its server's scrapes: web-1.",
    late_warning("web-1 at 14:00 (50 uploads)"),
  ]
}

test "with the table switched off, the scrapes answer by themselves" with test_tabs {
  set_time_limit(120s)
  tab = open_with_one_target(scrapes + table_of(500, intervals))
  expect outcome(tab) == "350 | Missed" and tab.is_visible("0 restarts")
  expect shown(tab, ".sources .title b") == ["web-1", "web-1 (table)"]
  tab.click("Include web-1 (table)")
  expect outcome(tab) == "200 | Missed" and shown(tab, ".caveat") == []
}

// Where each card's steps begin, in minutes past 13:00, and what they hold.
fn outline(intake: Intake) -> List<Text> {
  intake.sources.map(source => {
    steps = source.series.steps.map(step => {
      "{step.from.map(at => "{at / 60 - 780}") else "?"}: {step.total()}"
    })

    "{source.name} = {steps.join(", ")}"
  })
}

const running = "14:00 20040 9 1\n14:05 20078 10 2\n14:10 20119 11 3\n"

test "a table of running totals still carries on from one scrape to the next" {
  expect outline(intake_of(scrapes + table_of(1000, running))) == [
    "web-1 (edges 1) = ?: 20000",
    "web-1 (edges 2) = 55: 50, 60: 40, 65: 43",
    "web-1 (edges 3) = 70: 67",
  ]
}

test "a lone row is set apart if it's less than the scrape before it, with the same edges" {
  expect outline(intake_of(scrapes + table_of(1000, "14:00 40 9 1\n")))
    == ["web-1 = ?: 20000, 55: 200", "web-1 (table) = ?: 50"]
}

test "clear running totals aren't set apart for one row that follows a restart" {
  text = scrape_at("13:55", [histogram(web_1, "20000 20000 20000")])
    + table_of(1000, running + "14:12 20150 11 3\n14:14 5 1 0\n")
    + scrape_at("14:13", [histogram(web_1, "20160 20171 20174")])
    + scrape_at("14:20", [histogram(web_1, "9 10 10")])
  expect intake_of(text).sources.all(it => it.name.starts_with("web-1 (edges"))
}

test "a table of counts per interval that's before or after all the scrapes stays with them" {
  before = table_of(500, "13:00 40 9 1\n13:05 38 10 2\n")
  after = table_of(500, "14:25 40 9 1\n14:30 38 10 2\n")
  expect outline(intake_of(before + scrapes + after)) == [
    "web-1 (edges 1) = ?: 50, 0: 50",
    "web-1 (edges 2) = 5: 20000, 55: 200",
    "web-1 (edges 3) = 80: 50, 85: 50",
  ]
}

test "running totals still lead on to the scrapes, beside a table that's set apart" {
  first_edge = each(500, 1000)
  text =
    table_of(1000, "13:00 19000 0 0\n13:05 19500 0 0\n") + scrapes + table_of(first_edge, intervals)
  expect outline(intake_of(text)) == [
    "web-1 (old) = ?: 19000, 0: 500",
    "web-1 (new) = 5: 500, 55: 200",
    "web-1 (table) = ?: 50, 60: 50, 65: 50, 70: 50",
  ]
}

test "a table is set apart whole, however its rows are spread over headings and among scrapes" {
  rows = intervals.lines().map(row => "{row}\n")
  tables = each(
    table_of(500, intervals),
    rows.map(row => table_of(500, row)).join(""),
    table_of(500, rows[0] + rows[1]) + table_of(500, rows[2] + rows[3]),
  )

  middle =
    ["14:02", "14:10", "14:12"].map(at => scrape_at(at, [histogram(web_1, "20100 20100 20100")]))
  intake = intake_of(scrapes + middle.join("") + tables)
  expect intake.problems == []
    and outline(intake) == [
      "web-1 = ?: 20000, 55: 100, 62: 0, 70: 0, 72: 100",
      "web-1 (table) = ?: 50, 60: 50, 65: 50, 70: 50",
    ]
}

fn choose(edit work: Work, name: Str, chosen: Choices) {
  card = work.intake().sources.first_where(it => it.name == name) else panic("it has a card")
  work.choices[card.id] = chosen
}

test "saying how a table counts moves it in or out, and each card keeps its own choices" {
  var work = Work {
    text: scrapes + table_of(500, "14:00 40 9 1\n") + table_of(1000, "14:25 1 1 1\n"),
  }

  before = outline(work.intake())
  choose(edit work, "web-1 (edges 4)", Choices { is_included: false })
  choose(edit work, "web-1 (edges 2)", Choices { counting: :per_interval })
  expect work.intake().sources.map(it => (Text(it.name), it.series.is_included))
    == [("web-1 (old)", true), ("web-1 (new)", false), ("web-1 (table)", true)]

  choose(edit work, "web-1 (table)", Choices { counting: each<Counting?>(:running, none) })
  expect outline(work.intake()) == before
  expect work.intake().series().map(it => it.is_included) == [true, true, true, false]
}
