// The window's ends are moved, and the paste is edited.
import test_tabs { BrowserTab, open_tab }

import ../examples { Example }
import ../old_work { brought_up_to_date }
import ../rules/selection { Ticks }
import ../tests/helpers/answer_helpers { intake_of }
import ../tests/helpers/page_helpers { drop_texts, ledger, paste_over, shown, verdict }
import ../tests/helpers/scrape_helpers { incident_scrapes, queries, scrape_at }
import ../work { Work }

fn open_at_incident() -> BrowserTab {
  tab = open_tab("/")
  paste_over(tab, incident_scrapes([0, 1, 2]))
  tab.type("Start of the window", "2")
  tab
}

// The window, the accepted uploads and the verdict.
fn answer(tab: BrowserTab) -> List<Text> {
  [shown(tab, "#window .outcome")[0], ledger(tab)[1], verdict(tab).cut(':').0]
}

test "a start that was moved outlasts the next scrape and a reload, while the end follows"
    with test_tabs {
  set_time_limit(120s)
  tab = open_at_incident()
  expect answer(tab) == ["14:05 to 14:10", "100", "Missed"]
  paste_over(tab, incident_scrapes([0, 1, 2, 3]))
  expect answer(tab) == ["14:05 to 14:15", "200", "Missed"]
  tab.reload()
  expect answer(tab) == ["14:05 to 14:15", "200", "Missed"]
}

test "a start that was moved keeps its time when its scrape is deleted" with test_tabs {
  set_time_limit(120s)
  tab = open_at_incident()
  paste_over(tab, incident_scrapes([0, 2, 3]))
  expect answer(tab) == ["14:05 to 14:15", "100", "Met"]
  expect shown(tab, ".caveat")
    == ["Left out 10,100 uploads that may have been in the window or outside it. See the window"]
}

test "a thumb that leaves a stop with no snapshot shows where it has gone" with test_tabs {
  set_time_limit(120s)
  tab = open_tab("/")
  paste_over(tab, incident_scrapes([0, 1, 2]))
  tab.type("End of the window", "2")
  paste_over(tab, incident_scrapes([0, 2, 3]))
  tab.press_in("End of the window", "right")
  expect answer(tab)[0] == "14:00 to 14:10" and tab.value("End of the window") == "2"
  tab.press_in("End of the window", "right")
  expect answer(tab)[0] == "14:00 to 14:15"
}

test "Clear, Open files and the examples start afresh, and Undo brings the window back"
    with test_tabs {
  set_time_limit(120s)
  tab = open_at_incident()
  match each("Clear", "Open files", "Examples") {
    "Clear" => tab.click("Clear")
    "Examples" => {
      tab.click("Examples")
      tab.click(Example.by_hand.title)
    }
    else => drop_texts(tab, [incident_scrapes([0, 1])])
  }

  paste_over(tab, incident_scrapes([0, 1, 2, 3]))
  expect answer(tab)[0] == "14:00 to 14:15"
  tab.click("Undo")
  expect answer(tab)[0] == "14:05 to 14:10"
}

// Since the first hour that a snapshot can have, which may be on the day before the others.
type Hour = Int where 0 <= it <= 11
type HourOfDay = Int where 0 <= it <= 23
type Act = paste(hours: List<Hour>, has_dates: Bool) | move_start(u8) | move_end(u8) | reload

fn table_of(hours: [Int], has_dates: Bool) -> Text {
  rows = hours.map(hour => {
    date: Text = if has_dates { "2027-01-0{hour / 24 + 1}T" } else { "" }
    "{date}{(hour % 24).zero_pad(2)}:00 {hour} {hour}\n"
  })

  "le 1s\n{rows.join("")}"
}

fn times_of(work: Work) -> PasteTimes { PasteTimes(work.intake().sources) }

// What the engineer has pasted and moved, in real hours. "The start" is -1.
data Truth { hours: List<Int> = [], start: Int? = none, end: Int? = none }

fn Truth.stops(self) -> List<Int> {
  Set.of(@hours + [@start else -1, @end else -1, -1]).keys().sorted()
}

fn Truth.window(self) -> (Int, Int) {
  usual_start = if @hours.size > 1 { @hours[0] } else { -1 }
  start = @start else min(usual_start, @end else usual_start)
  (start, @end else max(@hours.last() else -1, start))
}

test "an end that was moved keeps its time, and the other follows the paste" (
  origin: HourOfDay,
  acts: List<Act>,
) {
  var work = Work {}, truth = Truth {}
  for act in acts {
    (times, stops) = (times_of(work), truth.stops())
    shown = work.ends.stretch_in(times)
    match act {
      :paste(hours, has_dates) => {
        truth.hours = Set.of(hours.map(hour => Int(origin) + hour)).keys().sorted()
        work.text = table_of(truth.hours, has_dates)
      }
      // There's no slider without a snapshot.
      :move_start(_) | :move_end(_) if truth.hours.is_empty() => {}
      :move_start(pick) => {
        stop = Int(pick) % (shown.last + 1)
        if stop != shown.first { truth.start = stops[stop] }
        work.ends = work.ends.moved_to(times, stop, shown.last)
      }
      :move_end(pick) => {
        stop = shown.first + Int(pick) % (stops.size - shown.first)
        if stop != shown.last { truth.end = stops[stop] }
        work.ends = work.ends.moved_to(times, shown.first, stop)
      }
      :reload => work = brought_up_to_date(json.decode<Work>(json.encode(work)))
    }

    // The stops are in order and under a day apart, so their clock times tell them apart.
    now = work.ends.stretch_in(times_of(work))
    expect now.times.map(at => at.floor_mod(86_400) / 3600) == truth.stops()[1..].map(it => it % 24)
    expect (now.times.last() else 0) - (now.times.first() else 0) < 86_400
    expect (truth.stops()[now.first], truth.stops()[now.last]) == truth.window()
  }
}

type Reach = Int where 1 <= it <= 90

// An idle server has the same counts on every day, so it can't show which is which.
fn days_around(hour: Int, before: Reach, after: Reach) -> Text {
  hours = List.filled_by(before + after + 1, i => hour - before + i)
  idle = hours.map(it => "{it % 24}:00 0 0\n").join("")
  "le 1s\n{idle}{table_of(hours, false)}"
}

test "a moved end keeps its day, however a long paste with no dates grows or shrinks" (
  hour: HourOfDay,
  was: (Reach, Reach),
  now: (Reach, Reach),
) {
  var work = Work { text: days_around(96 + hour, was.0, was.1) }
  work.ends = work.ends.moved_to(times_of(work), was.0 + 1, was.0 + was.1 + 1)
  work.text = days_around(96 + hour, now.0, now.1)
  expect work.ends.stretch_in(times_of(work)).first == now.0 + 1
}

test "a moved end with a date stays on that date" {
  var work = Work { text: table_of([1, 2, 3], true) }
  work.ends = work.ends.moved_to(times_of(work), 2, 3)
  work.text = table_of([25, 26, 27], true)
  expect work.ends.stretch_in(times_of(work)).text() == "2027-01-01 02:00 to 2027-01-02 03:00 UTC"
}

test "a moved end that's left on the day before a paste with no dates has no date either" {
  var work = Work { text: table_of([22, 23, 24, 25], false) }
  work.ends = work.ends.moved_to(times_of(work), 2, 4)
  work.text = table_of([24, 25], false)
  expect work.ends.stretch_in(times_of(work)).text() == "23:00 to 01:00 on day 2"
}

test "a moved end finds its date, though only an unticked name was scraped on the first day" {
  text = scrape_at("23:55", [queries("1 1 1")]) + "server a\nle 1s\n0:00 1 1\n0:05 2 2\n0:10 3 3"
  ticks: Ticks = Map.of_pairs([("db_query_seconds", false)])
  (before, after) = (text, text.replace("0:10", "2027-01-09T00:10"))
  ends = Ends {}.moved_to(PasteTimes(intake_of(before, ticks: ticks).sources), 2, 3)
  expect ends.stretch_in(PasteTimes(intake_of(after, ticks: ticks).sources)).text()
    == "00:05 to 00:10 UTC"
}
