// The window's ends are moved, and the paste is edited, in any order.
import json

import ./reading/paste { read_paste }
import ./stages/sources { take_in }
import ./stages/stops { usual_stretch }

// Since the first hour that a snapshot can have, which may be on the day before the others.
type Hour = Int where 0 <= it <= 11
type HourOfDay = Int where 0 <= it <= 23
type Act = paste(hours: List<Hour>, has_dates: Bool) | move_start(u8) | move_end(u8) | reload

fn table_of(hours: [Int], has_dates: Bool) -> Text {
  rows = hours.map(hour => {
    date: Text = if has_dates { "2027-01-0{hour / 24 + 1}T" } else { "" }
    "{date}{(hour % 24).zero_pad(2)}:00 {hour} {hour}\n"
  })

  "le 1s\n{rows.join("")}"
}

fn usual_of(work: Work) -> Stretch {
  usual_stretch(take_in(read_paste(work.text), Map(), Map()).sources)
}

// What the engineer has pasted and moved, in real hours. "The start" is -1.
data Truth { hours: List<Int> = [], start: Int? = none, end: Int? = none }

fn Truth.stops(self) -> List<Int> {
  Set.of(@hours + [@start else -1, @end else -1, -1]).keys().sorted()
}

fn Truth.window(self) -> (Int, Int) {
  usual_start = if @hours.size > 1 { @hours[0] } else { -1 }
  start = @start else min(usual_start, @end else usual_start)
  (start, @end else max(@hours.last() else -1, start))
}

test "an end that was moved keeps its time, and the other follows the paste" (
  origin: HourOfDay,
  acts: List<Act>,
) {
  var work = Work {}, truth = Truth {}
  for act in acts {
    (usual, stops) = (usual_of(work), truth.stops())
    shown = work.stretch_in(usual)
    match act {
      :paste(hours, has_dates) => {
        truth.hours = Set.of(hours.map(hour => Int(origin) + hour)).keys().sorted()
        work.text = table_of(truth.hours, has_dates)
      }
      // There's no slider without a snapshot.
      :move_start(_) | :move_end(_) if truth.hours.is_empty() => {}
      :move_start(pick) => {
        stop = Int(pick) % (shown.last + 1)
        if stop != shown.first { truth.start = stops[stop] }
        work.choose_window(usual, stop, shown.last)
      }
      :move_end(pick) => {
        stop = shown.first + Int(pick) % (stops.size - shown.first)
        if stop != shown.last { truth.end = stops[stop] }
        work.choose_window(usual, shown.first, stop)
      }
      :reload => work = json.decode<Work>(json.encode(work))
    }

    // The stops are in order and under a day apart, so their clock times tell them apart.
    now = work.stretch_in(usual_of(work))
    expect now.times.map(at => at.floor_mod(86_400) / 3600) == truth.stops()[1..].map(it => it % 24)
    expect (now.times.last() else 0) - (now.times.first() else 0) < 86_400
    expect (truth.stops()[now.first], truth.stops()[now.last]) == truth.window()
  }
}
