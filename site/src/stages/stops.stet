// The times at which the window can begin and end, and the servers that began too late for it.
import json { Json }
import time

import ../rules/bucket { Count }
import ../rules/counters { Seconds }
import ../rules/window { TimeWindow, fate }
import ./clocks { Period, day }
import ./sources { Source }

// Stop 0 is before any snapshot, and each later one is a time in `times`, which has every
// snapshot's and each moved end's. The window runs from stop `first` to stop `last`.
pub data Stretch { times: List<Seconds>, first: Size, last: Size } where first <= last <= times.size

pub Stretch is Json

// The window runs from the first snapshot to the last, unless no server has two to take a
// difference from.
pub fn usual_stretch(sources: [Source]) -> Stretch {
  times = snapshot_times(sources).keys().sorted()
  has_steps = sources.chunks_by(source => source.server).any(own => snapshot_times(own).size > 1)
  Stretch { first: if has_steps { 1 } else { 0 }, last: times.size, times }
}

// A server whose first snapshot came after the window opened. Nothing says whether the uploads in
// that snapshot did too.
pub data Latecomer { server: Int, at: Seconds, count: Count }

pub fn latecomers(sources: [Source], window: TimeWindow) -> List<Latecomer> {
  opens = window.from else return []
  var found = List<Latecomer>()

  // A table doesn't say when its server's scraped counts began, or the other way round.
  for group, own in sources.group_by(source => (source.server, source.is_scraped())) {
    at = snapshot_times(own).keys().min() else continue
    count = own.sum(source => {
      step = source.series.steps.first() else return 0
      if step.to == at and fate(step, window, source.series.is_included) == :before_first {
        step.total()
      } else {
        0
      }
    })

    if at > opens and count > 0 { found.push(Latecomer { server: group.0, at, count }) }
  }

  found
}

fn snapshot_times(sources: [Source]) -> Set<Seconds> {
  var times = Set<Seconds>()
  for source in sources {
    for step in source.series.steps {
      times.add(step.to)

      // No other source may have a snapshot from the scrape that this one was absent from.
      if step.kind == :appeared and step.from is some(scraped) { times.add(scraped) }
    }
  }

  times
}

pub fn Stretch.time_at(self, stop: Int) -> Seconds? { @times.get(stop - 1).map(at => at) }

pub fn Stretch.stop_at(self, when: Seconds?) -> Int {
  at = when else return 0
  @times.partition_point(other => other < at) + 1
}

pub fn Stretch.period(self) -> Period? {
  Period { from: try @times.first(), to: try @times.last() }
}

pub fn Stretch.window(self) -> TimeWindow {
  TimeWindow { from: @time_at(@first), to: @time_at(@last) else Int.min_value() }
}

pub fn Stretch.text(self) -> Text {
  if @first == @last { return "An empty window" }
  if @first == 0 and @last == @times.size { return "All that was counted" }
  zone = if @is_dated() { " UTC" } else { "" }
  "{@label(@time_at(@first))} to {@label(@time_at(@last))}{zone}"
}

// Writes a time with just enough detail to tell it from the other stops.
pub fn Stretch.label(self, when: Seconds?) -> Text {
  at = when else return "The start"
  moment = Moment.from_seconds(at)
  now = time.time_of_day(moment)
  var clock = "{now.hour.zero_pad(2)}:{now.minute.zero_pad(2)}"
  if @times.any(other => other % 60 != 0) { clock.add(":{now.second.zero_pad(2)}") }
  if @times.all(other => other.floor_div(day) == at.floor_div(day)) { return clock }
  if @is_dated() { return "{time.date(moment)} {clock}" }
  days = at.floor_div(day) - @times[0].floor_div(day)
  if days == 0 { clock } else { "{clock} on day {days + 1}" }
}

// Times that were pasted with no date begin on the first day of 1970. A moved end may be earlier.
fn Stretch.is_dated(self) -> Bool { not @times.any(at => 0 <= at < day) }
