// The times at which the window can begin and end.
import json { Json }

import ../rules/counters { Seconds }
import ../rules/window { TimeWindow }
import ./sources { Source }

// Stop 0 is before any snapshot, and each later one is a time in `times`, which has every
// snapshot's. The window runs from stop `first` to stop `last`.
pub data Stretch { times: List<Seconds>, first: Size, last: Size } where first <= last <= times.size

pub Stretch is Json

// The window runs from the first snapshot to the last, unless that would leave out a whole server
// because it has only one.
pub fn usual_stretch(sources: [Source]) -> Stretch {
  times =
    Set.of(sources.flat_map(source => source.series.steps.map(step => step.to))).keys().sorted()
  has_lone_snapshot = sources
    .group_by(source => source.server)
    .any((_, own) => own.sum(source => source.series.steps.size) == 1)

  Stretch { first: if has_lone_snapshot { 0 } else { min(1, times.size) }, last: times.size, times }
}

pub fn Stretch.time_at(self, stop: Int) -> Seconds? { @times.get(stop - 1).map(at => at) }

pub fn Stretch.stop_at(self, time: Seconds?) -> Int {
  at = time else return 0
  @times.partition_point(other => other < at) + 1
}

pub fn Stretch.window(self) -> TimeWindow {
  TimeWindow { from: @time_at(@first), to: @time_at(@last) else Int.min_value() }
}
