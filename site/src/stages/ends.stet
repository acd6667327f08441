// The ends of the window that the engineer has moved, which keep their times as the paste changes.
import json { Json }

import ../rules/counters { Seconds }
import ./clocks { Period, day }
import ./landmarks { Landmark, LandmarkKey }
import ./sources { Source }
import ./stops { Stretch, usual_stretch }

// With no time, it's at "The start".
pub data End { at: Seconds? }

// An end that hasn't been moved is none. The rest is about the paste in which one was last moved.
pub data Ends {
  first: End? = none,
  last: End? = none,
  period: Period? = none,
  landmarks: List<Landmark> = [],
} where are_in_order(first, last)

pub Ends is Json

fn are_in_order(first: End?, last: End?) -> Bool {
  opens = first?.at else return true
  end = last else return true
  end.at is some(closes) and opens <= closes
}

// A sample of the landmarks is enough, and leaves room in the browser's storage for the paste.
const landmarks_kept = 200

// A paste's own window, and its landmarks by their keys. An idle histogram's are left out, since it
// looks the same on every day.
pub type PasteTimes { pub readonly usual: Stretch, landmarks: Map<LandmarkKey, Landmark> }

pub fn PasteTimes.new(sources: [Source]) -> PasteTimes {
  var landmarks = Map<LandmarkKey, Landmark>()
  for source in sources {
    for i in 1..source.landmarks.size {
      found = source.landmarks[i]
      if found.sum != source.landmarks[i - 1].sum { landmarks[found.key()] = found }
    }
  }

  PasteTimes { usual: usual_stretch(sources), landmarks }
}

pub fn Ends.stretch_in(self, paste: PasteTimes) -> Stretch {
  stretch_between(@on_days_of(paste), paste.usual)
}

// The ends after the slider has been set to these stops.
pub fn Ends.moved_to(self, paste: PasteTimes, first: Size, last: Size) -> Ends {
  (ends, shown) = (@on_days_of(paste), @stretch_in(paste))
  all = paste.landmarks.values()
  kept = min(all.size, landmarks_kept)
  Ends {
    first: if first == shown.first { ends.first } else { End { at: shown.time_at(first) } },
    last: if last == shown.last { ends.last } else { End { at: shown.time_at(last) } },
    period: paste.usual.period(),
    landmarks: List.filled_by(kept, i => all[i * all.size / kept]),
  }
}

// A paste with no dates counts its days from its earliest snapshot, so an edit can renumber them.
fn Ends.on_days_of(self, paste: PasteTimes) -> Ends {
  claim is_same_time_of_day(result.first, @first) and is_same_time_of_day(result.last, @last)
  claim if @period?.is_dated() != false and paste.usual.period()?.is_dated() != false {
    result.first == @first and result.last == @last
  }

  (some(was), some(now)) = (@period, paste.usual.period()) else return self
  if was.is_dated() and now.is_dated() { return self }

  // It goes by most of the landmarks, since one may have its like on another day.
  shifts = @landmarks.filter_map(it => (try paste.landmarks.get(it.key())).at - it.at)
  commonest = shifts.max_by(shift => shifts.count(it => it == shift))
  days = (commonest else was.shift_toward(now)) / day
  Ends {
    ..self,
    first: @first.map(end => End { at: end.at.map(at => at + days * day) }),
    last: @last.map(end => End { at: end.at.map(at => at + days * day) }),
  }
}

spec fn is_same_time_of_day(end: End?, was: End?) -> Bool {
  if end?.at is some(at) and was?.at is some(before) {
    (at - before) % day == 0
  } else {
    end == was
  }
}

// A moved end is a stop of its own if no snapshot has its time.
fn stretch_between(ends: Ends, usual: Stretch) -> Stretch {
  spec opens = result.time_at(result.first)
  spec closes = result.time_at(result.last)
  claim if ends.first is some(end) { opens == end.at }
  claim if ends.last is some(end) { closes == end.at }

  // An end that wasn't moved is where it usually is, unless it would pass the other.
  spec usual_opens = usual.time_at(usual.first)
  spec usual_closes = usual.time_at(usual.last)
  claim if ends.first is none {
    opens == if is_in_order(usual_opens, closes) { usual_opens } else { closes }
  }

  claim if ends.last is none {
    closes == if is_in_order(opens, usual_closes) { usual_closes } else { opens }
  }

  from = (ends.first else End { at: usual.time_at(usual.first) }).at
  to = (ends.last else End { at: usual.time_at(usual.last) }).at
  var times = copy usual.times
  if from is some(at) and not times.has(at) { times.push(at) }
  if to is some(at) and not times.has(at) { times.push(at) }
  times.sort()

  stops = Stretch { times, first: 0, last: 0 }
  (first, last) = (stops.stop_at(from), stops.stop_at(to))
  if ends.first is none {
    Stretch { ..stops, first: min(first, last), last }
  } else {
    Stretch { ..stops, first, last: max(first, last) }
  }
}

spec fn is_in_order(from: Seconds?, to: Seconds?) -> Bool {
  opens = from else return true
  to is some(closes) and opens <= closes
}
