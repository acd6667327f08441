// Finds the day of each snapshot that has only a clock time.
import ../reading/snapshot { Sighting }
import ../rules/counters { Seconds }

pub const day = 86_400

// Each server's times follow on from each other, in the order of the paste. A server with no date
// is then moved by whole days, to run alongside the others. A snapshot with no time comes last.
pub fn place_in_time(sightings: [Sighting]) -> List<Seconds> {
  var servers = Map<Text, Timeline>()
  for position, sighting in sightings {
    servers.get_or_insert(sighting.server, Timeline {}).add(position, sighting)
  }

  var times = List<Seconds?>.filled(sightings.size, none), placed: Period? = none
  for timeline in servers.values().sorted_by(it => it.midnight is none) {
    own = timeline.period() else continue
    others = placed else own
    shift = if timeline.midnight is none { own.shift_toward(others) } else { 0 }
    for position, at in timeline.times { times[position] = at + shift }

    placed = Period { from: min(others.from, own.from + shift), to: max(others.to, own.to + shift) }
  }

  // With no dates at all, the earliest is on the first day of 1970.
  whole = placed else Period { from: 0, to: 0 }
  origin = if servers.any((_, it) => it.midnight is not none) { 0 } else { midnight_of(whole.from) }
  times.map(at => (at else whole.to) - origin)
}

fn midnight_of(at: Seconds) -> Seconds { at.floor_div(day) * day }

// One server's snapshots so far.
type Timeline {
  // These are kept by the snapshot's position in the paste.
  times: Map<Int, Seconds> = Map(),
  latest: Seconds? = none,
  // The start of the last day that was given as a date.
  midnight: Seconds? = none,
  // By its clock time, the position of each scrape's first snapshot.
  scrapes: Map<Seconds, Int> = Map(),
}

fn Timeline.add(edit self, position: Int, sighting: Sighting) {
  at = match sighting.stamp {
    :missing => return
    :dated(at) => {
      @note_date(at)
      at
    }
    // All the histograms of one scrape are on the same day.
    :clock(seconds) if sighting.is_scraped() =>
      @times.get(@scrapes.get_or_insert(seconds, position)) else @follow(seconds)
    :clock(seconds) => @follow(seconds)
  }

  @times[position] = at
  @latest = at
}

// A clock that goes back by more than half a day has passed midnight.
fn Timeline.follow(self, seconds: Seconds) -> Seconds {
  at = (@midnight else 0) + seconds
  at + max(((@latest else at) - day / 2 - at).ceil_div(day), 0) * day
}

// The first date also gives the day of the clock times that led up to it.
fn Timeline.note_date(edit self, at: Seconds) {
  if @midnight is none {
    shift = at - @follow(at.floor_mod(day))
    for _, edit earlier in @times { earlier += shift }
  }

  @midnight = midnight_of(at)
}

fn Timeline.period(self) -> Period? {
  times = @times.values()
  Period { from: try times.min(), to: try times.max() }
}

pub data Period { from: Seconds, to: Seconds }

// A paste with no dates begins on the first day of 1970, though its counted snapshots may not.
pub fn Period.is_dated(self) -> Bool { not (0 <= @from < 365 * day) }

// The whole days by which to move it, so that it begins within a day of the others and overlaps
// them the most, or else comes nearest.
pub fn Period.shift_toward(self, others: Period) -> Seconds {
  sooner = midnight_of(others.from - @from)
  later = sooner + day
  if (@overlap(later, others), -later.abs()) > (@overlap(sooner, others), -sooner.abs()) {
    later
  } else {
    sooner
  }
}

// It's negative if there's a gap between them.
fn Period.overlap(self, shift: Seconds, others: Period) -> Seconds {
  min(@to + shift, others.to) - max(@from + shift, others.from)
}
