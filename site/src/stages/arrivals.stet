// Finds where a scraped histogram stood at zero, from its absence in its server's previous scrape.
import ../reading/snapshot { Gap, Sighting, Stamp }
import ../rules/counters { Seconds }
import ../rules/selection { Selection }
import ./histories { Timed }

// When one server was scraped, which of those scrapes had a counted name, and the times between
// which any of its counted totals fell.
pub type Schedule {
  by_stamp: Map<Stamp, Seconds> = Map(),
  times: List<Seconds> = [],
  counted: List<Seconds> = [],
  falls: List<(Seconds, Seconds)> = [],
}

// Each scraped server's schedule. `times` says when each sighting was.
pub fn schedules_of(
  sightings: [Sighting],
  times: [Seconds],
  selection: Selection,
) -> Map<Text, Schedule> {
  var schedules = Map<Text, Schedule>()
  for i, sighting in sightings {
    if not sighting.is_scraped() { continue }
    edit schedule = schedules.get_or_insert(sighting.server, Schedule {})
    schedule.by_stamp[sighting.stamp] = times[i]
    if selection.lets_in(sighting.metric) { schedule.counted.push(times[i]) }
  }

  for _, edit schedule in schedules {
    schedule.times = schedule.by_stamp.values().sorted()
    schedule.counted.sort()
  }

  schedules
}

// Only a total that falls is sure enough, since a bucket that falls by itself might be a slip.
pub fn Schedule.note_falls(edit self, in_order: [Timed]) {
  totals = in_order.filter_map(it => (it.at, try it.snapshot.scraped_total()))
  for i in 1..totals.size {
    ((from, before), (to, after)) = (totals[i - 1], totals[i])
    if after < before { @falls.push((from, to)) }
  }
}

// For each of one histogram's snapshots that was counted from zero, the time of that zero.
pub fn Schedule.arrivals(self, in_order: [Timed], gaps: [Gap]) -> Map<Seconds, Seconds> {
  var found = Map<Seconds, Seconds>()
  for i, timed in in_order {
    if not timed.snapshot.is_scraped() { continue }
    if in_order.get(i - 1) is some(last) {
      // It isn't missing from a scrape that has only unticked names. Otherwise such a scrape would
      // let any small total that fell bring in all of this one's old uploads.
      previous = last_before(@counted, timed.at) else continue
      if last.at < previous and @was_wiped(last, timed, gaps) { found[timed.at] = previous }
    } else {
      previous = last_before(@times, timed.at) else continue
      if not gaps.any(gap => @is_before(gap, timed)) { found[timed.at] = previous }
    }
  }

  found
}

fn last_before(in_order: [Seconds], time: Seconds) -> Seconds? {
  in_order.get(in_order.partition_point(at => at < time) - 1).map(at => at)
}

// With no restart to explain it, a missing histogram may just have been trimmed from the paste.
fn Schedule.was_wiped(self, last: Timed, next: Timed, gaps: [Gap]) -> Bool {
  @falls.any(((from, to)) => last.at <= from and to <= next.at)
    and not gaps.any(gap => @is_before(gap, last) != @is_before(gap, next))
}

// Lines that belong to no known scrape are earlier if they're higher up.
fn Schedule.is_before(self, gap: Gap, timed: Timed) -> Bool {
  if gap.stamp is some(stamp) and @by_stamp.get(stamp) is some(at) { return at < timed.at }
  gap.line < timed.snapshot.line
}
