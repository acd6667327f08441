// Sorts the snapshots into each histogram's history, and splits that wherever its edges change.
import ../reading/snapshot { Gap, Layout, Problem, Sighting, Snapshot }
import ../rules/counters { Seconds }
import ../rules/selection { Selection }
import ./arrivals { Schedule, schedules_of }
import ./clocks { place_in_time }
import ./unticked { is_same_unless_unticked }

part proofs/histories

// A table's row may be set apart from the scrapes that have its name. It then keeps its card's
// number, which is for cards.stet to give and to read.
pub data Timed { at: Seconds, snapshot: Snapshot, is_apart: Bool = false, kept_number: Int? = none }

fn Timed.history_name(self) -> Text {
  if @is_apart { "{@snapshot.histogram} (table)" } else { @snapshot.histogram }
}

// Each run has the snapshots that were taken with one set of edges, and none is empty.
pub data History {
  name: Text,
  server: Text,
  runs: List<List<Timed>>,
  // By a snapshot's time, the scrape just before it in which the histogram stood at zero.
  arrivals: Map<Seconds, Seconds>,
  // Whether it has clock times with no date, and sorting moved any of its snapshots.
  is_order_in_doubt: Bool,
}

// A run's edges, with their unit if any of its snapshots gives that.
pub fn layout_of(run: [Timed]) -> read Layout {
  run[run.find_where(it => it.snapshot.layout.unit is not none) else 0].snapshot.layout
}

// A paste's snapshots, placed in time. Only `unticked` has anything that an unticked name counted.
pub data Placed { counted: List<Timed>, unticked: List<Timed>, schedules: Map<Text, Schedule> }

pub fn place(snapshots: [Snapshot], selection: Selection) -> Placed {
  claim result.counted.size + result.unticked.size == snapshots.size
  claim every timed in result.counted { not is_unticked(timed.snapshot, selection) }
  claim every timed in result.unticked { is_unticked(timed.snapshot, selection) }

  sightings = sightings_of(snapshots)
  times = place_in_time(sightings)
  all = with_times(snapshots, times)
  Placed {
    counted: counted_in(all, selection),
    unticked: all.filter(it => not selection.lets_in(it.snapshot.metric)),
    schedules: schedules_of(sightings, times, selection),
  }
}

pub spec fn is_unticked(snapshot: Snapshot, selection: Selection) -> Bool {
  snapshot.metric is some(name) and not selection.counts(name)
}

fn sightings_of(snapshots: [Snapshot]) -> List<Sighting> {
  snapshots.map(it => Sighting { server: it.server, metric: it.metric, stamp: it.stamp })
}

fn with_times(snapshots: [Snapshot], times: [Seconds]) -> List<Timed> {
  List.filled_by(snapshots.size, i => Timed { at: times[i], snapshot: snapshots[i] })
}

fn counted_in(all: [Timed], selection: Selection) -> List<Timed> {
  all.filter(it => selection.lets_in(it.snapshot.metric))
}

// A table and scrapes with the same name are one history, unless the table was set apart.
pub fn histories(
  snapshots: [Timed],
  take schedules: Map<Text, Schedule>,
  take gaps: Map<Text, List<Gap>>,
  edit problems: List<Problem>,
) -> List<History> {
  var groups =
    without_untimed(snapshots, edit gaps, edit problems).group_by(it => it.history_name())
  var reordered = Set<Text>()
  for name, edit own in groups {
    if own.any(it => it.snapshot.stamp is :clock(_)) and not own.map(it => it.at).is_sorted() {
      reordered.add(name)
    }

    own = without_repeats(own.sorted_by(it => it.at), edit problems)
    if edit schedules.get(server_of(own)) is some(schedule) { schedule.note_falls(own) }
  }

  groups.map((name, own) => History {
    name,
    server: server_of(own),
    runs: split_runs(without_partial(own, edit problems)),
    arrivals: schedules.get(server_of(own))?.arrivals(own, gaps.get(name) else []) else Map(),
    is_order_in_doubt: reordered.has(name),
  })
}

fn server_of(own: [Timed]) -> Text {
  (own.first_where(it => it.snapshot.is_scraped()) else own[0]).snapshot.server
}

// Among a server's other snapshots, one with no time could be anywhere. If it were put in the wrong
// place, its totals would seem to fall, and would be counted again.
fn without_untimed(
  snapshots: [Timed],
  edit gaps: Map<Text, List<Gap>>,
  edit problems: List<Problem>,
) -> List<Timed> {
  timed_servers = Set.of(
    snapshots.filter(it => it.snapshot.stamp != :missing).map(it => Text(it.snapshot.server))
  )

  var kept = List<Timed>()
  for timed in snapshots {
    snapshot = timed.snapshot
    if snapshot.stamp == :missing and timed_servers.has(snapshot.server) {
      message = "This snapshot needs a time, such as “@ 14:05” above it, since its server's others have one."
      problems.push(Problem { line: snapshot.line, message })
      gaps.get_or_insert(snapshot.histogram, []).push(Gap { line: snapshot.line, stamp: none })
    } else {
      kept.push(timed)
    }
  }

  kept
}

fn without_repeats(in_order: [Timed], edit problems: List<Problem>) -> List<Timed> {
  var kept = List<Timed>()
  for timed in in_order {
    if kept.last() is some(last) and last.at == timed.at {
      message = "{timed.snapshot.histogram} already has a snapshot for this time, on line {last.snapshot.line}."
      problems.push(Problem { line: timed.snapshot.line, message })
    } else {
      kept.push(timed)
    }
  }

  kept
}

// A scrape that has lost a line would pass for a change of edges, and so for a restart, and all of
// the server's running totals would be counted again.
fn without_partial(in_order: [Timed], edit problems: List<Problem>) -> List<Timed> {
  var kept = List<Timed>()
  for i, timed in in_order {
    layout = timed.snapshot.layout
    beside =
      [i - 1, i + 1].filter(at => 0 <= at < in_order.size).map(at => in_order[at].snapshot.layout)
    if not beside.has(layout) and beside.any(other => is_part_of(layout, other)) {
      message = "This scrape lacks some of the buckets of the one beside it."
      problems.push(Problem { line: timed.snapshot.line, message })
    } else {
      kept.push(timed)
    }
  }

  kept
}

fn is_part_of(part: Layout, whole: Layout) -> Bool {
  part.format == :prometheus
    and whole.format == :prometheus
    and part.edges.all(edge => whole.edges.has(edge))
}

fn split_runs(in_order: [Timed]) -> List<List<Timed>> {
  // Each snapshot is compared with the first in its run that gives a unit, if there's been one.
  var runs = List<List<Timed>>(), model = 0
  for i, timed in in_order {
    (known, layout) = (in_order[model].snapshot.layout, timed.snapshot.layout)
    if edit runs.last() is some(run) and are_alike(known, layout) {
      run.push(timed)
      if known.unit is none { model = i }
    } else {
      runs.push([timed])
      model = i
    }
  }

  runs
}

// The same edges may be written once in seconds and once in milliseconds, or once with no unit.
fn are_alike(a: Layout, b: Layout) -> Bool {
  if a.format != b.format { return false }
  if a.unit is some(a_unit) and b.unit is some(b_unit) { return a.nanos(a_unit) == b.nanos(b_unit) }
  a.edges == b.edges
}
