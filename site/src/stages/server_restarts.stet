// Carries a restart that a server's busiest histogram shows over to all of its scraped histograms.
import ../reading/snapshot { Snapshot }
import ../rules/bucket { Count }
import ../rules/counters { Seconds }
import ../rules/restarts { Restarts, Totals, has_restarted }
import ./histories { History, Timed }

// Marks each snapshot whose step spans a restart, as a table's row can be marked in the paste.
pub fn mark_restarts(edit all: List<History>, by_server: Map<Text, Restarts>) {
  // Every run of every histogram is marked by its own server's restarts, and by no others.
  claim all.size == (old all).size
    and every i, history in all { is_marked_history(history, (old all)[i], by_server) }

  for at, edit history in all {
    invariant all.size == (old all).size and every i, other in all {
      if i < at {
        is_marked_history(other, (old all)[i], by_server)
      } else {
        identical(other, (old all)[i])
      }
    }

    if by_server.get(history.server) is some(restarts) { mark_runs(edit history.runs, restarts) }
  }
}

fn mark_runs(edit runs: List<List<Timed>>, restarts: Restarts) {
  claim runs.size == (old runs).size
    and every i, run in runs { is_marked_run(run, (old runs)[i], restarts) }

  for edit run in runs { mark_run(edit run, restarts) }
}

spec fn is_marked_history(history: History, was: History, by_server: Map<Text, Restarts>) -> Bool {
  restarts = by_server.get(was.server) else return identical(history, was)
  identical(history, History { ..was, runs: history.runs })
    and history.runs.size == was.runs.size
    and every i, run in history.runs { is_marked_run(run, was.runs[i], restarts) }
}

fn mark_run(edit run: List<Timed>, restarts: Restarts) {
  claim is_marked_run(run, old run, restarts)

  var previous: Seconds? = none
  for i in 0..run.size {
    invariant run.size == (old run).size and previous == last_readable((old run)[..i])

    if run[i].snapshot.scraped_total() is none { continue }
    if previous is some(from) {
      run[i].snapshot.follows_restart = restarts.any_within(from, run[i].at)
    }

    previous = run[i].at
  }
}

spec fn is_marked_run(run: [Timed], was: [Timed], restarts: Restarts) -> Bool {
  run.size == was.size and every i, timed in run { is_marked(timed, was, i, restarts) }
}

// A readable scrape's step runs from the last readable one before it. Nothing else changes.
spec fn is_marked(timed: Timed, was: [Timed], i: Int, restarts: Restarts) -> Bool {
  require 0 <= i < was.size

  if not is_readable(was[i]) { return identical(timed, was[i]) }
  from = last_readable(was[..i]) else return identical(timed, was[i])
  follows_restart = any restart in restarts.between { from <= restart.0 and restart.1 <= was[i].at }
  identical(timed, Timed { ..was[i], snapshot: Snapshot { ..was[i].snapshot, follows_restart } })
}

spec fn is_readable(timed: Timed) -> Bool {
  timed.snapshot.metric is not none and timed.snapshot.counts.is_sorted()
}

spec fn last_readable(run: [Timed]) -> Seconds? {
  last = try run.last()
  if is_readable(last) { last.at } else { last_readable(run[..run.size - 1]) }
}

// It's given just the counted histories. So a scrape that has only unticked names can't hide a
// restart by coming between the two that show it.
pub fn restarts_by_server(all: [History]) -> Map<Text, Restarts> {
  spec scrapes = gather(readings_in(all))
  claim every server, _ in result { scrapes.has(server) }
  claim every server, own in scrapes {
    result.get(server) is some(restarts) and are_restarts_of(restarts, own)
  }

  var found = Map<Text, Restarts>()
  for server, own in gather(readings_in(all)) { found[server] = restarts_in(own) }

  found
}

// What one server's scrapes show together. `sums` has each one's time and the sum of its readable
// totals, in order.
pub data ServerScrapes { restarts: Restarts = Restarts(), sums: List<(Seconds, Int)> = [] }

pub fn scrapes_by_server(
  all: [History],
  restarts: Map<Text, Restarts>,
) -> Map<Text, ServerScrapes> {
  var found = Map<Text, ServerScrapes>()
  for server, own in gather(readings_in(all)) {
    sums = own.map((at, totals) => (at, totals.values().sum())).sorted()
    found[server] = ServerScrapes { restarts: restarts[server], sums }
  }

  found
}

// That of the last scrape before `time`, or zero if there's none.
pub fn ServerScrapes.sum_before(self, time: Seconds) -> Int {
  @sums.get(@sums.partition_point(((at, _)) => at < time) - 1).map(((_, sum)) => sum) else 0
}

// One histogram's total in one scrape.
data Reading { server: Text, at: Seconds, name: Text, total: Count }

fn readings_in(all: [History]) -> List<Reading> {
  all.flat_map(history => history.runs.flat_map(run => run.filter_map(timed => Reading {
    server: history.server,
    at: timed.at,
    name: history.name,
    total: try timed.snapshot.scraped_total(),
  })))
}

// One server's scrapes, by their times.
type Scrapes = Map<Seconds, Totals>

fn gather(readings: [Reading]) -> Map<Text, Scrapes> {
  claim is_gathered(result, readings)

  var scrapes = Map<Text, Scrapes>()
  for i, reading in readings {
    invariant is_gathered(scrapes, readings[..i])

    edit own = scrapes.get_or_insert(reading.server, Map())
    own.get_or_insert(reading.at, Map())[reading.name] = reading.total
  }

  scrapes
}

// Each reading is under its own server, time and name, and nothing else is there.
spec fn is_gathered(scrapes: Map<Text, Scrapes>, readings: [Reading]) -> Bool {
  (every it in readings {
    scrapes.get(it.server) is some(own) and own.get(it.at) is some(totals) and totals.has(it.name)
  })
    and every server, own in scrapes {
      every at, totals in own {
        (any it in readings { it.server == server and it.at == at })
          and every name, total in totals {
            any it in readings {
              it.server == server and it.at == at and it.name == name and it.total == total
            }
          }
      }
    }
}

fn restarts_in(scrapes: Scrapes) -> Restarts {
  claim are_restarts_of(result, scrapes)

  times = scrapes.keys().sorted()
  var found = Restarts()
  for i in 1..times.size {
    invariant every pair in found.between { is_restart(scrapes, pair.0, pair.1) }
    invariant every at in 1..i {
      if is_restart(scrapes, times[at - 1], times[at]) {
        found.between.has((times[at - 1], times[at]))
      }
    }

    (from, to) = (times[i - 1], times[i])
    if has_restarted(scrapes[from], scrapes[to]) { found.add(from, to) }
  }

  // Only neighbors in `times` have no scrape between them, so the loop has tried every pair.
  prove every a in 0..times.size {
    every b in 0..times.size {
      if is_restart(scrapes, times[a], times[b]) { b == a + 1 }
    }
  } by {
    prove scrapes.has(times[a + 1]) and times[a] < times[a + 1]
  }

  found
}

// They're just the pairs of successive scrapes between which the busiest total fell.
spec fn are_restarts_of(restarts: Restarts, scrapes: Scrapes) -> Bool {
  (every pair in restarts.between { is_restart(scrapes, pair.0, pair.1) })
    and every from, _ in scrapes {
      every to, _ in scrapes {
        if is_restart(scrapes, from, to) { restarts.between.has((from, to)) }
      }
    }
}

spec fn is_restart(scrapes: Scrapes, from: Seconds, to: Seconds) -> Bool {
  from < to
    and (every at, _ in scrapes { at <= from or to <= at })
    and scrapes.get(from) is some(before)
    and scrapes.get(to) is some(after)
    and has_restarted(before, after)
}
