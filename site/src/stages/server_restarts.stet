// Carries a restart that a server's busiest histogram shows over to all of its scraped histograms.
import ../reading/snapshot { Snapshot }
import ../rules/counters { Seconds }
import ../rules/restarts { Restarts, Totals, has_restarted }
import ./histories { History, Timed }

// Marks each snapshot whose step spans a restart, as a table's row can be marked in the paste.
pub fn mark_restarts(edit all: List<History>, by_server: Map<Text, Restarts>) {
  // Every run of every histogram is marked by its own server's restarts, and by no others.
  claim all.size == (old all).size
    and every i, history in all { is_marked_history(history, (old all)[i], by_server) }

  for at, edit history in all {
    invariant all.size == (old all).size and every i, other in all {
      if i < at {
        is_marked_history(other, (old all)[i], by_server)
      } else {
        identical(other, (old all)[i])
      }
    }

    if by_server.get(history.server) is some(restarts) { mark_runs(edit history.runs, restarts) }
  }
}

fn mark_runs(edit runs: List<List<Timed>>, restarts: Restarts) {
  claim runs.size == (old runs).size
    and every i, run in runs { is_marked_run(run, (old runs)[i], restarts) }

  for at, edit run in runs {
    invariant runs.size == (old runs).size and every i, other in runs {
      if i < at {
        is_marked_run(other, (old runs)[i], restarts)
      } else {
        identical(other, (old runs)[i])
      }
    }

    mark_run(edit run, restarts)
  }
}

spec fn is_marked_history(history: History, was: History, by_server: Map<Text, Restarts>) -> Bool {
  restarts = by_server.get(was.server) else return identical(history, was)
  identical(history, History { ..was, runs: history.runs })
    and history.runs.size == was.runs.size
    and every i, run in history.runs { is_marked_run(run, was.runs[i], restarts) }
}

fn mark_run(edit run: List<Timed>, restarts: Restarts) {
  claim is_marked_run(run, old run, restarts)

  var previous: Seconds? = none
  for i in 0..run.size {
    invariant run.size == (old run).size and previous == last_readable((old run)[..i])
    invariant every at in 0..i { is_marked(run[at], old run, at, restarts) }
    invariant every at in i..run.size { identical(run[at], (old run)[at]) }

    if run[i].snapshot.scraped_total() is none { continue }
    if previous is some(from) {
      run[i].snapshot.follows_restart = restarts.any_within(from, run[i].at)
    }

    previous = run[i].at
  }
}

spec fn is_marked_run(run: [Timed], was: [Timed], restarts: Restarts) -> Bool {
  run.size == was.size and every i, timed in run { is_marked(timed, was, i, restarts) }
}

// A readable scrape's step runs from the last readable one before it. Nothing else changes.
spec fn is_marked(timed: Timed, was: [Timed], i: Int, restarts: Restarts) -> Bool {
  require 0 <= i < was.size

  if not is_readable(was[i]) { return identical(timed, was[i]) }
  from = last_readable(was[..i]) else return identical(timed, was[i])
  follows_restart = any restart in restarts.between { from <= restart.0 and restart.1 <= was[i].at }
  identical(timed, Timed { ..was[i], snapshot: Snapshot { ..was[i].snapshot, follows_restart } })
}

spec fn is_readable(timed: Timed) -> Bool {
  timed.snapshot.metric is not none and timed.snapshot.counts.is_sorted()
}

spec fn last_readable(run: [Timed]) -> Seconds? {
  last = try run.last()
  if is_readable(last) { last.at } else { last_readable(run[..run.size - 1]) }
}

// It's given just the counted histories. So a scrape that has only unticked names can't hide a
// restart by coming between the two that show it.
pub fn restarts_by_server(all: [History]) -> Map<Text, Restarts> {
  var scrapes = Map<Text, Map<Seconds, Totals>>()
  for history in all {
    for run in history.runs {
      for timed in run {
        total = timed.snapshot.scraped_total() else continue
        edit own = scrapes.get_or_insert(history.server, Map())
        own.get_or_insert(timed.at, Map())[history.name] = total
      }
    }
  }

  Map.of_pairs(scrapes.map((server, own) => (Text(server), restarts_in(own))))
}

fn restarts_in(scrapes: Map<Seconds, Totals>) -> Restarts {
  times = scrapes.keys().sorted()
  var found = Restarts()
  for i in 1..times.size {
    (from, to) = (times[i - 1], times[i])
    if has_restarted(scrapes[from], scrapes[to]) { found.add(from, to) }
  }

  found
}
