// Carries a restart that a server's busiest histogram shows over to all of its scraped histograms.
import ../rules/counters { Seconds }
import ../rules/restarts { Restarts, Totals, has_restarted }
import ./histories { History }

// Marks each snapshot whose step spans a restart, as a table's row can be marked in the paste.
pub fn mark_restarts(edit all: List<History>, by_server: Map<Text, Restarts>) {
  for edit history in all {
    restarts = by_server.get(history.server) else continue
    for edit run in history.runs {
      var previous: Seconds? = none
      for edit timed in run {
        if timed.snapshot.scraped_total() is none { continue }
        if previous is some(from) {
          timed.snapshot.follows_restart = restarts.any_within(from, timed.at)
        }

        previous = timed.at
      }
    }
  }
}

// It's given just the counted histories. So a scrape that has only unticked names can't hide a
// restart by coming between the two that show it.
pub fn restarts_by_server(all: [History]) -> Map<Text, Restarts> {
  var scrapes = Map<Text, Map<Seconds, Totals>>()
  for history in all {
    for run in history.runs {
      for timed in run {
        total = timed.snapshot.scraped_total() else continue
        edit own = scrapes.get_or_insert(history.server, Map())
        own.get_or_insert(timed.at, Map())[history.name] = total
      }
    }
  }

  Map.of_pairs(scrapes.map((server, own) => (Text(server), restarts_in(own))))
}

fn restarts_in(scrapes: Map<Seconds, Totals>) -> Restarts {
  times = scrapes.keys().sorted()
  var found = Restarts()
  for i in 1..times.size {
    (from, to) = (times[i - 1], times[i])
    if has_restarted(scrapes[from], scrapes[to]) { found.add(from, to) }
  }

  found
}
