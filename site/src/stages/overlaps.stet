// Finds the servers whose uploads may be accepted both from a table and from scrapes.
import ../rules/counters { Seconds }
import ../rules/window { TimeWindow, fate }
import ./clocks { Period }
import ./sources { Source }

// A table that's one history with its server's scrapes takes turns with them, so it never overlaps.
pub fn overlapping_servers(sources: [Source], window: TimeWindow) -> List<Int> {
  var found = List<Int>()
  for own in sources.chunks_by(source => source.server) {
    if own.all(it => not it.is_scraped()) or own.all(it => it.is_scraped()) { continue }
    tables = own.filter(it => not it.is_scraped()).flat_map(it => accepted_periods(it, window))
    scrapes = own.filter(it => it.is_scraped()).flat_map(it => accepted_periods(it, window))
    if any_overlap(tables, scrapes) { found.push(own[0].server) }
  }

  found
}

// A first step may have begun at any time.
fn accepted_periods(source: Source, window: TimeWindow) -> List<Period> {
  source.series.steps
    .filter(step => fate(step, window, source.series.is_included) == :accepted)
    .map(step => Period { from: step.from else Int.min_value(), to: step.to })
}

fn any_overlap(these: [Period], those: [Period]) -> Bool {
  // Periods that only touch don't overlap.
  claim result == any one in these {
    any other in those { other.from < one.to and one.from < other.to }
  }

  // `reaches` has the latest end among the first one, the first two, and so on.
  in_order = those.sorted_by(it => it.from)
  var reaches = List<Seconds>()
  for at, other in in_order {
    invariant reaches.size == at and every i, reach in reaches {
      (every j in 0..=i { in_order[j].to <= reach }) and any j in 0..=i { in_order[j].to == reach }
    }

    reaches.push(max(other.to, reaches.last() else other.to))
  }

  these.any(one => {
    begun = in_order.partition_point(other => other.from < one.to)
    begun > 0 and one.from < reaches[begun - 1]
  })
}
