// Decides when a whole server restarted, which takes all of its histograms back to zero.
import ./bucket { Count }
import ./counters { Seconds }

// The total of each histogram that's counted and readable in one scrape, by its name.
pub type Totals = Map<Text, Count>

// It goes by the busiest of the histograms that are in both scrapes, or by any that tie for that.
pub fn has_restarted(before: Totals, after: Totals) -> Bool {
  claim result == any name, total in before {
    after.get(name) is some(later)
      and later < total
      and every other, others_total in before { not after.has(other) or others_total <= total }
  }

  // Resetting smaller histograms never brings in the old uploads of one that's still counting.
  claim every name, total in before {
    if after.get(name) is some(later)
        and later >= total
        and every other, others_total in before { other == name or others_total < total } {
      not result
    }
  }

  var most = 0
  for name, total in before {
    invariant every other, others_total in before {
      _rest.has(other) or not after.has(other) or others_total <= most
    }

    invariant most == 0
      or any other, others_total in before { after.has(other) and others_total == most }

    if after.has(name) { most = max(most, total) }
  }

  before.any((name, total) => total == most and after.get(name) is some(later) and later < total)
}

// The times of the scrapes on either side of each of one server's restarts, in order.
pub type Restarts { pub readonly between: List<(Seconds, Seconds)> = [] }
  claim every later in 0..@between.size {
    every earlier in 0..later {
      @between[earlier].0 <= @between[later].0 and @between[earlier].1 <= @between[later].1
    }
  }

pub fn Restarts.new() -> Restarts { Restarts {} }

pub fn Restarts.add(edit self, from: Seconds, to: Seconds) {
  require if @between.last() is some(last) { last.0 <= from and last.1 <= to }
  claim @between == old @between + [(from, to)]

  @between.push((from, to))
}

// Whether a step between these two times spans a restart.
pub fn Restarts.any_within(self, from: Seconds, to: Seconds) -> Bool {
  claim result == any restart in @between { from <= restart.0 and restart.1 <= to }

  @between.get(@between.partition_point(restart => restart.0 < from)) is some(next) and next.1 <= to
}
