// Decides which requests are accepted, and accounts for all the others.
import ./bucket { Bucket, Count, Span }
import ./counters { Seconds, Step }

// One histogram's history with one set of edges.
pub data Series { spans: List<Span>, steps: List<Step>, is_included: Bool = true }
  where steps.all(step => step.counts.size == spans.size)

// With no `from`, it also takes whatever each server had counted by its first snapshot.
pub data TimeWindow { from: Seconds?, to: Seconds }

pub type Fate = accepted | before_first | outside | cut_by_window | switched_off

// A step is taken whole or not at all, since nothing says when in it each request came.
pub fn fate(step: Step, window: TimeWindow, is_included: Bool) -> Fate {
  // No request from outside the window is accepted, and none from a step inside it is refused.
  spec starts_inside = window.from is none
    or (step.from is some(began) and window.from is some(opens) and opens <= began)

  claim (result == :accepted) == (is_included and starts_inside and step.to <= window.to)

  if not is_included { return :switched_off }
  if step.from is some(start) and start >= window.to and step.to > window.to { return :outside }
  if window.from is some(from) {
    start = step.from else return :before_first
    if start < from {
      return if step.to <= from { :outside } else { :cut_by_window }
    }
  }

  if step.to <= window.to { :accepted } else { :cut_by_window }
}

pub fn Series.tally(self, window: TimeWindow, wanted: Fate) -> Count {
  claim result == series_tally(self, window, wanted)

  @steps.sum(step => if fate(step, window, @is_included) == wanted { step.total() } else { 0 })
}

// How many requests met with one fate.
pub fn tally(all: [Series], window: TimeWindow, wanted: Fate) -> Count {
  claim result == exact_tally(all, window, wanted)

  all.sum(series => series.tally(window, wanted))
}

// Every series' buckets, holding just the accepted requests.
pub fn pool(all: [Series], window: TimeWindow) -> List<Bucket> {
  claim result.sum(bucket => bucket.count) == exact_tally(all, window, :accepted)
  claim is_pooled(result, all, window)

  var buckets = List<Bucket>()
  for position, series in all { buckets.append(series.buckets(position, window)) }

  buckets
}

fn Series.buckets(self, position: Int, window: TimeWindow) -> List<Bucket> {
  claim result.sum(bucket => bucket.count) == series_tally(self, window, :accepted)
  claim result.size == @spans.size and every i, bucket in result {
    bucket.series == position
      and bucket.span == @spans[i]
      and bucket.count == accepted_in(self, i, window)
  }

  var buckets = @spans.map(span => Bucket { series: position, span, count: 0 })
  for step in @steps {
    if fate(step, window, @is_included) == :accepted { add_counts(edit buckets, step.counts) }
  }

  buckets
}

fn add_counts(edit buckets: List<Bucket>, counts: [Count]) {
  require buckets.size == counts.size
  claim buckets.size == counts.size
  claim every i, bucket in buckets {
    bucket == Bucket { ..(old buckets)[i], count: bucket.count }
      and bucket.count == (old buckets)[i].count + counts[i]
  }

  claim buckets.sum(bucket => bucket.count)
    == (old buckets).sum(bucket => bucket.count) + counts.sum()

  for i, count in counts { buckets[i].count += count }
}

// The requests that a series' accepted steps counted in its bucket number `at`.
pub spec fn accepted_in(series: Series, at: Int, window: TimeWindow) -> Int {
  series.steps.sum(step => if fate(step, window, series.is_included) == :accepted {
    step.counts.get(at) else 0
  } else {
    0
  })
}

// Where the buckets of the series at `position` begin, among those of all the series.
pub spec fn first_bucket(all: [Series], position: Int) -> Int {
  require 0 <= position <= all.size

  all[..position].sum(series => series.spans.size)
}

// There's one bucket for each span of each series, and it holds just what was accepted in that
// span.
pub spec fn is_pooled(buckets: [Bucket], all: [Series], window: TimeWindow) -> Bool {
  buckets.size == first_bucket(all, all.size) and every position, series in all {
    every at, span in series.spans {
      buckets.get(first_bucket(all, position) + at) is some(bucket)
        and bucket.series == position
        and bucket.span == span
        and bucket.count == accepted_in(series, at, window)
    }
  }
}

pub spec fn series_tally(series: Series, window: TimeWindow, wanted: Fate) -> Int {
  series.steps.sum(step => if fate(step, window, series.is_included) == wanted {
    step.counts.sum()
  } else {
    0
  })
}

pub spec fn exact_tally(all: [Series], window: TimeWindow, wanted: Fate) -> Int {
  all.sum(series => series_tally(series, window, wanted))
}

// The ledger balances: each request is under exactly one heading.
pub proof fn every_request_has_one_fate(all: [Series], window: TimeWindow) {
  claim all.sum(series => series.steps.sum(step => step.counts.sum()))
    == exact_tally(all, window, :accepted)
      + exact_tally(all, window, :before_first)
      + exact_tally(all, window, :outside)
      + exact_tally(all, window, :cut_by_window)
      + exact_tally(all, window, :switched_off)
}
