// What two percentiles' ranges say for certain about which is the slower.
import ./bucket { Nanos, Span, forever }

pub type Gap = Int where 0 <= it < forever

// The two percentiles differ by more than `gap`.
pub type Comparison = slower(gap: Gap) | faster(gap: Gap) | undecided

pub fn compare(range: Span, baseline: Span) -> Comparison {
  // It only hedges when the two percentiles could be the very same time.
  claim (result == :undecided) == any time: Nanos { range.holds(time) and baseline.holds(time) }
  claim if result is :slower(gap) { gap == range.low - baseline.high }
  claim if result is :faster(gap) { gap == baseline.low - range.high }

  // Ranges that only touch settle it, since a range excludes its lower end unless that's zero.
  if not range.starts_by(baseline.high) { return :slower(range.low - baseline.high) }
  if not baseline.starts_by(range.high) { return :faster(baseline.low - range.high) }
  :undecided
}
