import ./rules/bounds { Share }
import ./rules/helpers { ms }
import ./rules/window { TimeWindow, pool }
import ./tests/helpers/answer_helpers { intake_of }
import ./tests/helpers/figure_helpers { percents_in, times_in }

test "a verdict's reason never claims more than the counts show" (
  fast: u16,
  unsure: u8,
  slow: u8,
  share: Share,
) {
  (least, most) = (Int(fast), Int(fast) + unsure)
  whole = most + slow
  intake = intake_of("le 1s 3s\n{least} {most} {whole}")
  buckets = pool(intake.series(), TimeWindow { from: none, to: 0 })
  target = Target { share, limit: ms(2000) }
  said = percents_in(explain_verdict(target, buckets, Groups(intake, :nothing)))
  match judge(buckets, target) {
    :met => {
      expect said is [low] and 0 <= least * 100_000 - low * whole < 10 * whole
    }
    :missed => {
      expect said is [high] and 0 <= high * whole - most * 100_000 < 10 * whole
    }
    :undecided => {
      expect said is [low, high]
        and 0 <= least * 100_000 - low * whole < 10 * whole
        and 0 <= high * whole - most * 100_000 < 10 * whole
    }
    :no_requests => { expect whole == 0 and said == [] }
  }
}

test "a gap is never said to be more than it is" (gap: Gap) {
  for comparison in [Comparison.slower(gap), :faster(gap)] {
    said = times_in(comparison_text(comparison))
    expect if gap == 0 { said == [] } else { said is [time] and 0 <= gap - time <= gap / 1000 }
  }
}
