// Lines with extreme edges, counts and times are pasted in any order.
import ../breakdown { Breakdown }
import ../charts/axes { TimeAxis }
import ../charts/band { band }
import ../charts/timeline { bars }
import ../exports { report }
import ../rules/bounds { Target }
import ../rules/helpers { ms }
import ../rules/merge { combine }
import ../rules/window { tally }
import ../stages/common_edges { GridKind, grid_for }
import ../stages/grouping { Grouping, Groups }
import ../stages/stops { usual_stretch }
import ./helpers/answer_helpers { intake_of }

// Pastes are built from these, since random text would never get past the reader.
const odd_lines: List<Text> = [
  "server a",
  "server b",
  "edges 0 1",
  "le 1s 2s",
  "edges 1e-12 1e30",
  "edges ns 0 8e15",
  "0:00 0 0 0",
  "23:00 1 2 3",
  "11:00 9 2 1 restart",
  "1e12 1e12 1e12",
  "0000-01-01T00:00 1 1 1",
  "9999-12-31 23:59 5 5 5",
  "@ 12:00",
  "@ ?",
  `t_bucket{le="1"} 4`,
  `t_bucket{le="0"} 9 0`,
  `t_bucket{le="+Inf"} 5`,
  `t_bucket{le="+Inf"} 9 0`,
]

test "an odd paste still adds up, and can be drawn and reported" (picks: List<u8>, kind: GridKind) {
  intake = intake_of(picks.map(pick => odd_lines[Int(pick) % odd_lines.size]).join("\n"))
  stretch = usual_stretch(intake.sources)
  series = intake.series()
  combined = combine(series, stretch.window(), buckets => grid_for(buckets, kind, "1s"))
  accepted = tally(series, stretch.window(), :accepted)
  expect combined.common.sum(it => it.count) == accepted
  targets = [Target { share: 99_000, limit: ms(1500) }]
  _ = report(
    intake,
    stretch,
    Groups(intake, :nothing),
    none,
    combined.original,
    [1, 100_000],
    targets,
  )
  for grouping in [Grouping.server, :edges, :label("zone")] {
    groups = Groups(intake, grouping)
    breakdown = Breakdown(groups, intake.sources, combined.original, 99_000)
    _ = report(intake, stretch, groups, breakdown, groups.add_up(combined.original), [1], targets)
  }

  expect not bars(series, stretch).accepted.contains("NaN")
  if accepted > 0 {
    expect not band(combined.original, TimeAxis(combined.original)).doubt.contains("NaN")
  }
}
