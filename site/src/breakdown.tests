import ./stages/fleet_helpers { all_along, intake_of }
import ./rules/window { TimeWindow, pool }

// Each server's one snapshot is a table.
fn by_server(tables: [Text]) -> Breakdown {
  intake = intake_of(tables.map(table => "server {table}\n").join(""))
  buckets = pool(intake.series(), TimeWindow { ..all_along, from: none })
  Breakdown(Groups(intake, :server), intake.sources, buckets, 99_000)
}

test "rows go by their lower ends, then their upper ends, then their names" {
  breakdown = by_server([
    "idle\nle 1s\n0 0",
    "wide\nle s 1 9\n0 5 5",
    "quick\nle 1s\n5 5",
    "b\nle s 1 5\n0 5 5",
    "empty\nle 1s\n0 0",
    "narrow\nle s 2 3\n0 5 5",
    "a\nle s 1 5\n0 5 5",
  ])

  expect breakdown.rows.map(it => Text(it.name))
    == ["narrow", "wide", "a", "b", "quick", "empty", "idle"]
}

test "the baseline has the most uploads, and is the first by name in a tie" {
  breakdown = by_server(["c\nle 1s\n0 9", "b\nle 1s\n9 9", "a\nle 1s\n0 8"])
  expect breakdown.baseline_row()?.name == "b"
  expect by_server([]).baseline_row() is none
}
