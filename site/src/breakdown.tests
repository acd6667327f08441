import ./rules/window { TimeWindow, pool }
import ./tests/helpers/answer_helpers { intake_of }
import ./tests/simulated/fleet_helpers { all_along }

// Each server's one snapshot is a table.
fn by_server(tables: [Text]) -> Breakdown {
  intake = intake_of(tables.map(table => "server {table}\n").join(""))
  buckets = pool(intake.series(), TimeWindow { ..all_along, from: none })
  Breakdown(Groups(intake, :server), intake.sources, buckets, 99_000)
}

test "rows go by their lower ends, then their upper ends, then their names" {
  breakdown = by_server([
    "idle\nle 1s\n0 0",
    "wide\nle s 1 9\n0 5 5",
    "quick\nle 1s\n5 5",
    "b\nle s 1 5\n0 5 5",
    "empty\nle 1s\n0 0",
    "narrow\nle s 2 3\n0 5 5",
    "a\nle s 1 5\n0 5 5",
  ])

  expect breakdown.rows.map(it => Text(it.name))
    == ["narrow", "wide", "a", "b", "quick", "empty", "idle"]
}

test "the baseline has the most uploads, and is the first by name in a tie" {
  breakdown = by_server(["c\nle 1s\n0 9", "b\nle 1s\n9 9", "a\nle 1s\n0 8"])
  expect breakdown.baseline_row()?.name == "b"
  expect by_server([]).baseline_row() is none
}

test "a target names the slowest groups that miss it, unless it's missed overall" {
  target = Target { share: 99_000, limit: 2_000_000_000 }
  others: List<Text> = ["met\nle 2s\n5 5", "unsure\nle 3s\n5 5", "idle\nle 2s\n0 0"]
  slow: List<Text> = ["a\nle 2s\n0 1", "b\nle 3s\n0 1", "c\nle 4s\n0 1", "d\nle 5s\n0 1"]
  notes = List.filled_by(
    5,
    n => by_server(others + slow[..n].list()).hidden_misses(target, :undecided) else "",
  )
  expect notes == [
    "",
    "But “a” misses it.",
    "But “b” and “a” miss it.",
    "But “c”, “b” and “a” miss it.",
    "But “d”, “c”, “b” and 1 more miss it.",
  ]

  expect by_server(slow).hidden_misses(target, :missed) is none
}
