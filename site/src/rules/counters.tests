expect per_bucket([3, 3, 10]) == [3, 0, 7]
expect per_bucket([3, 2, 10]) is none

fn summary(samples: [Sample], are_running: Bool) -> List<(StepKind, List<Count>)> {
  steps(samples, are_running, :unknown).map(step => (step.kind, step.counts))
}

fn sample(at: Seconds, counts: List<Count>) -> Sample { Sample { at, counts } }

test "running totals are subtracted, and start again after a restart" {
  samples = [sample(0, [10, 5]), sample(60, [14, 5]), sample(120, [2, 1]), sample(180, [5, 3])]
  expect summary(samples, true)
    == [(:first, [10, 5]), (:ordinary, [4, 0]), (:restart, [2, 1]), (:ordinary, [3, 2])]
}

test "a restart is noticed from one bucket, though the total rose" {
  expect summary([sample(0, [10, 5]), sample(60, [90, 4])], true)[1] == (:restart, [90, 4])
}

test "a declared restart counts even when nothing fell" {
  samples = [sample(0, [10, 5]), Sample { at: 60, counts: [30, 8], follows_restart: true }]
  expect summary(samples, true)[1] == (:restart, [30, 8])
}

test "counts for each interval are taken as they are" {
  samples = [sample(0, [10, 5]), sample(60, [14, 5]), sample(120, [2, 1])]
  expect summary(samples, false) == [(:first, [10, 5]), (:ordinary, [14, 5]), (:ordinary, [2, 1])]
}

test "new edges start from the last snapshot with the old ones" {
  expect steps([sample(120, [7])], true, :other_edges(60))
    == [Step { from: 60, to: 120, kind: :new_edges, counts: [7] }]
}
