import ./helpers { above, holding, span }

fn step(from: Seconds?, to: Seconds, counts: List<Count> = []) -> Step {
  Step { from, to, kind: :ordinary, counts }
}

const middle = TimeWindow { from: 10, to: 20 }

test "a step is accepted only if all of it is in the window" {
  fates = [(10, 20), (12, 15), (9, 15), (15, 21), (5, 25), (5, 10), (20, 25)].map(
    ((from, to)) => fate(step(from, to), middle, true).name
  )

  expect fates.join(" ")
    == "accepted accepted cut_by_window cut_by_window cut_by_window outside outside"
}

test "what came before the first snapshot needs a window with no start" {
  expect fate(step(none, 15), middle, true) == :before_first
  expect fate(step(none, 15), TimeWindow { from: none, to: 20 }, true) == :accepted
  expect fate(step(none, 25), TimeWindow { from: none, to: 20 }, true) == :cut_by_window
}

test "each bucket gets its own accepted counts, and a server that's off gets none" {
  history = [step(none, 10, [900, 90]), step(10, 15, [1, 20]), step(15, 20, [300, 4000])]
  series = Series { spans: [span(0, 100), above(100)], steps: history }
  all = [Series { ..series, is_included: false }, series]
  expect pool(all, middle) == [
    holding(0, span(0, 100)),
    holding(0, above(100)),
    holding(301, span(0, 100), series: 1),
    holding(4020, above(100), series: 1),
  ]

  expect Fate.all.map(it => tally(all, middle, it)) == [4321, 990, 0, 0, 5311]
}
