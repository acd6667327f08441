fn totals(counts: [Count?]) -> Totals {
  var all = Totals()
  for i, count in counts {
    if count is some(total) { all["{i}"] = total }
  }

  all
}

// A histogram that isn't in a scrape is none.
fn shows_restart(before: [Count?], after: [Count?]) -> Bool {
  has_restarted(totals(before), totals(after))
}

test shows_restart {
  [20, 100], [20, 99]   => true
  [20, 100], [3, 100]   => false
  [20, 100], [500, 99]  => true
  [20, 20], [25, 19]    => true
  [20, 20], [19, 25]    => true
  [20, 100], [3, none]  => true
  [20, 100], [20, none] => false
  [20, none], [3, 100]  => true
  [0], [0]              => false
  [], []                => false
}
