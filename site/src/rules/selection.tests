const both: List<Text> = ["queries", "uploads"]

fn counted(selection: Selection) -> List<Text> { both.filter(name => selection.counts(name)) }

test "a tick for a name that's no longer in the paste doesn't answer the question" {
  expect select(both, true, Map.of_pairs([("gone", true)])).is_waiting()
}

test "a name that arrives after the answer is remembered as passed over" {
  answer: Ticks = Map.of_pairs([("uploads", true)])
  ticks = select(both, true, answer).noted_in(answer)
  expect counted(select(both, false, ticks)) == ["uploads"]
}

test "a question that was never answered goes when no scrape has several names" {
  selection = select(both, false, select(both, true, Map()).noted_in(Map()))
  expect not selection.is_asked and counted(selection) == both
}
