import ../rules/helpers { ms, two_servers }

test "times run from half the lowest edge to twice the highest" {
  axis = TimeAxis(two_servers())
  expect [0, ms(50), ms(100), ms(2000), forever].map(time => axis.x(time).to_fixed(1))
    == ["0.0", "0.0", "18.8", "100.0", "100.0"]

  expect axis.time_at(18.8) == ms(100) and axis.time_at(250.0) == ms(2000)
  expect axis.ticks() == [ms(50), ms(100), ms(200), ms(500), ms(1000), ms(2000)]
}

test "none and all of the uploads are at the chart's bottom and top" {
  expect [0.0, 0.5, 0.99, 1.0].map(it => fraction_y(it).to_fixed(1))
    == ["100.0", "76.8", "41.1", "0.0"]
}

test "pointing at a usual share finds it" {
  share: Share = each(5_000, 50_000, 75_000, 90_000, 95_000, 99_000, 99_500, 99_990)
  expect share_at(share_y(share)) == share
}
