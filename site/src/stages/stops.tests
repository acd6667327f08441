import ../tests/helpers/answer_helpers { intake_of }

fn whole(times: List<Seconds>) -> Text { Stretch { first: 1, last: times.size, times }.text() }

test "times have seconds, a date or a day only where those tell them apart" {
  expect whole([60, 3600]) == "00:01 to 01:00"
  expect whole([60, 3601]) == "00:01:00 to 01:00:01"
  expect whole([86_100, 86_700]) == "23:55 to 00:05 on day 2"
  expect whole([1_799_503_200, 1_799_503_500]) == "14:00 to 14:05 UTC"
  expect whole([1_799_503_200, 1_799_589_600]) == "2027-01-09 14:00 to 2027-01-10 14:00 UTC"
}

expect Stretch { times: [60], first: 0, last: 1 }.text() == "All that was counted"
expect Stretch { times: [60, 120], first: 0, last: 1 }.text() == "The start to 00:01"
expect Stretch { times: [60, 120], first: 2, last: 2 }.text() == "An empty window"

test "the usual window starts before any snapshot only if no server has two" {
  (two, one) = ("server a\nedges 1s\n0:01 1 1\n0:02 2 2\n", "server b\nedges 1s\n0:03 1 1\n")
  expect usual_stretch(intake_of(two).sources).window().from == 60
  expect usual_stretch(intake_of(two + one).sources).window().from == 60
  expect usual_stretch(intake_of(one + "server c\nedges 1s\n0:04 1 1").sources).window().from
    is none
  expect usual_stretch([]).window().from is none
}
