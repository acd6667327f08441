import ./helpers { above, ms, span }

test "ranges that touch settle it, and a gap is measured between their near ends" {
  expect compare(above(3000), span(1000, 3000)) == :slower(0)
  expect compare(span(1000, 3000), above(3000)) == :faster(0)
  expect compare(span(3000, 9000), span(200, 1000)) == :slower(ms(2000))
  expect compare(span(200, 1000), span(3000, 9000)) == :faster(ms(2000))
}

test "ranges that overlap settle nothing" {
  expect compare(span(0, 1000), span(0, 1000)) == :undecided
  expect compare(span(999, 5000), span(0, 1000)) == :undecided
  expect compare(above(9000), above(3000)) == :undecided
}

test "a range that starts at zero could be zero" {
  expect compare(span(0, 1000), span(0, 0)) == :undecided
  expect compare(span(0, 0), span(0, 0)) == :undecided
}
