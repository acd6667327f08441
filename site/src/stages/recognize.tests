fn unit_for(last: F64) -> Unit {
  find_unit(Layout { format: :plain_table, edges: [last], unit: none }).value
}

test unit_for {
  10.0        => :seconds
  200.0       => :seconds
  250.0       => :milliseconds
  60_000.0    => :milliseconds
  8_388_608.0 => :microseconds
  1e10        => :nanoseconds
  1e20        => :nanoseconds
}

fn shape_of(rows: [List<Count>]) -> (Shape, Basis) {
  found = find_shape(:plain_table, rows)
  (found.value, found.basis)
}

test "rows that rise and level off are clearly cumulative" {
  expect shape_of([[5, 90, 99, 100], [0, 0, 0, 0]]) == (:cumulative, :clear)
  expect shape_of([[5, 90, 9, 1]]) == (:separate, :clear)
}

test "rows that could be read either way are only a guess" {
  expect shape_of([[5, 20, 90, 400]]) == (:cumulative, :guess)
  expect shape_of([[1, 1, 1]]) == (:cumulative, :guess)
  expect shape_of([[0, 2, 2]]) == (:cumulative, :guess)
  expect shape_of([[100, 101, 103]]) == (:cumulative, :guess)
  expect shape_of([[95, 100]]) == (:cumulative, :guess)
  expect shape_of([[5, 99, 100], [5, 9, 1]]) == (:separate, :guess)
}

test "one slip doesn't change how the other rows are read" {
  var rows = List<List<Count>>.filled(10, [5, 99, 100])
  rows.push([5, 999, 100])
  expect shape_of(rows) == (:cumulative, :clear)
}

fn counting_of(counts: [Count]) -> (Counting, Basis) {
  found = find_counting(:plain_table, counts.map(count => Sample { at: 0, counts: [count] }))
  (found.value, found.basis)
}

test "totals that mostly grow are running, and a few changes only make a guess" {
  expect counting_of([1, 2, 3, 1, 2]) == (:running, :clear)
  expect counting_of([9, 7, 8, 5, 4]) == (:per_interval, :clear)
  expect counting_of([1, 2]) == (:running, :guess)
  expect counting_of([5, 6, 2, 3, 1]) == (:running, :guess)
  expect counting_of([4, 4, 4, 4, 4]) == (:running, :guess)
}

test "a choice overrules a guess, but not what the paste states" {
  bare = Layout { format: :plain_table, edges: [5.0], unit: none }
  stated = Layout { ..bare, unit: :seconds }
  expect find_unit(bare).unless_chosen(:milliseconds).value == :milliseconds
  expect find_unit(stated).unless_chosen(:milliseconds).value == :seconds
}
