import ./bucket { total }
import ./grid { every_edge, round_edges, safe_edges }
import ./helpers { SmallBucket, above, holding, ms, small_buckets, span, two_servers }

fn figures(buckets: [Bucket], grid: Grid) -> List<(Count, Count, Count)> {
  merge(buckets, grid).map(it => (it.at_least, it.count, it.at_most))
}

test "two servers are carried onto all of their edges" {
  // The 39 between 100 and 1,000 ms split as 4, 13 and 22, and the 80 below 200 ms as 40 and 40.
  expect figures(two_servers(), every_edge(two_servers()))
    == [(60, 100, 140), (0, 44, 119), (20, 33, 59), (0, 22, 39), (1, 1, 1)]
}

test "requests with no upper edge are put just above their lower one" {
  expect figures([holding(10, above(100))], Grid([ms(100), ms(150), ms(200)]))
    == [(0, 0, 0), (0, 5, 10), (0, 5, 10), (0, 0, 10)]
}

test "a bucket for exactly zero goes in the first common one" {
  expect figures([holding(7, span(0, 0))], Grid([0, ms(5)])) == [(7, 7, 7), (0, 0, 0)]
}

test "huge counts and wide buckets don't overflow" {
  buckets = [holding(1_000_000_000_000_000, span(0, 1_000_000_000))]
  expect merge(buckets, Grid([ms(250_000_000)])).map(it => it.count)
    == [250_000_000_000_000, 750_000_000_000_000]
}

test "each kind of grid has the edges that it promises" {
  expect Grid([ms(5), 0, ms(2), ms(5), forever]).edges == [ms(2), ms(5), forever]
  expect round_edges(two_servers()).edges == [ms(100), ms(200), ms(500), ms(1000), forever]
  expect safe_edges(two_servers()).edges == [ms(1000), forever]
  expect round_edges([]).edges == [forever]
}

test "every estimate is within its bounds" (drawn: List<SmallBucket>, edges: List<u8>) {
  buckets = small_buckets(drawn)
  merged = merge(buckets, Grid(edges.map(edge => ms(edge) / 10)))
  expect merged.sum(it => it.count) == total(buckets)
  expect merged.all(it => it.at_least <= it.count <= it.at_most)
}

test "counts on the safe edges are exact" (drawn: List<SmallBucket>) {
  buckets = small_buckets(drawn)
  expect merge(buckets, safe_edges(buckets)).all(it => it.at_least == it.at_most)
}
