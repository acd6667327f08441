import ./bucket { Bucket, forever, possibly_within, surely_within }
import ./grid { Grid, every_edge, safe_edges }
import ./helpers { SmallBucket, above, holding, ms, small_buckets, span, two_servers }
import ./merge { merge }

fn read_back(buckets: [Bucket], grid: Grid) -> List<(Nanos, Count)> {
  join_estimates(merge(buckets, grid)).map(it => (it.up_to, it.count))
}

test "estimates that are next to each other become one count" {
  expect read_back(two_servers(), every_edge(two_servers())) == [(ms(1000), 199), (forever, 1)]
  expect read_back([holding(10, span(0, 300)), holding(0, above(300))], Grid([ms(200)]))
    == [(forever, 10)]
}

test "an exact row keeps the estimates on its two sides apart" {
  buckets = [holding(10, span(0, 2)), holding(5, span(2, 3)), holding(8, above(3))]
  expect read_back(buckets, Grid([ms(1), ms(2), ms(3), ms(4)]))
    == [(ms(2), 10), (ms(3), 5), (forever, 8)]
}

test "exact rows stay as they are" (drawn: List<SmallBucket>) {
  buckets = small_buckets(drawn)
  grid = safe_edges(buckets)
  expect read_back(buckets, grid) == merge(buckets, grid).map(it => (it.span.high, it.count))
}

test "the count up to each edge that's left is certain" (
  drawn: List<SmallBucket>,
  edges: List<u8>,
) {
  buckets = small_buckets(drawn)
  parts = read_back(buckets, Grid(edges.map(edge => ms(edge % 26) / 2)))
  expect parts[parts.size - 1].0 == forever
  var so_far = 0
  for (edge, count) in parts {
    so_far += count
    expect surely_within(buckets, edge) == so_far and possibly_within(buckets, edge) == so_far
  }
}
