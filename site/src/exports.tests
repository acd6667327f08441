import ./rules/bucket { Span }

test "the CSV gives every digit of an edge, and each count with its own bounds" {
  rows = [
    CommonBucket { span: Span { low: 0, high: 1_048_576 }, count: 5, at_least: 2, at_most: 9 },
    CommonBucket {
      span: Span { low: 1_048_576, high: forever },
      count: 4,
      at_least: 0,
      at_most: 7,
    },
  ]

  expect csv(rows).lines()[1..] == ["0,1.048576,5,2,9", "1.048576,inf,4,0,7"]
}
