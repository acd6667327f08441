// Ways to write buckets briefly, for the tests of the rules.
import ./bucket { Bucket, Count, Nanos, Span, forever }

pub fn ms(milliseconds: Int) -> Nanos { milliseconds * 1_000_000 }

pub fn span(low: Int, high: Int) -> Span { Span { low: ms(low), high: ms(high) } }

pub fn above(low: Int) -> Span { Span { low: ms(low), high: forever } }

pub fn holding(count: Count, place: Span, series: Int = 0) -> Bucket {
  Bucket { series, span: place, count }
}

// Two servers with 100 requests each. One has edges at 100 and 1,000 ms, and the other at 200 and
// 500 ms.
pub fn two_servers() -> List<Bucket> {
  [
    holding(60, span(0, 100)),
    holding(39, span(100, 1000)),
    holding(1, above(1000)),
    holding(80, span(0, 200), series: 1),
    holding(20, span(200, 500), series: 1),
    holding(0, above(500), series: 1),
  ]
}

type Tiny = Int where 0 <= it <= 6

// A bucket that's drawn from so few values that edges often coincide.
pub data SmallBucket { low: Tiny, width: Tiny, count: Tiny }

pub fn small_buckets(drawn: [SmallBucket]) -> List<Bucket> {
  drawn.map(
    it => holding(
      it.count,
      if it.width == 0 { above(it.low) } else { span(it.low, it.low + it.width) },
    )
  )
}
