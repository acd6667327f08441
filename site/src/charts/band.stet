// The shapes on the chart, as SVG paths in a box that's 100 by 100.
import ../rules/bucket { Bucket, Count, possibly_within, surely_within, total }
import ../rules/grid { every_edge }
import ./axes { TimeAxis, fraction_y }

// The true curve lies in `doubt`. A target in `met` is under it, and one in `missed` is over it.
pub data Band { met: Text, doubt: Text, missed: Text }

data Point { x: F64, y: F64 }

// `buckets` have to hold some requests.
pub fn band(buckets: [Bucket], axis: TimeAxis) -> Band {
  requests = F64(total(buckets))
  grid = every_edge(buckets)
  var lower = List<Point>(), upper = List<Point>()
  for at in 0..grid.edges.size {
    // No bucket begins or ends inside this span, so both bounds are level across it.
    span = grid.span(at)
    least = fraction_y(F64(surely_within(buckets, span.low)) / requests)
    most = fraction_y(F64(possibly_within(buckets, span.high)) / requests)
    for x in [axis.x(span.low), axis.x(span.high)] {
      lower.push(Point { x, y: least })
      upper.push(Point { x, y: most })
    }
  }

  Band {
    met: outline(lower + [Point { x: 100.0, y: 100.0 }, Point { x: 0.0, y: 100.0 }]),
    doubt: outline(lower + upper.reversed()),
    missed: outline(upper + [Point { x: 100.0, y: 0.0 }, Point { x: 0.0, y: 0.0 }]),
  }
}

fn outline(points: [Point]) -> Text {
  "M{points.map(point => "{point.x.to_fixed(1)},{point.y.to_fixed(1)}").join(" ")}Z"
}
