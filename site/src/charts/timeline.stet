// One server's steps as bars, in SVG paths for a box that's 100 by 100. The stops are evenly
// spaced, as they are on the slider, and a bar's height is the rate of uploads.
import ../rules/counters { Step }
import ../rules/window { Series, fate }
import ../stages/stops { Stretch }

pub data Bars { accepted: Text = "", cut: Text = "", left_out: Text = "" }

// What came before the first snapshot has no rate, so it's drawn at this height.
const unknown_height = 15.0

pub fn stop_x(stretch: Stretch, stop: Int) -> F64 {
  100.0 * F64(stop) / F64(max(stretch.times.size, 1))
}

pub fn bars(own: [Series], stretch: Stretch) -> Bars {
  busiest = own.flat_map(series => series.steps.filter_map(rate)).max() else 1.0
  var drawn = Bars {}
  for series in own {
    for step in series.steps {
      if step.total() == 0 { continue }
      height = rate(step).map(it => 100.0 * it / busiest) else unknown_height
      shape = bar(
        stop_x(stretch, stretch.stop_at(step.from)),
        stop_x(stretch, stretch.stop_at(step.to)),
        height,
      )
      match fate(step, stretch.window(), series.is_included) {
        :accepted => drawn.accepted.add(shape)
        :cut_by_window => drawn.cut.add(shape)
        :before_first | :outside | :switched_off => drawn.left_out.add(shape)
      }
    }
  }

  drawn
}

fn rate(step: Step) -> F64? { F64(step.total()) / F64(step.to - (try step.from)) }

fn bar(left: F64, right: F64, height: F64) -> Text {
  gap = min((right - left) * 0.1, 0.3)
  "M{(left + gap).to_fixed(2)} 100V{(100.0 - height).to_fixed(0)}H{(right - gap).to_fixed(2)}V100Z"
}
