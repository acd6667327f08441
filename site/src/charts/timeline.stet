// One server's steps as bars, in SVG paths for a box that's 100 by 100. The stops are evenly
// spaced, as they are on the slider, and a bar's height is the rate of uploads.
import ../rules/bucket { Count }
import ../rules/counters { Seconds }
import ../rules/window { Series, TimeWindow, fate }
import ../stages/stops { Stretch }

pub data Bars { accepted: Text = "", cut: Text = "", left_out: Text = "" }

// What came before the first snapshot has no rate, so it's drawn at this height.
const unknown_height = 15.0

pub fn stop_x(stretch: Stretch, stop: Int) -> F64 {
  100.0 * F64(stop) / F64(max(stretch.times.size, 1))
}

// The uploads that all of a server's histograms counted between two times.
data Stack { from: Seconds?, to: Seconds, accepted: Count = 0, cut: Count = 0, left_out: Count = 0 }

fn Stack.total(self) -> Count { @accepted + @cut + @left_out }

fn Stack.rate(self) -> F64? { F64(@total()) / F64(@to - (try @from)) }

fn stacks_of(own: [Series], window: TimeWindow) -> List<Stack> {
  var stacks = Map<(Seconds?, Seconds), Stack>()
  for series in own {
    for step in series.steps {
      edit stack =
        stacks.get_or_insert((step.from, step.to), Stack { from: step.from, to: step.to })
      match fate(step, window, series.is_included) {
        :accepted => stack.accepted += step.total()
        :cut_by_window => stack.cut += step.total()
        :before_first | :outside | :switched_off => stack.left_out += step.total()
      }
    }
  }

  stacks.values()
}

pub fn bars(own: [Series], stretch: Stretch) -> Bars {
  stacks = stacks_of(own, stretch.window())
  busiest = stacks.filter_map(stack => stack.rate()).max() else 1.0
  var drawn = Bars {}
  for stack in stacks {
    if stack.total() == 0 { continue }
    height = stack.rate().map(it => 100.0 * it / busiest) else unknown_height
    left = stop_x(stretch, stretch.stop_at(stack.from))
    right = stop_x(stretch, stretch.stop_at(stack.to))

    // The histograms that are switched on share one fate, and the others go on top of them.
    middle = height * (F64(stack.accepted + stack.cut) / F64(stack.total()))
    if stack.accepted > 0 { drawn.accepted.add(bar(left, right, 0.0, middle)) }
    if stack.cut > 0 { drawn.cut.add(bar(left, right, 0.0, middle)) }
    if stack.left_out > 0 { drawn.left_out.add(bar(left, right, middle, height)) }
  }

  drawn
}

fn bar(left: F64, right: F64, low: F64, high: F64) -> Text {
  gap = min((right - left) * 0.1, 0.3)
  (bottom, top) = ((100.0 - low).to_fixed(0), (100.0 - high).to_fixed(0))
  "M{(left + gap).to_fixed(2)} {bottom}V{top}H{(right - gap).to_fixed(2)}V{bottom}Z"
}
