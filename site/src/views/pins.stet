// The targets' pins on the chart, which can be dragged.
import ../charts/axes { TimeAxis, share_at, share_y }
import ../explaining { target_text, verdict_text }
import ../rules/bounds { Target, judge }
import ../workspace

// A press that strays by fewer pixels than this isn't a drag, and leaves the target as it was
// typed.
const slack = 4.0

data Drag { at: Int, was: Target, start_x: F64, start_y: F64, has_moved: Bool = false }

pub view Pins(axis: TimeAxis) {
  var drag: Drag? = none

  fn follow(pointer: PointerEvent) {
    if edit @drag is some(held) {
      strayed = (pointer.client_x - held.start_x).hypot(pointer.client_y - held.start_y)
      if strayed >= slack { held.has_moved = true }
      if not held.has_moved { return }
      share = share_at(100.0 * pointer.y / pointer.height)
      workspace.move_target(held.at, Target {
        share,
        limit: axis.time_at(100.0 * pointer.x / pointer.width),
      })
    }
  }

  fn put_back() {
    if @drag.take() is some(held) { workspace.move_target(held.at, held.was) }
  }

  task cancel_on_escape {
    run while @drag is not none

    await Window.wait_for_key("Escape")
    put_back()
  }

  <div
    class="pins"
    aria-hidden="true"
    on.pointermove={
      if @drag is not none { event.stop_propagation() }
      follow(event)
    }
    on.pointerup={@drag = none}
    on.pointercancel={put_back()}
  >
    for at, target in workspace.targets key at {
      verdict = judge(workspace.buckets, target)
      <span
        class="pin verdict-{verdict.name}"
        class.held={@drag?.at == at}
        class.on-left={axis.x(target.limit) > 50.0}
        style.left="{axis.x(target.limit)}%"
        style.top="{share_y(target.share)}%"
        on.pointerdown={
          if event.button == 0 {
            @drag = Drag { at, was: target, start_x: event.client_x, start_y: event.client_y }
          }
        }
        on.pointermove={}
      >
        "{at + 1}"
        <span class="flag">"{target_text(target)}: {verdict_text(verdict)}"</span>
      </span>
    }
  </div>
}
