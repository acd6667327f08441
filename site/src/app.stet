// The page's frame: the pipeline on one side, and its answer on the other.
import extra/panes { Pane, Panes }
import widgets/tabs
import widgets/toasts
import widgets/tooltips

import ./views/answer { Answer }
import ./views/export_buttons { ExportButtons }
import ./views/grid_stage { GridStage }
import ./views/paste_stage { PasteStage }
import ./views/recognize_stage { RecognizeStage }
import ./views/restart_stage { RestartStage }
import ./views/window_stage { WindowStage }
import ./workspace

table Side | label: Str {
  answer   | "Answer"
  pipeline | "Snapshots and stages"
}

const layout = [
  Pane { label: "Pipeline", size: 520, least: 380 },
  Pane { label: "Answer", least: 520 },
]

fn has_room_for_panes() -> Bool { Window.size().0 >= 1000 }

var is_wide = has_room_for_panes()
var side = Side.answer

task follow_width {
  loop {
    await Window.wait_for(["resize"])
    @is_wide = has_room_for_panes()
  }
}

action visit(stage_id: Text) {
  restart if running

  @side = :pipeline
  await next_draw()
  Window.focus(stage_id)
  Window.scroll_to(stage_id)
}

view Page() {
  <div class="frame" class.side-by-side={@is_wide}>
    <header class="top-bar">
      <img src="/icon.svg" alt="" width="28" height="28"/>
      <h1>"Mismatched Histograms Combined"</h1>
      <p class="wide-only">"Percentiles you can vouch for, from buckets that don't line up."</p>
      <ExportButtons/>
    </header>
    <main>
      if @is_wide {
        <Panes panes={layout}>
          view pane(index) {
            if index == 0 { <Pipeline/> } else { <Answer on.visit={visit(value)}/> }
          }
        </Panes>
      } else {
        <tabs.Tabs
          id="sides"
          aria-label="Parts"
          items={Side.all}
          selected={@side}
          on.select={@side = value}
        >
          view label(tab) { {tab.label} }
        </tabs.Tabs>
        <tabs.Panel id="sides">
          if @side == :pipeline { <Pipeline/> } else { <Answer on.visit={visit(value)}/> }
        </tabs.Panel>
      }
    </main>
    <tooltips.Tooltips/>
    <toasts.ToastList/>
  </div>
}

view Pipeline() {
  <div class="pipeline">
    <PasteStage/>
    if workspace.intake.selection.is_asked or not workspace.series.is_empty() { <RecognizeStage/> }
    if not workspace.series.is_empty() {
      <RestartStage/>
      <WindowStage/>
      <GridStage/>
    }
  </div>
}
