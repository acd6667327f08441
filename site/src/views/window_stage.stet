import widgets/range_slider

import ../charts/timeline { bars, stop_x }
import ../explaining { fate_text }
import ../rules/window { Fate, tally }
import ../workspace
import ./stage { Stage }

pub view WindowStage() {
  <Stage id="window" number={4} title="Choose a window" outcome={workspace.stretch.text()}>
    <div class="timeline">
      for server, name in workspace.intake.servers key name {
        if workspace.intake.sources.any(source => source.server == server) {
          <ServerLane server={server} name={name}/>
        }
      }
      <WindowSlider/>
      <div class="ends" aria-hidden="true">
        <span>"The start"</span>
        <span>{workspace.stretch.label(workspace.stretch.times.last().map(it => it))}</span>
      </div>
    </div>
    <Ledger/>
  </Stage>
}

view ServerLane(server: Int, name: Str) {
  live sources = workspace.intake.sources.filter(source => source.server == server)
  live drawn = bars(@sources.map(source => source.series), workspace.stretch)
  live restarts = @sources
    .flat_map(source => source.series.steps.filter(step => step.follows_restart()))
    .group_by(step => workspace.stretch.stop_at(step.from))

  <div class="history server-{@sources.first()?.color() else 0}">
    <span class="name" data-tip={name}>{name}</span>
    <svg
      viewBox="0 0 100 100"
      preserveAspectRatio="none"
      role="img"
      aria-label="Rate of uploads on {name}"
    >
      <path class="accepted" d={@drawn.accepted}/>
      <path class="cut" d={@drawn.cut}/>
      <path class="left-out" d={@drawn.left_out}/>
    </svg>
    for stop, steps in @restarts {
      <span
        class="restart"
        data-tip={if steps.all(it => it.kind == :appeared) { "New histogram" } else { "Restarted" }}
        style.left="{stop_x(workspace.stretch, stop)}%"
      ></span>
    }
  </div>
}

view WindowSlider() {
  live chosen = range_slider.Range { low: workspace.stretch.first, high: workspace.stretch.last }
  var thumbs = @chosen

  task follow_paste {
    // A stop that no snapshot has goes when its thumb leaves it, which renumbers the later ones.
    restart on workspace.stretch

    @thumbs = @chosen
  }

  <range_slider.Slider
    class="slider"
    aria-label="Window"
    low_label="Start of the window"
    high_label="End of the window"
    max={workspace.stretch.times.size}
    value={edit @thumbs}
    on.input={workspace.choose_window(@thumbs.low, @thumbs.high)}
  />
}

view Ledger() {
  live counts =
    Fate.all.map(fate => (fate, tally(workspace.series, workspace.stretch.window(), fate)))
  live unticked = workspace.intake.unticked.sum(step => step.total())

  <dl class="ledger">
    for (fate, count) in @counts key fate {
      if count > 0 or fate == :accepted {
        moved = if fate == :accepted { workspace.in_other_groups } else { 0 }
        <div class="fate-{fate.name}">
          <dt>{fate_text(fate)}</dt><dd>{(count - moved).with_commas()}</dd>
        </div>
        if moved > 0 {
          <div><dt>"In other groups"</dt><dd>{moved.with_commas()}</dd></div>
        }
      }
    }
    if @unticked > 0 {
      <div><dt>"Under names that aren't ticked"</dt><dd>{@unticked.with_commas()}</dd></div>
    }
    <div class="total">
      <dt>"Counted in all"</dt><dd>{(@counts.sum(it => it.1) + @unticked).with_commas()}</dd>
    </div>
  </dl>
}
