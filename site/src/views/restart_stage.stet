import ../rules/counters { Step }
import ../stages/slips { Slip }
import ../stages/sources { Source }
import ../wording { uploads }
import ../workspace
import ./stage { Stage }

const most_shown = 8

data Restart { source: Text, color: Int, step: Step, slip: Slip? }

table advice(slip: Slip) -> Str {
  :only_a_bucket_fell => "A bucket fell but the total didn't, so check that snapshot."
  :no_total_fell      => "No total fell, so check that it really did."
  :may_hold_older     => "This step may hold older uploads, since it has more than all of its server's last scrape."
  :fell_once_sorted   => "Its snapshots were sorted by their clock times, so check the order of the times."
}

// The possible slips come first, so that a long list doesn't hide them.
fn restarts_in(sources: [Source]) -> List<Restart> {
  var restarts = List<Restart>()
  for source in sources {
    for step in source.series.steps.filter(it => it.follows_restart()) {
      slip = source.slips.get(step.to).map(it => it)
      restarts.push(Restart { source: source.name, color: source.color(), step, slip })
    }
  }

  restarts.sorted_by(restart => (restart.slip is none, restart.step.to))
}

pub view RestartStage() {
  live restarts = restarts_in(workspace.intake.sources)

  <Stage
    id="restarts"
    number={3}
    title="Detect restarts"
    outcome={@restarts.size.with_noun("restart")}
  >
    if @restarts.is_empty() {
      <small class="muted">
        "No running total ever fell. A restart can't be seen if every bucket has outgrown it by the next snapshot."
      </small>
    } else {
      <ul class="restarts">
        for i, restart in @restarts.first_items(most_shown) key i {
          <RestartItem restart={restart}/>
        }
        if @restarts.size > most_shown {
          <li>"And {@restarts.size - most_shown} more, marked below."</li>
        }
      </ul>
      <small class="muted">
        "Counting starts again from zero. Uploads between a server's last snapshot and its restart were never recorded."
      </small>
    }
  </Stage>
}

view RestartItem(restart: Restart) {
  step = restart.step
  (from, to) = (workspace.stretch.label(step.from), workspace.stretch.label(step.to))
  (what, then) = match step.kind {
    :appeared => ("appeared", "and had")
    :new_edges => ("came back with new edges", "then")
    else => ("restarted", "then")
  }

  <li>
    <b class="swatch server-{restart.color}">{restart.source}</b>
    " {what} between {from} and {to}, {then} counted {uploads(step.total())}."
    if restart.slip is some(slip) { <span class="warning">" {advice(slip)}"</span> }
  </li>
}
