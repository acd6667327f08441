// The speed targets, each with its verdict and the reason for it.
import icons { Icon }

import ../explaining { explain_verdict, target_text, verdict_text }
import ../rules/bounds { Target, Verdict, judge }
import ../wording { read_share, read_time }
import ../workspace

pub view Targets() {
  <section class="part" aria-label="Speed targets">
    <hgroup>
      <h2>"Speed targets"</h2>
      <p>
        "A target is met only if it holds wherever the uploads fell. Drag its pin to try another."
      </p>
    </hgroup>
    <ol class="targets" tabindex="-1">
      for at, target in workspace.targets key at { <TargetRow at={at} target={target}/> }
    </ol>
    <NewTarget/>
  </section>
}

view TargetRow(at: Int, target: Target) {
  live verdict = judge(workspace.buckets, target)

  <li>
    <span class="pin verdict-{@verdict.name}" aria-hidden="true">"{at + 1}"</span>
    <div class="row">
      <b class="goal">{target_text(target)}</b>
      <VerdictBadge verdict={@verdict}/>
      if workspace.has_guesses {
        <small class="warning proviso">"if the guesses about the counts are right"</small>
      }
    </div>
    <button
      class="ghost icon small"
      aria-label="Remove {target_text(target)}"
      on.click={if event.click_count < 2 { workspace.remove_target(at) }}
    >
      <Icon name={icons.x}/>
    </button>
    <p class="reason">{explain_verdict(target, workspace.added_up, workspace.groups)}</p>
    if workspace.has_breakdown
        and workspace.groups.shown is none
        and workspace.breakdown.hidden_misses(target, @verdict) is some(note) {
      <p class="misses danger">{note}</p>
    }
  </li>
}

pub view VerdictBadge(verdict: Verdict) {
  <span
    class="badge"
    class.success={verdict == :met}
    class.danger={verdict == :missed}
    class.warning={verdict == :undecided}
  >
    {verdict_text(verdict)}
  </span>
}

view NewTarget() {
  var share = ""
  var limit = ""
  var mistake = ""

  fn add() {
    target = Target {
      share: read_share(@share) else return refuse("Give a share from 0.001 to 100, such as 99.5."),
      limit: read_time(@limit)
        else return refuse("Give a time with its unit, such as 800 ms or 2 s."),
    }

    if workspace.targets.has(target) { return refuse("That target is already in the list.") }
    workspace.add_target(target)
    (@share, @limit, @mistake) = ("", "", "")
  }

  fn refuse(reason: Str) { @mistake = reason }

  <form class="new-target" on.submit={add()} on.input={@mistake = ""}>
    <input
      aria-label="Share of uploads"
      inputmode="decimal"
      placeholder="99.5"
      value={edit @share}
    />
    <span>"% within"</span>
    <input aria-label="Time limit" placeholder="2.5 s" value={edit @limit}/>
    <button><Icon name={icons.plus}/>"Add target"</button>
    <span class="danger" role="alert">{@mistake}</span>
  </form>
}
