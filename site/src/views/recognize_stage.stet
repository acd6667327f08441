import ../reading/snapshot { Unit }
import ../stages/recognize { Basis, Counting, Shape }
import ../stages/sources { Choices, Source }
import ../workspace
import ./stage { Stage }

pub view RecognizeStage() {
  live guesses = workspace.intake.guesses()
  live outcome = if workspace.intake.selection.is_waiting() {
    "Tick a name"
  } else if @guesses == 0 {
    "Nothing to check"
  } else {
    "{@guesses.with_noun("guess", "guesses")} to check"
  }

  <Stage id="recognize" number={2} title="Recognize the counts" outcome={@outcome}>
    if workspace.intake.selection.is_asked { <Metrics/> }
    <ul class="sources">
      for source in workspace.intake.sources { <SourceCard source={source}/> }
    </ul>
  </Stage>
}

view Metrics() {
  <fieldset class="metrics">
    <legend>"Which of these are upload times?"</legend>
    for name, is_ticked in workspace.intake.selection.names {
      <label>
        <input type="checkbox" checked={is_ticked} on.change={workspace.tick(name, checked)}/>
        {name}
      </label>
    }
  </fieldset>
}

view SourceCard(source: Source) {
  fn choose(changed: Choices) { workspace.choose(source.id, changed) }

  <li class="server-{source.color()}" class.off={not source.series.is_included}>
    <label class="title">
      <input
        type="checkbox"
        aria-label="Include {source.name}"
        checked={source.series.is_included}
        on.change={choose(Choices { ..source.choices, is_included: checked })}
      />
      <b>{source.name}</b>
      <small>{source.series.spans.size.with_noun("bucket")}</small>
    </label>
    <FindingField
      label="Unit of {source.name}"
      options={Unit.all.map(it => "In {it.plural}")}
      selected={Int(source.unit.value)}
      basis={source.unit.basis}
      reason={source.unit.reason}
      on.choose={choose(Choices { ..source.choices, unit: value.map(at => Unit.all[at]) })}
    />
    <FindingField
      label="Rows of {source.name}"
      options={Shape.all.map(it => Text(it.label))}
      selected={Int(source.shape.value)}
      basis={source.shape.basis}
      reason={source.shape.reason}
      on.choose={choose(Choices { ..source.choices, shape: value.map(at => Shape.all[at]) })}
    />
    <FindingField
      label="Counting of {source.name}"
      options={Counting.all.map(it => Text(it.label))}
      selected={Int(source.counting.value)}
      basis={source.counting.basis}
      reason={source.counting.reason}
      on.choose={choose(Choices { ..source.choices, counting: value.map(at => Counting.all[at]) })}
    />
  </li>
}

// `on.choose` gives the position of an option, or none to go back to what was recognized.
view FindingField(
  label: Str,
  options: [Text],
  selected: Int,
  basis: Basis,
  reason: Str,
  on.choose: Int?,
) {
  <div class="finding" class.guess={basis == :guess}>
    if basis == :stated {
      <span class="stated">{options[selected]}</span>
    } else {
      <select aria-label={label} value={selected} on.change={on.choose(value)}>
        for at, option in options key at { <option value="{at}">{option}</option> }
      </select>
    }
    <small>
      if basis == :guess { <b>"A guess. "</b> }
      "{reason} "
      if basis == :guess {
        <button class="link" aria-label="Confirm: {label}" on.click={on.choose(selected)}>
          "Confirm"
        </button>
      } else if basis == :chosen {
        <button class="link" aria-label="Reset: {label}" on.click={on.choose(none)}>"Reset"</button>
      }
    </small>
  </div>
}
