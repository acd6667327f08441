import ../reading/snapshot { Unit }
import ../stages/cards { CardId, Choices }
import ../stages/grouping { Group }
import ../stages/recognize { Basis, Counting, Shape }
import ../stages/sources { Source }
import ../workspace
import ./stage { Stage }

pub view RecognizeStage() {
  live guesses = workspace.intake.guesses()
  live outcome = if workspace.intake.selection.is_waiting() {
    "Tick a name"
  } else if @guesses == 0 {
    "Nothing to check"
  } else {
    "{@guesses.with_noun("guess", "guesses")} to check"
  }

  <Stage id="recognize" number={2} title="Recognize the counts" outcome={@outcome}>
    if workspace.intake.selection.is_asked { <Metrics/> }
    if workspace.groups.is_grouped() {
      <Folds key={(workspace.edition, workspace.grouping)}/>
    } else {
      <ul class="sources">
        for source in workspace.intake.sources { <SourceCard source={source}/> }
      </ul>
    }
  </Stage>
}

view Folds() {
  // Another unit can move a card to another group, where it shouldn't be hidden.
  var changed_id: CardId? = none

  <div class="folds" tabindex="-1">
    for group in workspace.groups.all {
      if group.members.is_empty() { continue }
      <Fold group={group} changed_id={edit @changed_id}/>
    }
  </div>
}

view Fold(group: Group, edit changed_id: CardId?) {
  live sources = group.members.map(at => workspace.intake.sources[at])
  live guesses = group.guesses(workspace.intake.sources)
  live has_changed = @sources.any(source => source.id == @changed_id)
  var is_open = @guesses > 0

  // It never folds by itself, which would hide a card as its last guess was confirmed.
  task open_when_needed {
    restart on @guesses, @has_changed

    if @guesses > 0 or @has_changed { @is_open = true }
  }

  <details open={@is_open}>
    <summary on.click.prevent={@is_open = not @is_open}>
      <b class="swatch server-{group.color}">{group.name}</b>
      <small class="muted">" {@sources.size.with_noun("histogram")}"</small>
      if @guesses > 0 {
        <small class="warning">" {@guesses.with_noun("guess", "guesses")}"</small>
      }
    </summary>
    <ul class="sources">
      for source in @sources {
        <SourceCard source={source} on.changed={@changed_id = source.id}/>
      }
    </ul>
  </details>
}

view Metrics() {
  <fieldset class="metrics">
    <legend>"Which of these are upload times?"</legend>
    for name, is_ticked in workspace.intake.selection.names {
      <label>
        <input type="checkbox" checked={is_ticked} on.change={workspace.tick(name, checked)}/>
        {name}
      </label>
    }
  </fieldset>
}

view SourceCard(source: Source, on.changed) {
  fn choose(changed: Choices) {
    on.changed()
    workspace.choose(source.id, changed)
  }

  <li class="server-{source.color()}" class.off={not source.series.is_included}>
    <label class="title">
      <input
        type="checkbox"
        aria-label="Include {source.name}"
        checked={source.series.is_included}
        on.change={choose(Choices { ..source.choices, is_included: checked })}
      />
      <b>{source.name}</b>
      <small>{source.series.spans.size.with_noun("bucket")}</small>
    </label>
    <FindingField
      label="Unit of {source.name}"
      options={Unit.all.map(it => "In {it.plural}")}
      selected={Int(source.unit.value)}
      basis={source.unit.basis}
      reason={source.unit.reason}
      on.choose={choose(Choices { ..source.choices, unit: value.map(at => Unit.all[at]) })}
    />
    <FindingField
      label="Rows of {source.name}"
      options={Shape.all.map(it => Text(it.label))}
      selected={Int(source.shape.value)}
      basis={source.shape.basis}
      reason={source.shape.reason}
      on.choose={choose(Choices { ..source.choices, shape: value.map(at => Shape.all[at]) })}
    />
    <FindingField
      label="Counting of {source.name}"
      options={Counting.all.map(it => Text(it.label))}
      selected={Int(source.counting.value)}
      basis={source.counting.basis}
      reason={source.counting.reason}
      on.choose={choose(Choices { ..source.choices, counting: value.map(at => Counting.all[at]) })}
    />
  </li>
}

// `on.choose` gives the position of an option, or none to go back to what was recognized.
view FindingField(
  label: Str,
  options: [Text],
  selected: Int,
  basis: Basis,
  reason: Str,
  on.choose: Int?,
) {
  <div class="finding" class.guess={basis == :guess}>
    if basis == :stated {
      <span class="stated">{options[selected]}</span>
    } else {
      <select aria-label={label} value={selected} on.change={on.choose(value)}>
        for at, option in options key at { <option value="{at}">{option}</option> }
      </select>
    }
    <small>
      if basis == :guess { <b>"A guess. "</b> }
      "{reason} "
      if basis == :guess {
        <button class="link" aria-label="Confirm: {label}" on.click={on.choose(selected)}>
          "Confirm"
        </button>
      } else if basis == :chosen {
        <button class="link" aria-label="Reset: {label}" on.click={on.choose(none)}>"Reset"</button>
      }
    </small>
  </div>
}
