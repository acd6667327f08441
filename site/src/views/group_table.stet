// The breakdown, with a row for each group.
import fields
import extra/data_table { Query, column }

import ../breakdown { Row }
import ../explaining { comparison_text, group_range_text, target_text }
import ../wording { share_number }
import ../workspace
import ./targets { VerdictBadge }

const most_shown = 10

// `at` is its position in the breakdown.
data Line { id: Text, at: Int, group: Text, uploads: Int, range: Text, comparison: Text }
Line is fields.Fields

fn line_at(at: Int) -> Line {
  row = workspace.breakdown.rows[at]
  Line {
    id: workspace.groups.all[row.group].id,
    at,
    group: row.name,
    uploads: row.uploads,
    range: row.range.map(it => group_range_text(it)) else "",
    comparison: workspace.breakdown.comparison(row).map(it => comparison_text(it)) else "",
  }
}

pub view GroupTable() {
  var shows_all = false
  live size = workspace.breakdown.rows.size
  live lines =
    List.filled_by(if @shows_all { @size } else { min(@size, most_shown) }, at => line_at(at))

  live columns = [
    column("group", workspace.grouping.text(), sortable: false, cell_class: "wrap"),
    column("uploads", "Uploads", sortable: false),
    column("range", "p{share_number(workspace.share)}", sortable: false),
    column("comparison", "Compared", sortable: false, cell_class: "wrap"),
    column("verdicts", "Targets", hidden: workspace.targets.is_empty(), has_data: false),
  ]

  live table =
    data_table.table(@lines, line => line.id, @columns, Query { page_size: max(@lines.size, 1) })

  <section class="part breakdown" aria-label="Breakdown" tabindex="-1">
    <hgroup>
      <h2>"Each group's answer"</h2>
      <p>
        "The slowest are first."
        if workspace.breakdown.baseline_row() is some(baseline) {
          if baseline.uploads == 0 {
            " The baseline, “{baseline.name}”, has no uploads, so nothing is compared."
          } else {
            " Each is compared with “{baseline.name}” at p{share_number(workspace.share)}."
          }
        }
      </p>
    </hgroup>
    <data_table.Table table={@table} label="Groups" cards={false}>
      view cell(line, field) {
        row = workspace.breakdown.rows.get(line.at) else return
        match field {
          "group" => <Name row={row}/>
          "uploads" => <Uploads row={row}/>
          "range" => if row.uploads > 0 { <span class="range">{line.range}</span> }
          "comparison" => <Compared row={row} text={line.comparison}/>
          else => if row.uploads > 0 { <Verdicts row={row}/> }
        }
      }
    </data_table.Table>
    if @size > most_shown {
      <button class="small rest" on.click={@shows_all = not @shows_all}>
        if @shows_all { "Show the first {most_shown}" } else { "Show {@size - most_shown} more" }
      </button>
    }
  </section>
}

view Name(row: Row) {
  color = workspace.groups.all.get(row.group)?.color else return

  <b class="swatch server-{color} name">{row.name}</b>
  if workspace.groups.shown == row.group {
    <small class="muted">"Shown alone"</small>
  } else {
    <button class="link" aria-label="Show alone: {row.name}" on.click={show_alone(row.group)}>
      "Show alone"
    </button>
  }
}

// The group's answer is above the table, and may be out of view.
action show_alone(group: Int) {
  restart if running

  workspace.show_alone(group)
  await next_draw()
  Window.focus("group-bar")
}

view Uploads(row: Row) {
  if row.uploads == 0 {
    <span class="uploads muted">"No uploads"</span>
  } else {
    <span class="uploads">
      "{row.uploads.with_commas()} " <small>"from {row.servers.with_noun("server")}"</small>
    </span>
  }
}

view Compared(row: Row, text: Str) {
  if workspace.breakdown.is_baseline(row) {
    <b class="comparison">"Baseline"</b>
  } else {
    <span>
      if not text.is_empty() { <span class="comparison">{text}</span> }
      <button
        class="link"
        aria-label="Use as baseline: {row.name}"
        on.click={workspace.pick_baseline(row.group)}
      >
        "Use as baseline"
      </button>
    </span>
  }
}

view Verdicts(row: Row) {
  <div class="verdicts">
    for at, target in workspace.targets key at {
      <span class="goal" data-tip={target_text(target)}>"{target_text(target)} "</span>
      <VerdictBadge verdict={row.verdict(target)}/>
    }
  </div>
  if row.has_guesses {
    <small class="warning proviso">"if the guesses are right"</small>
  }
}
