// The breakdown, with a row for each group.
import fields
import extra/data_table { Query, column }

import ../breakdown { Row }
import ../explaining { group_range_text, target_text }
import ../rules/bounds { Target }
import ../wording { share_number }
import ../workspace
import ./targets { VerdictBadge }

const most_shown = 10

// `at` is its position in the breakdown.
data Line { id: Text, at: Int }
Line is fields.Fields

pub view GroupTable() {
  var shows_all = false
  live size = workspace.breakdown.rows.size
  live lines = List.filled_by(if @shows_all { @size } else { min(@size, most_shown) }, at => Line {
    id: workspace.groups.all[workspace.breakdown.rows[at].group].id,
    at,
  })

  // The targets' columns have a fixed width, so that dragging a pin can't move the chart below.
  live columns = [
    column("group", workspace.grouping.text(), cell_class: "wrap", has_data: false),
    column("uploads", "Uploads", numeric: true, has_data: false),
    column("range", "p{share_number(workspace.share)}", has_data: false),
  ].list()
    + List.filled_by(
      workspace.targets.size,
      at => column("{at}", target_text(workspace.targets[at]), width: 112, has_data: false),
    )

  live table =
    data_table.table(@lines, line => line.id, @columns, Query { page_size: max(@lines.size, 1) })

  <section class="part breakdown" aria-label="Breakdown" tabindex="-1">
    <hgroup>
      <h2>"Each group's answer"</h2>
      <p>"The slowest are first."</p>
    </hgroup>
    <data_table.Table table={@table} label="Groups" class="in-pane">
      view cell(line, field) {
        row = workspace.breakdown.rows.get(line.at) else return
        match field {
          "group" => <Name row={row}/>
          "uploads" => <Uploads row={row}/>
          "range" => if row.range is some(range) {
            <span class="range">{group_range_text(range)}</span>
          }
          else => if workspace.targets.get(field.to_int() else never) is some(target) {
            <RowVerdict row={row} target={target}/>
          }
        }
      }
    </data_table.Table>
    if @size > most_shown {
      <button class="small rest" on.click={@shows_all = not @shows_all}>
        if @shows_all { "Show the first {most_shown}" } else { "Show {@size - most_shown} more" }
      </button>
    }
  </section>
}

view Name(row: Row) {
  color = workspace.groups.all.get(row.group)?.color else return

  <b class="swatch server-{color} name">{row.name}</b>
}

view Uploads(row: Row) {
  if row.uploads == 0 {
    <span class="uploads muted">"No uploads"</span>
  } else {
    <span class="uploads">
      "{row.uploads.with_commas()} " <small>"from {row.servers.with_noun("server")}"</small>
    </span>
  }
}

view RowVerdict(row: Row, target: Target) {
  if row.uploads > 0 {
    <span class="verdict">
      <VerdictBadge verdict={row.verdict(target)}/>
      if row.has_guesses { " " <small class="warning">"rests on a guess"</small> }
    </span>
  }
}
