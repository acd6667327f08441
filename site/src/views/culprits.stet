// The coarse buckets that make the chosen percentile's range wide.
import fields
import extra/data_table { column }

import ../rules/bucket { Span }
import ../wording { bucket_text, share_number }
import ../workspace

const most_shown = 5

data CulpritRow { id: Text, owner: Text, color: Int, bucket: Text, uploads: Int, blame: F64 }
CulpritRow is fields.Fields

pub view Culprits(range: Span) {
  live rows = workspace.culprits.first_items(most_shown).map(culprit => {
    group = workspace.groups.all[culprit.bucket.series]
    CulpritRow {
      id: "{group.id}/{culprit.bucket.span.low}/{culprit.bucket.span.high}",
      owner: group.name,
      color: group.color,
      bucket: bucket_text(culprit.bucket.span),
      uploads: culprit.bucket.count,
      blame: culprit.blame,
    }
  })

  live columns = [
    if workspace.groups.is_grouped() {
      column("owner", workspace.grouping.text(), sortable: false, cell_class: "wrap")
    } else {
      column("owner", "Server", sortable: false)
    },
    column("bucket", "Bucket", sortable: false),
    column("uploads", "Uploads", sortable: false, numeric: true),
    column("blame", "Doubt", sortable: false),
  ]

  live table = data_table.table(@rows, row => row.id, @columns)

  <section class="part culprits" aria-label="Doubt">
    <hgroup>
      <h2>"Where the doubt about p{share_number(workspace.share)} comes from"</h2>
      if range.is_open_ended() {
        <p>
          "These buckets have no upper edge. Only a higher last edge can put a limit on the range."
        </p>
      } else {
        <p>
          "Split these buckets first. Each is weighed by its uploads and by how much of the range it covers."
        </p>
      }
    </hgroup>
    <data_table.Table
      table={@table}
      label="Coarse buckets"
      empty="There's no doubt at all."
      cards={false}
    >
      view cell(row, field) {
        match field {
          "owner" => <span class="swatch server-{row.color}">{row.owner}</span>
          "bucket" => "{row.bucket}"
          "uploads" => "{row.uploads.with_commas()}"
          else => <Blame blame={row.blame}/>
        }
      }
    </data_table.Table>
    <Remainder/>
  </section>
}

view Blame(blame: F64) {
  <span class="blame">
    <span class="track"><span style.width="{100.0 * blame}%"></span></span>
    <span class="figure">{blame_text(blame)}</span>
  </span>
}

view Remainder() {
  if workspace.culprits.size > most_shown {
    rest = workspace.culprits[most_shown..]
    <small class="muted remainder">
      "The other {blame_text(rest.sum(it => it.blame))} is in {rest.size.with_noun("more bucket")}."
    </small>
  }
}

fn blame_text(blame: F64) -> Text {
  if blame < 0.005 { "<1%" } else { "{(100.0 * blame).to_fixed(0)}%" }
}
