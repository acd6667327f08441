// The one distribution that all the servers' counts are merged into.
import fields
import extra/data_table { column }

import ../wording { bucket_text }
import ../workspace
import ./histogram { Histogram }

data MergedRow { id: Text, bucket: Text, uploads: Int, at_least: Int, at_most: Int }
MergedRow is fields.Fields

pub view Distribution() {
  live rows = workspace.combined.common.map(it => MergedRow {
    id: "{it.span.high}",
    bucket: bucket_text(it.span),
    uploads: it.count,
    at_least: it.at_least,
    at_most: it.at_most,
  })

  live columns = [
    column("bucket", "Upload time", sortable: false),
    column("uploads", "Uploads", sortable: false),
    column("at_least", "At least", sortable: false),
    column("at_most", "At most", sortable: false),
  ]

  live table = data_table.table(@rows, row => row.id, @columns)

  <section class="part distribution" aria-label="Merged distribution">
    <hgroup>
      <h2>"The merged distribution"</h2>
      <p>
        "Where a server's bucket lies across a common edge, its uploads are shared out evenly. "
        "That's an estimate, so no percentile or verdict uses it."
      </p>
    </hgroup>
    <Histogram/>
    <data_table.Table table={@table} label="Common buckets" cards={false}>
      view cell(row, field) {
        match field {
          "bucket" => "{row.bucket}"
          "uploads" => <b>{row.uploads.with_commas()}</b>
          "at_least" => "{row.at_least.with_commas()}"
          else => "{row.at_most.with_commas()}"
        }
      }
    </data_table.Table>
    if @table.page_count > 1 { <data_table.Footer table={@table}/> }
    <small class="muted sum">
      "The counts add up to {@rows.sum(row => row.uploads).with_commas()}, which is every accepted upload."
    </small>
  </section>
}
