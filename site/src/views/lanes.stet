// Each source's original buckets, drawn to the chart's scale so that their edges can be compared.
import ../charts/axes { TimeAxis }
import ../rules/bucket { Bucket, Span }
import ../wording { bucket_text, uploads }
import ../workspace

pub view Lanes(axis: TimeAxis, range: Span) {
  live by_source = workspace.buckets
    .filter(it => workspace.series[it.series].is_included)
    .chunks_by(it => it.series)
    .map(own => own.list())

  <div class="lanes">
    for own in @by_source key own[0].series { <Lane axis={axis} buckets={own}/> }
    <div
      class="range"
      style.left="{axis.x(range.low)}%"
      style.width="{axis.x(range.high) - axis.x(range.low)}%"
    ></div>
  </div>
  <p class="note">
    "Each server's own buckets. A stronger color holds more, and the hatched one causes the most doubt."
  </p>
  <details class="counts">
    <summary>"Each server's counts"</summary>
    <dl>
      for own in @by_source key own[0].series {
        source = workspace.intake.sources.get(own[0].series) else continue
        <div>
          <dt>{source.name}</dt>
          for i, bucket in own key i { <dd>{count_text(bucket)}</dd> }
        </div>
      }
    </dl>
  </details>
}

fn count_text(bucket: Bucket) -> Text { "{bucket_text(bucket.span)}: {uploads(bucket.count)}" }

view Lane(axis: TimeAxis, buckets: [Bucket]) {
  source = workspace.intake.sources.get(buckets[0].series) else return
  fullest = max(buckets.map(it => it.count).max() else 0, 1)

  <div class="lane server-{source.color()}" role="group" aria-label="Buckets of {source.name}">
    <span class="name" data-tip={source.name}>{source.name}</span>
    for i, bucket in buckets key i {
      left = axis.x(bucket.span.low)
      label = count_text(bucket)
      <div
        class="bucket"
        class.open-ended={bucket.span.is_open_ended()}
        class.blamed={workspace.culprits.first()?.bucket == bucket}
        role="img"
        aria-label={label}
        data-tip={label}
        style.left="{left}%"
        style.width="{axis.x(bucket.span.high) - left}%"
        style.--strength="{14.0 + 86.0 * (F64(bucket.count) / F64(fullest)).sqrt()}%"
      ></div>
    }
  </div>
}
