// The original buckets, drawn to the chart's scale so that their edges can be compared.
import ../charts/axes { TimeAxis }
import ../charts/lanes { Lane, lanes }
import ../rules/bucket { Bucket, Span }
import ../wording { bucket_text, uploads }
import ../workspace

pub view Lanes(axis: TimeAxis, range: Span) {
  live drawn = Set.of(workspace.answering)
  live all = lanes(workspace.groups, workspace.buckets.filter(it => @drawn.has(it.series)))
  live owner = if workspace.groups.is_grouped() { "group" } else { "server" }

  <div class="lanes">
    for at, lane in @all key at { <LaneView axis={axis} lane={lane}/> }
    <div
      class="range"
      style.left="{axis.x(range.low)}%"
      style.width="{axis.x(range.high) - axis.x(range.low)}%"
    ></div>
  </div>
  <p class="note">
    "Each {@owner}'s own buckets. A stronger color holds more, and the hatched one causes the most doubt."
  </p>
  <details class="counts">
    <summary>"Each {@owner}'s counts"</summary>
    <dl>
      for at, lane in @all key at {
        <div>
          <dt>{lane.name}</dt>
          for i, bucket in lane.buckets key i { <dd>{count_text(bucket)}</dd> }
        </div>
      }
    </dl>
  </details>
}

fn count_text(bucket: Bucket) -> Text { "{bucket_text(bucket.span)}: {uploads(bucket.count)}" }

view LaneView(axis: TimeAxis, lane: Lane) {
  worst = workspace.culprits.first()?.bucket
  fullest = max(lane.buckets.map(it => it.count).max() else 0, 1)

  <div class="lane server-{lane.color}" role="group" aria-label="Buckets of {lane.name}">
    <span class="name" data-tip={lane.name}>{lane.name}</span>
    for i, bucket in lane.buckets key i {
      left = axis.x(bucket.span.low)
      label = count_text(bucket)
      <div
        class="bucket"
        class.open-ended={bucket.span.is_open_ended()}
        class.blamed={
          bucket.count > 0 and worst?.series == bucket.series and worst?.span == bucket.span
        }
        role="img"
        aria-label={label}
        data-tip={label}
        style.left="{left}%"
        style.width="{axis.x(bucket.span.high) - left}%"
        style.--strength="{14.0 + 86.0 * (F64(bucket.count) / F64(fullest)).sqrt()}%"
      ></div>
    }
  </div>
}
