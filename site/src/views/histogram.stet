// The merged distribution as bars, each in its servers' or groups' colors, with a whisker for its
// bounds.
import ../rules/bucket { Count }
import ../rules/by_group { split }
import ../rules/merge { Combined, CommonBucket, merge }
import ../stages/grouping { Groups }
import ../wording { bucket_text, short_time, uploads }
import ../workspace

const most_labels = 9

// One server's or group's count in each common bucket.
data Layer { name: Text, color: Int, counts: List<Count> }

// Each original bucket is shared out by itself, so the layers add up to the merged counts.
fn layers_of(groups: Groups, combined: Combined) -> List<Layer> {
  var layers = List<Layer>()
  for at, own in split(combined.original, groups.of_source, groups.all.size) {
    counts = merge(own, combined.grid).map(bucket => bucket.count)
    if counts.sum() == 0 { continue }
    layers.push(Layer { name: groups.all[at].name, color: groups.all[at].color, counts })
  }

  layers
}

pub view Histogram() {
  live common = workspace.combined.common
  live tallest = F64(@common.map(bucket => bucket.at_most).max() else 1)
  live label_every = @common.size.ceil_div(most_labels)
  live groups = if workspace.groups.is_grouped() {
    workspace.groups
  } else {
    Groups(workspace.intake, :server)
  }

  live layers = layers_of(@groups, workspace.combined)

  <figure>
    <figcaption>
      for layer in @layers key layer.name {
        <span class="swatch server-{layer.color}">{layer.name}</span>
      }
      <span class="whisker-key">"Fewest to most that it could hold"</span>
    </figcaption>
    <div class="columns-of-bars">
      for at, bucket in @common key at {
        label = "{bucket_text(bucket.span)}: {count_text(bucket)}"
        <div class="bar" role="img" aria-label={label} data-tip={label}>
          for layer in @layers key layer.name {
            <div
              class="layer server-{layer.color}"
              style.height="{100.0 * F64(layer.counts[at]) / @tallest}%"
            ></div>
          }
          if bucket.at_least < bucket.at_most {
            <div
              class="whisker"
              style.bottom="{100.0 * F64(bucket.at_least) / @tallest}%"
              style.height="{100.0 * F64(bucket.at_most - bucket.at_least) / @tallest}%"
            ></div>
          }
          if at % @label_every == 0 and not bucket.span.is_open_ended() {
            <span class="edge" class.minor={@common.size > 5 and at / @label_every % 2 == 1}>
              {short_time(bucket.span.high)}
            </span>
          }
        </div>
      }
    </div>
  </figure>
}

fn count_text(bucket: CommonBucket) -> Text {
  if bucket.at_least == bucket.at_most { return "exactly {uploads(bucket.count)}" }
  "about {uploads(bucket.count)}, from {bucket.at_least.with_commas()} to {bucket.at_most.with_commas()}"
}
