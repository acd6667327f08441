// Everything that comes out of the pipeline.
import ../wording { uploads }
import ../workspace
import ./chart { Chart }
import ./headline { Headline, Percentiles }
import ./targets { Targets }

pub view Answer() {
  <div class="answer">
    if workspace.range is some(range) {
      <section class="summary" aria-label="Summary">
        <Headline range={range}/>
        <p class="basis">
          "That holds wherever the {uploads(workspace.accepted)} fell in their buckets."
        </p>
        <Percentiles/>
        <Chart range={range}/>
      </section>
      <Targets/>
    } else {
      <div class="empty">
        <h2>"Nothing to combine yet"</h2>
        <p>"Paste some snapshots, or pick one of the examples."</p>
      </div>
    }
  </div>
}
