// Everything that comes out of the pipeline.
import ../caveats { caveats }
import ../explaining { bucket_name, names_text }
import ../wording { uploads }
import ../workspace
import ./chart { Chart }
import ./culprits { Culprits }
import ./distribution { Distribution }
import ./headline { Headline, Percentiles }
import ./loading { ExampleButtons }
import ./targets { Targets }

// `on.visit` asks for the stage with that id to be shown.
pub view Answer(on.visit: Text) {
  live servers =
    Set.of(workspace.intake.sources.filter(it => it.series.is_included).map(it => it.server)).size

  <div class="answer">
    if workspace.range is some(range) {
      <section class="summary" aria-label="Summary">
        <p class="scope">"{workspace.stretch.text()} · {@servers.with_noun("server")}"</p>
        <Headline range={range}/>
        <Basis/>
        if names_text(workspace.intake) is some(names) { <p class="names">{names}</p> }
        <Caveats on.visit={on.visit(value)}/>
        <Percentiles key={workspace.edition}/>
        <Chart range={range}/>
      </section>
      <Targets/>
      <Culprits range={range}/>
      <Distribution/>
    } else if workspace.intake.selection.is_waiting() {
      <div class="empty">
        <h2>"Which histograms are upload times?"</h2>
        <p>"The paste can't say, so tick at least one of their names."</p>
        <button class="primary" on.click={on.visit("recognize")}>"Show the names"</button>
        <Caveats on.visit={on.visit(value)}/>
      </div>
    } else if workspace.intake.sources.is_empty() {
      <div class="empty">
        <h2>"Nothing to combine yet"</h2>
        <p>"Paste some snapshots, or pick one of the examples."</p>
        <ExampleButtons/>
        <Caveats on.visit={on.visit(value)}/>
      </div>
    } else {
      <div class="empty">
        <h2>"No uploads were accepted"</h2>
        <p>"Try a wider window, and check that a server is switched on."</p>
        <button on.click={on.visit("window")}>"Show the window"</button>
        <Caveats on.visit={on.visit(value)}/>
      </div>
    }
  </div>
}

view Basis() {
  <p class="basis">
    "That holds wherever the {uploads(workspace.accepted)} fell in their buckets."
    if workspace.culprits.first() is some(worst) {
      " The most doubt comes from {bucket_name(worst.bucket, workspace.intake.sources)}."
    }
  </p>
}

view Caveats(on.visit: Text) {
  for caveat in caveats(workspace.intake, workspace.stretch) {
    is_error = caveat.concern == :unread
    <p class="alert caveat" class.danger={is_error} class.warning={not is_error}>
      <span>
        "{caveat.text} "
        <button class="link" on.click={on.visit(caveat.concern.stage)}>
          {caveat.concern.link}
        </button>
      </span>
    </p>
  }
}
