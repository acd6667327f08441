// Everything that comes out of the pipeline.
import ../caveats { caveats }
import ../explaining { bucket_name, names_text }
import ../wording { uploads }
import ../workspace
import ./chart { Chart }
import ./culprits { Culprits }
import ./distribution { Distribution }
import ./group_bar { GroupBar }
import ./group_table { GroupTable }
import ./headline { Headline, Percentiles }
import ./loading { ExampleButtons }
import ./targets { Targets }

// `on.visit` asks for the stage with that id to be shown.
pub view Answer(on.visit: Text) {
  <div class="answer">
    <section class="summary" aria-label="Summary">
      <GroupBar/>
      if workspace.range is some(range) {
        <Scope/>
        <Headline range={range}/>
        <Basis/>
        if names_text(workspace.intake) is some(names) { <p class="names">{names}</p> }
        <Caveats on.visit={on.visit(value)}/>
        <Percentiles key={workspace.edition}/>
      } else {
        <NoAnswer on.visit={on.visit(value)}/>
      }
      if workspace.has_breakdown {
        <GroupTable key={(workspace.edition, workspace.grouping)}/>
      }
      if workspace.range is some(range) { <Chart range={range}/> }
    </section>
    if workspace.range is some(range) {
      <Targets/>
      <Culprits range={range}/>
      <Distribution/>
    }
  </div>
}

view NoAnswer(on.visit: Text) {
  <div class="empty">
    if workspace.intake.selection.is_waiting() {
      <h2>"Which histograms are upload times?"</h2>
      <p>"The paste can't say, so tick at least one of their names."</p>
      <button class="primary" on.click={on.visit("recognize")}>"Show the names"</button>
    } else if workspace.intake.sources.is_empty() {
      <h2>"Nothing to combine yet"</h2>
      <p>"Paste some snapshots, or pick one of the examples."</p>
      <ExampleButtons/>
    } else if workspace.groups.shown_group() is some(group) and group.members.is_empty() {
      <h2>"No uploads in this group"</h2>
      <p>"The paste no longer has any of its histograms."</p>
    } else {
      <h2>
        if workspace.groups.shown is none {
          "No uploads were accepted"
        } else {
          "No uploads in this group"
        }
      </h2>
      <p>"Try a wider window, and check that a server is switched on."</p>
      <button on.click={on.visit("window")}>"Show the window"</button>
    }
    <Caveats on.visit={on.visit(value)}/>
  </div>
}

view Scope() {
  live servers = Set.of(workspace.answering.map(at => workspace.intake.sources[at].server)).size

  <p class="scope">"{workspace.stretch.text()} · {@servers.with_noun("server")}"</p>
}

view Basis() {
  <p class="basis">
    "That holds wherever the {uploads(workspace.accepted)} fell in their buckets."
    if workspace.culprits.first() is some(worst) {
      " The most doubt comes from {bucket_name(worst.bucket, workspace.groups)}."
    }
  </p>
}

view Caveats(on.visit: Text) {
  for caveat in caveats(workspace.intake, workspace.stretch) {
    is_error = caveat.concern == :unread
    <p class="alert caveat" class.danger={is_error} class.warning={not is_error}>
      <span>
        "{caveat.text} "
        <button class="link" on.click={on.visit(caveat.concern.stage)}>
          {caveat.concern.link}
        </button>
      </span>
    </p>
  }
}
