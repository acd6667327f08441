import uploads
import extra/code_view { CodeField, Mark }

import ../reading/csv { csv_heading }
import ../reading/paste { file_divider }
import ../reading/snapshot { Problem }
import ../workspace
import ./loading { LoadingButtons }
import ./stage { Stage }

const problems_shown = 5

pub view PasteStage() {
  live servers = workspace.intake.servers.size.with_noun("server")
  live snapshots = (
    workspace.intake.sources.sum(it => it.series.steps.size) + workspace.intake.unticked.size
  ).with_noun("snapshot")

  <Stage id="paste" number={1} title="Paste snapshots" outcome="{@snapshots} from {@servers}">
    <LoadingButtons/>
    <uploads.DropZone class="editor" on.files={loading.open_files(value)}>
      <Editor key={workspace.edition}/>
    </uploads.DropZone>
    <Problems problems={workspace.intake.problems}/>
    <FormatHelp/>
  </Stage>
}

view Editor() {
  var draft = workspace.text
  live marks = marks_for(workspace.text, workspace.intake.problems)

  task pass_on {
    restart on @draft

    workspace.set_text(@draft)
  }

  <CodeField
    id="snapshots"
    aria-label="Snapshots"
    placeholder="Paste tables, Prometheus scrapes or this page's CSVs here."
    marks={@marks}
    value={edit @draft}
  />
}

fn marks_for(text: Str, problems: [Problem]) -> List<Mark> {
  if problems.is_empty() { return [] }
  lines = text.lines()
  problems.map(it => Mark { line: it.line, start: 0, end: lines[it.line - 1].size })
}

view Problems(problems: [Problem]) {
  if not problems.is_empty() {
    <ul class="problems" aria-label="Left out">
      for i, problem in problems.first_items(problems_shown) key i {
        <li><b>"Line {problem.line}: "</b>{problem.message}</li>
      }
      if problems.size > problems_shown { <li>"And {problems.size - problems_shown} more."</li> }
    </ul>
  }
}

pub const table_sample = """
  server web-1
  edges ms  100  250  1000  inf
  14:00      40   25     9    1
  14:05      95   61    20    2
  """

pub const scrape_sample = """
  @ 14:00
  upload_seconds_bucket\{instance="web-2",le="0.5"} 80
  upload_seconds_bucket\{instance="web-2",le="+Inf"} 96
  """

pub const csv_sample = """
  server eu
  {csv_heading}
  0,1000,90,90,90
  1000,inf,10,10,10
  """

view FormatHelp() {
  <details>
    <summary>"What can I paste?"</summary>
    <p>
      "A table for each server, with the buckets' upper edges and then a row for each snapshot:"
    </p>
    <pre>{table_sample}</pre>
    <p>
      "Spaces, tabs or commas divide the columns. Give new edges where a server was upgraded, and "
      "end a row with " <code>"restart"</code> " if it restarted without any count falling."
    </p>
    <p>"Or Prometheus scrapes. If they have no timestamps, put the time above each:"</p>
    <pre>{scrape_sample}</pre>
    <p>
      "If a whole /metrics page has no " <code>"instance"</code> " label, put a line such as "
      <code>"server web-2"</code> " above it. Otherwise each set of labels is taken for a server."
    </p>
    <p>"Or CSVs that this page downloaded, each of which is one snapshot:"</p>
    <pre>{csv_sample}</pre>
    <p>
      "Download them with the common buckets set to Exact. Rows that are only estimates are joined "
      "into wider buckets."
    </p>
    <p>
      "Files that are opened together have the line " <code>{file_divider}</code> " between them. "
      "No server, edges or time above it applies below it."
    </p>
    <p>"Nothing that you paste leaves this browser."</p>
  </details>
}
