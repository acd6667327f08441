import browser
import icons { Icon }
import widgets/toasts

import ../exports { csv, report }
import ../workspace
import ./headline { usual_shares }

pub view ExportButtons() {
  <div class="row end exports">
    <button class="small ghost" disabled={workspace.accepted == 0} on.click={download()}>
      <Icon name={icons.download}/>"Download CSV"
    </button>
    <button
      class="small"
      disabled={workspace.accepted + workspace.in_other_groups == 0}
      on.click={copy_report()}
    >
      <Icon name={icons.clipboard_copy}/>"Copy report"
    </button>
  </div>
}

fn download() {
  Files.download(File([csv(workspace.combined.common)], "merged-histogram.csv"))
}

action copy_report() {
  skip if running

  shares = Set.of(usual_shares + [workspace.share]).keys().sorted()
  breakdown = if workspace.has_breakdown { some(workspace.breakdown) } else { none }
  text = report(
    workspace.intake, workspace.stretch, workspace.groups, breakdown, workspace.added_up, shares,
    workspace.targets,
  )
  if await Clipboard.write(text) {
    toasts.show("Copied the report.", kind: :success)
  } else {
    toasts.show("This browser wouldn't copy it.", kind: :error)
  }
}
