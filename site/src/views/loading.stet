// The ways to start on other snapshots. Each offers to put the old ones back.
import icons { Icon }
import uploads
import widgets/menus
import widgets/toasts

import ../examples { Example }
import ../reading/paste { join_files }
import ../work { Work }
import ../workspace

const most_bytes = 4_000_000

pub view LoadingButtons() {
  <div class="row loading">
    <menus.Menu class="small">
      view label() { <Icon name={icons.flask_conical}/>"Examples" }
      for example in Example.all {
        <menus.MenuItem on.click={load(example)}>{example.title}</menus.MenuItem>
      }
    </menus.Menu>
    <uploads.FileButton class="small" on.files={open_files(value)}>
      <Icon name={icons.folder_open}/>"Open files"
    </uploads.FileButton>
    <button class="small ghost end" disabled={workspace.text.is_empty()} on.click={clear()}>
      "Clear"
    </button>
  </div>
}

pub view ExampleButtons() {
  <div class="stack examples">
    for example in Example.all {
      <button on.click={load(example)}>{example.title}</button>
    }
  </div>
}

fn load(example: Example) { start_on(Work.example(example), "Loaded an example.") }

fn clear() {
  start_on(workspace.current.with_text(""), "Cleared the snapshots.")
  Window.focus("snapshots")
}

action start_on(next: Work, notice: Text) {
  overlap if running

  before = copy workspace.current
  workspace.replace_all(next)
  if before.is_worth_keeping() and await toasts.show_with_button(notice, "Undo", duration: 20s) {
    if workspace.current == next {
      workspace.replace_all(before)
    } else {
      start_on(before, "Put the earlier work back.")
    }
  }
}

pub action open_files(files: List<File>) {
  queue if running

  if files.sum(file => Files.size(file)) > most_bytes {
    return toasts.show("That's over 4 MB. Try just the histogram's lines.", kind: :error)
  }

  var texts = List<Text>()
  for file in files {
    text = await Files.read_text(file)
      else return toasts.show("{Files.name(file)} isn't text.", kind: :error)
    texts.push(text)
  }

  start_on(workspace.current.with_text(join_files(texts)), "Opened {files.size.with_noun("file")}.")
}
