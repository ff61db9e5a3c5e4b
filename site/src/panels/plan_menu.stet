// Starting a plan, and carrying one between computers as a file.
import browser
import icons { Icon }
import json
import widgets/dialog
import widgets/menus
import widgets/toasts
import ../rules/layouts
import ../rules/plan { read_plan }
import ../state/replacing { Question }
import ../state/store
import ./commands

// The largest plan takes a twentieth of this.
const max_file_size = 1_000_000

var files_opened = 0

fn save_file() {
  Files.download(File([json.encode(store.saved)], "{store.saved.name} speakers.json"))
}

action open_file(file: File) {
  queue if running

  text = if Files.size(file) <= max_file_size { await Files.read_text(file) } else { none }
  match read_plan(text else "") {
    some(plan) => _ = await replacing.offer(plan)
    none => toasts.show(
      "That file isn't a plan that this page saved, so nothing was changed.",
      kind: :error,
    )
  }

  // A new key replaces the field, so that the same file can be chosen again.
  @files_opened += 1
}

action load_example() {
  skip if running

  _ = await replacing.offer(layouts.example())
}

pub view PlanMenu() {
  <menus.Menu class="ghost" aria-label="Plan">
    view label() {
      <Icon name={icons.folder_open}/><span class="wide-only">"Plan"</span>
    }
    <menus.MenuItem on.click={commands.run(:new_hall)}>"Start a new hall…"</menus.MenuItem>
    <menus.MenuItem on.click={choose_file()}>"Open a file…"</menus.MenuItem>
    <menus.MenuItem on.click={save_file()}>"Save as a file"</menus.MenuItem>
    <menus.MenuItem on.click={load_example()}>"Load the example"</menus.MenuItem>
  </menus.Menu>
  <input
    type="file"
    id="plan-file"
    class="sr-only"
    tabindex="-1"
    accept=".json,application/json"
    aria-label="Plan file"
    key={@files_opened}
    on.change={for file in event.files { open_file(file) }}
  />
}

action choose_file() {
  skip if running

  await document.element("input#plan-file").click()
}

pub view ReplaceDialog(question: Question) {
  <dialog.AlertDialog
    id="replace"
    aria-labelledby="replace-question"
    aria-describedby="replace-detail"
    on.close={replacing.cancel()}
  >
    <h2 id="replace-question">"Replace {question.present} with {question.next}?"</h2>
    if replacing.is_out_of_date {
      <p id="replace-detail" class="alert warning" role="alert">
        "Another tab changed this plan, so nothing was replaced. Cancel, and choose again."
      </p>
    } else {
      <p id="replace-detail">
        "This browser may hold the only copy of your plan. Undo can bring it back, but not after a "
        "reload. To keep it, save it as a file first."
      </p>
    }
    <footer>
      <button on.click={save_file()}>"Save as a file"</button>
      if not replacing.is_out_of_date {
        <button class="danger" on.click={replacing.agree()}>"Replace"</button>
      }
      <button autofocus on.click={replacing.cancel()}>"Cancel"</button>
    </footer>
  </dialog.AlertDialog>
}

pub view StorageWarning() {
  if store.is_unreadable {
    <p class="alert warning" role="alert">
      "The plan that this browser had saved couldn't be read, so this is the example."
    </p>
  }
  if store.has_failed {
    <p class="alert danger" role="alert">
      "This browser couldn't save your changes. To keep them, choose Save as a file in the Plan menu."
    </p>
  }
}
