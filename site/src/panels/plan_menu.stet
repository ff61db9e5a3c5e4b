// Starting a plan, and carrying one between computers as a file.
import browser
import icons { Icon }
import json
import widgets/menus
import widgets/toasts
import ../rules/layouts
import ../rules/plan { read_plan }
import ../state/session
import ../state/store
import ./commands

// The largest plan takes a twentieth of this.
const max_file_size = 1_000_000

var files_opened = 0

fn save_file() {
  Files.download(File([json.encode(store.saved)], "{store.saved.name} speakers.json"))
}

action open_file(file: File) {
  queue if running

  text = if Files.size(file) <= max_file_size { await Files.read_text(file) } else { none }
  match read_plan(text else "") {
    some(plan) => session.start_over(plan)
    none => toasts.show(
      "That file isn't a plan that this page saved, so nothing was changed.",
      kind: :error,
    )
  }

  // A new key replaces the field, so that the same file can be chosen again.
  @files_opened += 1
}

pub view PlanMenu() {
  <menus.Menu class="ghost" aria-label="Plan">
    view label() {
      <Icon name={icons.folder_open}/><span class="wide-only">"Plan"</span>
    }
    <menus.MenuItem on.click={commands.run(:new_hall)}>"Start a new hall…"</menus.MenuItem>
    <menus.MenuItem on.click={choose_file()}>"Open a file…"</menus.MenuItem>
    <menus.MenuItem on.click={save_file()}>"Save as a file"</menus.MenuItem>
    <menus.MenuItem on.click={session.start_over(layouts.example())}>
      "Load the example"
    </menus.MenuItem>
  </menus.Menu>
  <input
    type="file"
    id="plan-file"
    class="sr-only"
    tabindex="-1"
    accept=".json,application/json"
    aria-label="Plan file"
    key={@files_opened}
    on.change={for file in event.files { open_file(file) }}
  />
}

action choose_file() {
  skip if running

  await document.element("input#plan-file").click()
}

pub view StorageWarning() {
  if store.is_unreadable {
    <p class="alert warning" role="alert">
      "The plan that this browser had saved couldn't be read, so this is the example."
    </p>
  }
  if store.has_failed {
    <p class="alert danger" role="alert">
      "This browser couldn't save your changes. To keep them, choose Save as a file in the Plan menu."
    </p>
  }
}
