// The commands that have keys, and the buttons for the two that are used most.
import icons { Icon }
import widgets/shortcuts { Command }
import ../state/gestures
import ../state/pieces
import ../state/session
import ../state/store

pub type Action = undo | redo | remove | put_down | print | new_hall | help

pub type Overlay = sheets | new_hall | help

// The dialog that's open, if any.
pub var overlay: Overlay? = none

pub fn close_overlay() { @overlay = none }

// As a constant, this would stop the proofs in app.stet, which can't follow the check on its keys.
pub live commands: List<Command<Action>> = [
  Command { id: :undo, label: "Undo", keys: "mod+z" },
  Command { id: :redo, label: "Redo", keys: "mod+shift+z" },
  Command { id: :remove, label: "Remove the selected speaker or pew", keys: "delete" },
  Command { id: :remove, label: "The same, on a Mac", keys: "backspace" },
  Command { id: :put_down, label: "Cancel a drag, or deselect", keys: "escape" },
  Command { id: :print, label: "Print the settings", keys: "mod+p" },
  Command { id: :help, label: "How it works", keys: "?" },
]

pub fn run(action: Action) {
  was_dragging = gestures.cancel()
  match action {
    :undo => if not was_dragging { store.undo() }
    :redo => store.redo()
    :print => @overlay = :sheets
    :new_hall => @overlay = :new_hall
    :help => @overlay = :help
    :remove => pieces.remove_selected()
    :put_down => if not was_dragging { session.select(none) }
  }
}

pub view HistoryButtons() {
  <button
    class="ghost icon"
    aria-label="Undo"
    data-tip="Undo"
    disabled={not store.can_undo}
    on.click={run(:undo)}
  >
    <Icon name={icons.undo_2}/>
  </button>
  <button
    class="ghost icon"
    aria-label="Redo"
    data-tip="Redo"
    disabled={not store.can_redo}
    on.click={run(:redo)}
  >
    <Icon name={icons.redo_2}/>
  </button>
}
