// The plan, which is saved in the browser, and its history.
import storage
import extra/undo
import ../rules/edits { Edit, apply }
import ../rules/layouts
import ../rules/plan { Plan }

var history = undo.History<Plan>.new(max_steps: 200)

// An edit that's still under the pointer. It's drawn, but isn't saved until it's let go.
var preview: Edit? = none

// Undo would erase what another tab has just done, so the history starts over.
live slot =
  storage.slot("plan", layouts.example(), shows_notice: false, on.outside_change: @history.clear())

pub live saved = @slot.value
pub live plan = if @preview is some(edit_in_hand) { edited(@saved, edit_in_hand) } else { @saved }
pub live is_unreadable = @slot.is_unreadable
pub live has_failed = @slot.has_failed
pub live can_undo = @history.can_undo()
pub live can_redo = @history.can_redo()

fn edited(take plan: Plan, change: Edit) -> Plan {
  apply(edit plan, change)
  plan
}

// Every change to the plan comes through here, and is one step to undo.
pub fn change<R: Owned>(make_change: fn(edit Plan) -> R) -> R {
  var changed = copy @saved
  outcome = make_change(edit changed)
  if changed != @saved {
    @history.record(@saved)
    @slot.set(changed)
  }

  outcome
}

pub fn show_preview(next: Edit?) { @preview = next }

pub fn keep_preview() {
  if replace(edit @preview, none) is some(finished) { change(plan => apply(edit plan, finished)) }
}

pub fn undo() {
  var earlier = copy @saved
  if @history.undo(edit earlier) { @slot.set(earlier) }
}

pub fn redo() {
  var later = copy @saved
  if @history.redo(edit later) { @slot.set(later) }
}
