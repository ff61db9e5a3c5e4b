// The plan, which is saved in the browser, and its history.
import storage
import extra/undo
import widgets/toasts
import ../rules/edits { Edit, apply }
import ../rules/layouts
import ../rules/plan { Plan }

var history = undo.History<Plan>.new(max_steps: 200)

// An edit that's still under the pointer. It's drawn, but isn't saved until it's let go.
var preview: Edit? = none

// How many times this tab has heard of another's save.
pub var outside_saves = 0

live slot =
  storage.slot("plan", layouts.example(), shows_notice: false, on.outside_change: hear_save())

pub live saved = @slot.value
pub live plan = if @preview is some(edit_in_hand) { edited(@saved, edit_in_hand) } else { @saved }
pub live is_unreadable = @slot.is_unreadable
pub live has_failed = @slot.has_failed
pub live can_undo = @history.can_undo()
pub live can_redo = @history.can_redo()

// Undo would erase what another tab has just done, so the history starts over.
fn hear_save() {
  @history.clear()
  @outside_saves += 1
}

fn edited(take plan: Plan, change: Edit) -> Plan {
  apply(edit plan, change)
  plan
}

// Every change within the plan comes through here, and is one step to undo.
pub fn change<R: Owned>(make_change: fn(edit Plan) -> R) -> R {
  var changed = copy @saved
  outcome = make_change(edit changed)
  if changed != @saved {
    @history.record(@saved)
    save(@saved, changed)
  }

  outcome
}

// This is one step to undo too. If `present` is out of date, it saves nothing and returns false.
pub fn replace_plan(present: Plan, next: Plan) -> Bool {
  @history.record(present)
  save(present, next)
}

// A change is worked out from the plan that's showing. If this tab has missed another's save, that
// plan is out of date, so the change is turned down and the newest plan is shown.
fn save(shown: Plan, next: Plan) -> ignorable Bool {
  was_newest = @slot.change(newest => {
    if newest != shown { return false }
    newest = copy next
    true
  })

  if not was_newest {
    @history.clear()
    toasts.show("Another tab had changed this plan, so make your change again.", kind: :warning)
  }

  was_newest
}

pub fn show_preview(next: Edit?) { @preview = next }

pub fn keep_preview() {
  if replace(edit @preview, none) is some(finished) { change(plan => apply(edit plan, finished)) }
}

pub fn undo() {
  var earlier = copy @saved
  if @history.undo(edit earlier) { save(@saved, earlier) }
}

pub fn redo() {
  var later = copy @saved
  if @history.redo(edit later) { save(@saved, later) }
}
