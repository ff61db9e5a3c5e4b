// The plan, which is saved in the browser.
import storage
import ../rules/layouts
import ../rules/plan { Plan }

live slot = storage.slot("plan", layouts.example())

pub live plan = @slot.value

// Every change to the plan comes through here.
pub fn change(make_change: fn(edit Plan)) {
  var changed = copy @slot.value
  make_change(edit changed)
  if changed != @slot.value { @slot.set(changed) }
}
