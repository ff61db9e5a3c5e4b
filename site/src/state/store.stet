// The plan, which is saved in the browser.
import storage
import ../rules/layouts

live slot = storage.slot("plan", layouts.example())

pub live plan = @slot.value
