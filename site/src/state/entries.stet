// Saving an entry can move or redraw any control, so a press that leaves a field saves its entry
// only at the release.
import browser
import ./hooks { is_within, target_of }
import ./layout

// What the mouse's button is down on. A tap sends a mouse's press and release too, as it ends.
var pressed: Element? = none

// The entry of the field that this press has left. Its text is kept here, since Stet may put the
// saved value back in the field meanwhile.
type Unsaved { field: HTMLInputElement, typed: Text }

var unsaved: Unsaved? = none

pub live is_pressed = @pressed is not none

pub fn listen() {
  document.on_mousedown(press => begin(press), capture: true)
  document.on_change(change => hold_back(change), capture: true)

  // By the release, the browser has chosen what was clicked. A disabled button hears only the first
  // of these, and a tap's press comes between them.
  document.on_pointerup(release => finish(target_of(release)), capture: true)
  document.on_mouseup(release => finish(target_of(release)), capture: true)

  // After these, the release may never be heard.
  document.on_contextmenu(_ => finish(none), capture: true)
  document.on_dragstart(_ => finish(none), capture: true)
  document.on_keydown(_ => finish(none), capture: true)
}

// Saves whatever has been typed, with no wait for a release.
pub fn save_now() {
  finish(none)
  if document.query_selector("input.{hooks.entry}:focus") is some(field) { field.blur() }
}

fn begin(press: MouseEvent) {
  if press.button == 0 { @pressed = target_of(press) }
}

fn hold_back(change: Event) {
  if layout.is_held or not change.is_trusted or not is_within(change, hooks.entry) { return }

  // In the plan's frame, Stet leaves the field before any listener hears of a mouse's press.
  if @pressed is none and document.query_selector(".{hooks.plan_frame}:active") is none { return }

  field = change.target?.as<HTMLInputElement>() else return
  @unsaved = Unsaved { field, typed: field.value }
  change.stop_propagation()
}

fn finish(released_on: Element?) {
  control = @pressed.take()?.closest("button, input")
  entry = @unsaved.take() else return
  save(entry, if control?.contains(released_on) == true { control } else { none })
}

action save(entry: Unsaved, clicked: Element?) {
  overlap if running

  entry.field.value = entry.typed
  _ = await entry.field.dispatch_event(Event("change", bubbles: true))
  await next_draw()

  // A new output gives a speaker a new row in the desk's table, and the browser sends no click to a
  // control that has been replaced. Its successor has the same `hooks.lasting_id`.
  control = clicked else return
  if control.is_connected { return }

  successor = document.get_element_by_id(control.id)?.as<HTMLElement>() else return
  successor.focus(prevent_scroll: true)
  await successor.click()
}
