// Nothing that the page shows during a press may change what the press acts on. Saving an entry can
// move or redraw any control, so a press that leaves a field saves its entry only at the release.
import browser
import ./layout

// What the mouse's button is down on. A tap sends a mouse's press and release too, as it ends.
var pressed: Element? = none

// The entry of the field that this press has left. Its text is kept here, since Stet may put the
// saved value back in the field meanwhile.
type Unsaved { field: HTMLInputElement, typed: Text }

var unsaved: Unsaved? = none

// Whether the latest press was a finger's or a pen's, on the plan.
var is_tap_on_plan = false

pub live is_under_way = @pressed is not none or layout.is_held

pub fn listen() {
  document.on_mousedown(press => begin(press), capture: true)
  document.on_change(change => hold_back(change), capture: true)

  // By the release, the browser has chosen what was clicked. A disabled button hears only the first
  // of these, and a tap's press comes between them.
  document.on_pointerup(release => finish(target_of(release)), capture: true)
  document.on_mouseup(release => finish(target_of(release)), capture: true)

  // After these, the release may never be heard.
  document.on_contextmenu(_ => finish(none), capture: true)
  document.on_dragstart(_ => finish(none), capture: true)
  document.on_keydown(_ => finish(none), capture: true)

  // These are for the plan and the sliders.
  document.on_pointerdown(press => take_hold(press), capture: true)
  document.on_pointerup(release => layout.let_go(release), capture: true)
  document.on_pointercancel(release => layout.let_go(release), capture: true)
  document.on_mousedown(press => ignore_if_stray(press), capture: true)
  document.on_click(click => ignore_if_stray(click), capture: true)
}

fn target_of(event: Event) -> Element? { event.target?.as<Element>() }

fn is_within(event: Event, selector: Str) -> Bool {
  target_of(event)?.closest(selector) is not none
}

fn begin(press: MouseEvent) {
  if press.button == 0 { @pressed = target_of(press) }
}

fn hold_back(change: Event) {
  if layout.is_held or not change.is_trusted or not is_within(change, ".entry") { return }

  // In the plan's frame, Stet leaves the field before any listener hears of a mouse's press.
  if @pressed is none and document.query_selector(".plan-frame:active") is none { return }

  field = change.target?.as<HTMLInputElement>() else return
  @unsaved = Unsaved { field, typed: field.value }
  change.stop_propagation()
}

// The plan and the sliders act as soon as they're pressed, and could remove or overrule a field
// with its entry unsaved. So it's saved first, and the layout is held instead.
fn take_hold(press: browser.PointerEvent) {
  @is_tap_on_plan = press.pointer_type != "mouse" and is_within(press, "#plan")
  if press.button != 0 or not is_within(press, "#plan, [type=range]") { return }

  layout.hold(press)
  finish(none)
  if document.query_selector("input.entry:focus") is some(field) { field.blur() }
}

// A tap's click is aimed after the finger lifts, when something else may have taken the plan's
// place. One that a key sends has a `detail` of 0.
fn ignore_if_stray(event: MouseEvent) {
  if not @is_tap_on_plan or event.detail == 0 or is_within(event, "#plan") { return }

  event.prevent_default()
  event.stop_propagation()
}

fn finish(released_on: Element?) {
  control = @pressed.take()?.closest("button, input")
  entry = @unsaved.take() else return
  save(entry, if control?.contains(released_on) == true { control } else { none })
}

action save(entry: Unsaved, clicked: Element?) {
  overlap if running

  entry.field.value = entry.typed
  _ = await entry.field.dispatch_event(Event("change", bubbles: true))
  await next_draw()

  // A new output gives a speaker a new row in the desk's table, and the browser sends no click to a
  // control that has been replaced. Its successor has the same id.
  control = clicked else return
  if control.is_connected { return }

  successor = document.get_element_by_id(control.id)?.as<HTMLElement>() else return
  successor.focus(prevent_scroll: true)
  await successor.click()
}
