// A tap's click is aimed after the finger lifts, when something else may have taken the plan's
// place. This drops such a click.
import browser
import ./hooks { is_within }

// Whether the latest press was a finger's or a pen's, on the plan.
var is_tap_on_plan = false

pub fn listen() {
  document.on_pointerdown(press => note(press), capture: true)
  document.on_mousedown(press => ignore_if_stray(press), capture: true)
  document.on_click(click => ignore_if_stray(click), capture: true)
}

fn note(press: browser.PointerEvent) {
  @is_tap_on_plan = press.pointer_type != "mouse" and is_within(press, hooks.plan)
}

// A click that a key sends has a `detail` of 0.
fn ignore_if_stray(event: MouseEvent) {
  if not @is_tap_on_plan or event.detail == 0 or is_within(event, hooks.plan) { return }

  event.prevent_default()
  event.stop_propagation()
}
