// Nothing that the page shows during a press may change what the press acts on. That takes three
// jobs, which are started here: saving an entry, dropping a stray tap, and holding the layout.
import browser
import ./entries
import ./hooks { is_within }
import ./layout
import ./stray_taps

pub live is_under_way = entries.is_pressed or layout.is_held

pub fn listen() {
  entries.listen()
  stray_taps.listen()

  // These come last, so that the others hear of a press or a release before it changes the page.
  document.on_pointerdown(press => take_hold(press), capture: true)
  document.on_pointerup(release => layout.let_go(release), capture: true)
  document.on_pointercancel(release => layout.let_go(release), capture: true)
}

// The plan and the sliders act as soon as they're pressed, and could remove or overrule a field
// with its entry unsaved. So it's saved first, and the layout is held instead.
fn take_hold(press: browser.PointerEvent) {
  acts_at_once = is_within(press, hooks.plan) or is_within(press, hooks.slider)
  if press.button != 0 or not acts_at_once { return }

  layout.hold(press)
  entries.save_now()
}
