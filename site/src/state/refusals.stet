// No number is turned down without a reason that can be seen. The reason goes under its field, and
// if that's then gone or covered, a notice takes its place.
import browser
import widgets/toasts
import ./hooks
import ./layout
import ./presses

// `subject` names the field, and whatever it belongs to.
pub data Entry { field: Element, subject: Text, typed: Text }

// `was_seen` is set once a reason has been in view, with the page settled or as a notice.
type Refusal { field: Element, notice: Text, was_seen: Bool }

// Those whose fields were in view when they were last looked for.
var watched = List<Refusal>()

// A notice quotes no more than this of what was typed.
const longest_quote = 120

// A new entry in a field, good or bad, takes the place of one that was turned down there.
pub fn forget(field: Element) {
  @watched.retain(refusal => not refusal.field.is_same_node(field))
}

// For an entry whose field shows `allowed` as its reason.
pub fn turn_down(entry: Entry, allowed: Str) {
  if entry.has_focus() {
    reveal_reason(entry.field)
  } else {
    watch(entry, allowed, was_seen: false)
  }
}

// For an entry that its field took, but the plan can't. The reason comes at once, as a notice, and
// none goes under the field.
pub fn object(entry: Entry, reason: Str, allowed: Str) {
  toasts.show(reason, kind: :warning)
  if not entry.has_focus() { watch(entry, allowed, was_seen: true) }
}

// Someone who ends an entry with Enter is still looking at its field.
fn Entry.has_focus(self) -> Bool { @field.matches(":focus") }

fn watch(entry: Entry, allowed: Str, was_seen: Bool) {
  notice = "{entry.subject} can't be {quoted(entry.typed)}, so it wasn't changed. {allowed}"
  @watched.push(Refusal { field: entry.field, notice, was_seen })
}

fn quoted(typed: Str) -> Text {
  if typed.is_blank() { return "blank" }
  "\"{typed.first_bytes(longest_quote)}{if typed.size > longest_quote { "…" } else { "" }}\""
}

fn reason_under(field: Element) -> Element? {
  (try field.closest(".{hooks.number_field}")).query_selector(".{hooks.reason}")
}

action reveal_reason(field: Element) {
  overlap if running

  await next_draw()
  if reason_under(field) is some(reason) { reason.scroll_into_view(block: :nearest) }
}

// These come once a press or a key has done its job. The `change` that a press sends again comes
// before its click, and isn't trusted.
pub fn listen() {
  document.on_click(_ => look())
  document.on_change(change => if change.is_trusted { look() })
  document.on_keyup(_ => look())
  document.on_focusin(_ => look())
}

// A drag may end with no click.
task look_after_drag {
  run while not layout.is_held

  look()
}

action look() {
  overlap if running

  if @watched.is_empty() { return }

  await next_draw()
  if presses.is_under_way { return }

  for refusal in replace(edit @watched, []) {
    reason = reason_under(refusal.field)
    if not is_in_view(reason else refusal.field) or (reason is none and not refusal.was_seen) {
      toasts.show(refusal.notice, kind: :warning, duration: 12s)
    } else if reason is not none {
      @watched.push(Refusal { ..refusal, was_seen: true })
    }
  }
}

fn is_in_view(element: Element) -> Bool {
  box = element.get_bounding_client_rect()
  [box.top + 2.0, box.bottom - 2.0].all(y => {
    element.contains(document.element_from_point(box.left + box.width / 2.0, y))
  })
}
