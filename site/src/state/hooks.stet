// The classes and ids by which the handling of presses and bad entries finds things in the views.
// Both sides take them from here, and no style sheet uses them, so a view's own names are free to
// change.
import browser

// A text field whose entry waits for the release of the press that ends it.
pub const entry: Literal = "entry"

// A number's field with its label, and within that, the reason why an entry was turned down.
pub const number_field: Literal = "number-field"
pub const reason: Literal = "reason"

// The plan and the sliders act as soon as they're pressed.
pub const plan: Literal = "pressable-plan"
pub const slider: Literal = "pressable-slider"

// What's around the plan, which takes in the buttons that zoom it.
pub const plan_frame: Literal = "around-plan"

// The parts of the page that keep their heights while the plan or a slider is held.
pub const keeps_height: Literal = "keeps-height"
pub const children_keep_height: Literal = "children-keep-height"

// Saving an entry can redraw a speaker's controls in mid-click. Each needs an id that outlasts
// that, so that the click can be passed on to its successor.
pub fn lasting_id(control: Literal, speaker: Int) -> HtmlName { "{control}-{speaker}" }

pub fn target_of(event: Event) -> Element? { event.target?.as<Element>() }

pub fn is_within(event: Event, hook: Literal) -> Bool {
  target_of(event)?.closest(".{hook}") is not none
}
