// The click or tap that ends an entry.
import json
import test_tabs { BrowserTab, css, wait }
import ./rules/layouts { example }
import ./rules/plan { Plan }
import ./testing/driving { open_plan, open_window, saved }
import ./testing/sample_plans { corridor, wired }

with test_tabs

fn open_large() -> BrowserTab {
  (width, height) = each((1400, 900), (1920, 1080))
  open_window(width, height)
}

test "a click on a speaker's switch saves its new output, and switches it off" {
  set_time_limit(120s)
  tab = open_large()
  tab.click("Front left")
  tab.type("Output", "Main")
  tab.click("Front left is on")
  expect saved(tab).speakers[0].output == "Main" and not tab.is_checked("Front left is on")
}

test "a click on Can be delayed saves a built-in delay, and clears the box" {
  set_time_limit(120s)
  tab = open_large()
  tab.click("Dawn prayer")
  tab.click("Front left")
  tab.type("Built-in delay", "30")
  tab.click("Can be delayed")
  expect saved(tab).speakers[0].built_in_delay == 30_000 and not tab.is_checked("Can be delayed")
}

test "a click on Mirror saves a loudness, and adds one twin that has it" {
  set_time_limit(120s)
  tab = open_large()
  tab.click("Rear left")
  tab.type("Loudness at 1 m", "60")
  tab.click("Mirror")
  expect saved(tab).speakers[4..].map(it => it.strength) == [600, 820, 600]
}

test "a built-in delay that's still being typed when Mirror is pressed goes to the twin too" {
  set_time_limit(120s)
  tab = open_window(1400, 1100)
  tab.click("Rear left")
  tab.type("Built-in delay", "30")
  if each(true, false) { tab.tap("Mirror") } else { tab.click("Mirror") }
  expect saved(tab).speakers[4..].map(it => it.built_in_delay) == [30_000, 0, 30_000]
}

test "a click that ends the entry of an output still does its job, though the desk's rows move" {
  set_time_limit(120s)
  tab = open_window(1400, 1100)
  is_touch = each(true, false)
  for name in ["Front left", "Front right", "Rear right", "Rear left"] {
    if is_touch { tab.tap(name) } else { tab.click(name) }
    expect tab.value("Name") == name
    tab.type("Output", name.cut(' ').0)
  }

  control =
    each(css("[aria-label='Middle left is on']"), css("#details label", text: "Can be delayed"))
  if is_touch { tab.tap(control) } else { tab.click(control) }
  expect tab.is_checked("Middle left is on") != tab.is_checked("Can be delayed")
  expect saved(tab).speakers.map(it => it.output) == ["Front", "Front", "", "", "Rear", "Rear"]
}

test "entry after entry in one field is saved by a click, whatever came of the one before" {
  set_time_limit(120s)
  tab = open_window(1400, 900)
  tab.click("Rear left")
  for (typed, microseconds) in [("5", 5000), ("x", 5000), ("7", 7000), ("7.0", 7000), ("9", 9000)] {
    tab.type("Built-in delay", typed)
    tab.click("With delays")
    expect saved(tab).speakers[4].built_in_delay == microseconds
  }

  for (typed, name) in [(" ", "Rear left"), ("Porch ", "Porch"), ("Vestry", "Vestry")] {
    tab.type("Name", typed)
    tab.click("With delays")
    expect saved(tab).speakers[4].name == name
  }
}

test "a half-typed entry goes to the piece that it was typed for" {
  tab = open_plan(corridor())
  tab.press_in("Speaker Fill", "enter")
  tab.type("Name", "Balcony")
  tab.click("Pew Back")
  expect saved(tab).speakers[1].name == "Balcony" and tab.value("Name") == "Back"
}

test "a half-typed entry is kept when a finger picks another piece" {
  tab = open_plan(corridor())
  tab.press_in("Speaker Fill", "enter")
  tab.type("Name", "Balcony")
  tab.tap("Pew Back")
  expect saved(tab).speakers[1].name == "Balcony" and tab.value("Name") == "Back"
}

// A field of each kind, in each of the panels that can be taken away.
table Field | opener: Str      | label: Str            | text: Str {
  name      | "Fill"           | "Name"                | "Balcony"
  place     | "Fill"           | "From the front wall" | "10"
  output    | "Fill"           | "Output"              | "Aux 1"
  step      | "Your equipment" | "Delay step"          | "7"
}

table is_kept(field: Field, plan: Plan) -> Bool {
  :name   | _ => plan.speakers[1].name == "Balcony"
  :place  | _ => plan.speakers[1].place.x == 1000
  :output | _ => plan.speakers[1].output == "Aux 1"
  :step   | _ => plan.desk.delay_step == 7000
}

fn half_typed(field: Field) -> BrowserTab {
  tab = open_plan(corridor())
  tab.click(css("aside :is(button, summary b)", text: field.opener))
  tab.type(field.label, field.text)
  tab
}

test "a half-typed entry is kept whatever is pressed next, by a mouse or a finger" {
  set_time_limit(120s)
  (field, target) = each(
    (Field.name, "Pew Back"),
    (Field.name, "Close the details"),
    (Field.name, "Main"),
    (Field.place, "Direction"),
    (Field.place, "Pew Back"),
    (Field.place, "Add pew"),
    (Field.output, "Pew Back"),
    (Field.output, "Main"),
    (Field.step, "Speaker Fill"),
    (Field.step, "Add a service"),
    (Field.step, "Print settings"),
  )

  tab = half_typed(field)
  if each(true, false) { tab.tap(target) } else { tab.click(target) }
  expect is_kept(field, saved(tab))
}

// Each of these moves or redraws some controls when it ends.
table Entry | opener: Str    | label: Str        | text: Str {
  new_row   | "Rear left"    | "Output"          | "Rear"
  other_row | "Rear left"    | "Output"          | "Main"
  advice    | "Rear left"    | "Loudness at 1 m" | "60"
  refusal   | "Rear left"    | "Height"          | "tall"
  wider_tab | "This service" | "Service name"    | "Sunday, second service"
  summary   | "This service" | "Wanted loudness" | "90"
}

// The controls that each entry moves. With the slider below, there's one of every kind.
fn moved_by(entry: Entry) -> List<Text> {
  match entry {
    :new_row => ["Rear left is on", "Rear right"]
    :other_row => ["Rear left is on", css("#desk button", text: "Rear left")]
    :advice => [css("#details label", text: "Can be delayed"), "Mirror", "Output"]
    :refusal => ["Built-in delay"]
    :wider_tab => ["Dawn prayer", "Add a service"]
    :summary => ["Without delays", "Zoom in", "Next seat", css("summary b", text: "Your equipment")]
  }
}

data Outcome { is_zoomed: Bool, opened: Int, shown: List<Text>, plan: Plan }

// Types the entry in a fresh plan, presses the control, and gives all that comes of it.
fn outcome(tab: BrowserTab, entry: Entry, after_enter: Bool, press: fn()) -> Outcome {
  tab.store(:local, "plan", json.encode(wired(example(), ["Main"])))
  tab.reload()
  tab.click(css("aside :is(button, summary b)", text: entry.opener))
  tab.type(entry.label, entry.text)
  if after_enter { tab.press("enter") }

  press()
  Outcome {
    is_zoomed: tab.is_enabled("Zoom out"),
    opened: tab.count(css("[aria-expanded=true], details[open]")),
    shown: tab.texts(css(".app > header, .summary, #seat h3, aside, label:has(:focus)")),
    plan: saved(tab),
  }
}

test "a click or a tap that ends an entry does just what it would after Enter" {
  set_time_limit(300s)
  entry = each(Entry.all)
  (width, height, is_touch) = each((1920, 1080, false), (820, 1180, true))
  tab = open_window(width, height)
  for control in moved_by(entry) {
    [expected, found] = [true, false].map(after_enter => outcome(tab, entry, after_enter, () => {
      if is_touch { tab.tap(control) } else { tab.click(control) }
    })) else panic("there are two outcomes")

    expect (control, found) == (control, expected)
  }
}

// A finger on a slider sends no click, so `tap` would call it missed once the page has settled.
test "a slider that ends an entry stays under the mouse or the finger, and both are saved" {
  set_time_limit(120s)
  tab = open_window(1920, 1080)
  tab.click("Rear left")
  tab.type("Loudness at 1 m", "40")
  tab.hover("Spread")
  box = tab.bounding_box("Spread")
  is_touch = each(true, false)
  if is_touch { tab.finger_down("Spread", box.width / 2.0, 8.0) } else { tab.pointer_down() }
  expect tab.bounding_box("Spread") == box

  if is_touch { tab.finger_up() } else { tab.pointer_up() }
  expect saved(tab).speakers[4].strength == 400 and saved(tab).speakers[4].spread == 105
  expect tab.bounding_box("Spread") != box
}

test "the end of a clap moves no control from under a click" {
  set_time_limit(120s)
  tab = open_window(1024, 768)
  tab.set_frame_rate(1)
  at_rest = tab.bounding_boxes(css(".hall button"))
  tab.click("Watch a clap")
  wait(3s)
  expect tab.is_visible(css(".stopwatch")) and tab.bounding_boxes(css(".hall button")) == at_rest
}
