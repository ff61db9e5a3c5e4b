// The click or tap that ends an entry.
import json
import test_tabs { BrowserTab, css, wait }
import ./rules/layouts { example }
import ./rules/plan { Plan }
import ./testing/driving { open_window, saved }
import ./testing/sample_plans { wired }

with test_tabs

fn open_large() -> BrowserTab {
  (width, height) = each((1400, 900), (1920, 1080))
  open_window(width, height)
}

test "a click on a speaker's switch saves its new output, and switches it off" {
  set_time_limit(120s)
  tab = open_large()
  tab.click("Front left")
  tab.type("Output", "Main")
  tab.click("Front left is on")
  expect saved(tab).speakers[0].output == "Main" and not tab.is_checked("Front left is on")
}

test "a click on Can be delayed saves a built-in delay, and clears the box" {
  set_time_limit(120s)
  tab = open_large()
  tab.click("Dawn prayer")
  tab.click("Front left")
  tab.type("Built-in delay", "30")
  tab.click("Can be delayed")
  expect saved(tab).speakers[0].built_in_delay == 30_000 and not tab.is_checked("Can be delayed")
}

test "a click on Mirror saves a loudness, and adds one twin that has it" {
  set_time_limit(120s)
  tab = open_large()
  tab.click("Rear left")
  tab.type("Loudness at 1 m", "60")
  tab.click("Mirror")
  expect saved(tab).speakers[4..].map(it => it.strength) == [600, 820, 600]
}

test "entry after entry in one field is saved by a click, whatever came of the one before" {
  set_time_limit(120s)
  tab = open_window(1400, 900)
  tab.click("Rear left")
  for (typed, microseconds) in [("5", 5000), ("x", 5000), ("7", 7000), ("7.0", 7000), ("9", 9000)] {
    tab.type("Built-in delay", typed)
    tab.click("With delays")
    expect saved(tab).speakers[4].built_in_delay == microseconds
  }

  for (typed, name) in [(" ", "Rear left"), ("Porch ", "Porch"), ("Vestry", "Vestry")] {
    tab.type("Name", typed)
    tab.click("With delays")
    expect saved(tab).speakers[4].name == name
  }
}

// Each of these moves or redraws some controls when it ends.
table Entry | opener: Str    | label: Str        | text: Str {
  new_row   | "Rear left"    | "Output"          | "Rear"
  other_row | "Rear left"    | "Output"          | "Main"
  advice    | "Rear left"    | "Loudness at 1 m" | "60"
  refusal   | "Rear left"    | "Height"          | "tall"
  wider_tab | "This service" | "Service name"    | "Sunday, second service"
  summary   | "This service" | "Wanted loudness" | "90"
}

// The controls that each entry moves. With the slider below, there's one of every kind.
fn moved_by(entry: Entry) -> List<Text> {
  match entry {
    :new_row => ["Rear left is on", "Rear right"]
    :other_row => ["Rear left is on", css("#desk button", text: "Rear left")]
    :advice => [css("#details label", text: "Can be delayed"), "Mirror", "Output"]
    :refusal => ["Built-in delay"]
    :wider_tab => ["Dawn prayer", "Add a service"]
    :summary => ["Without delays", "Zoom in", "Next seat", css("summary b", text: "Your equipment")]
  }
}

data Outcome { is_zoomed: Bool, opened: Int, shown: List<Text>, plan: Plan }

// Types the entry in a fresh plan, presses the control, and gives all that comes of it.
fn outcome(tab: BrowserTab, entry: Entry, after_enter: Bool, press: fn()) -> Outcome {
  tab.store(:local, "plan", json.encode(wired(example(), ["Main"])))
  tab.reload()
  tab.click(css("aside :is(button, summary b)", text: entry.opener))
  tab.type(entry.label, entry.text)
  if after_enter { tab.press("enter") }

  press()
  Outcome {
    is_zoomed: tab.is_enabled("Zoom out"),
    opened: tab.count(css("[aria-expanded=true], details[open]")),
    shown: tab.texts(css(".app > header, .summary, #seat h3, aside, label:has(:focus)")),
    plan: saved(tab),
  }
}

test "a click or a tap that ends an entry does just what it would after Enter" {
  set_time_limit(300s)
  entry = each(Entry.all)
  (width, height, is_touch) = each((1920, 1080, false), (820, 1180, true))
  tab = open_window(width, height)
  for control in moved_by(entry) {
    [expected, found] = [true, false].map(after_enter => outcome(tab, entry, after_enter, () => {
      if is_touch { tab.tap(control) } else { tab.click(control) }
    })) else panic("there are two outcomes")

    expect (control, found) == (control, expected)
  }
}

// A finger on a slider sends no click, so `tap` would call it missed once the page has settled.
test "a slider that ends an entry stays under the mouse or the finger, and both are saved" {
  set_time_limit(120s)
  tab = open_window(1920, 1080)
  tab.click("Rear left")
  tab.type("Loudness at 1 m", "40")
  tab.hover("Spread")
  box = tab.bounding_box("Spread")
  is_touch = each(true, false)
  if is_touch { tab.finger_down("Spread", box.width / 2.0, 8.0) } else { tab.pointer_down() }
  expect tab.bounding_box("Spread") == box

  if is_touch { tab.finger_up() } else { tab.pointer_up() }
  expect saved(tab).speakers[4].strength == 400 and saved(tab).speakers[4].spread == 105
  expect tab.bounding_box("Spread") != box
}

test "the end of a clap moves no control from under a click" {
  set_time_limit(120s)
  tab = open_window(1024, 768)
  tab.set_frame_rate(1)
  at_rest = tab.bounding_boxes(css(".hall button"))
  tab.click("Watch a clap")
  wait(3s)
  expect tab.is_visible(css(".stopwatch")) and tab.bounding_boxes(css(".hall button")) == at_rest
}
