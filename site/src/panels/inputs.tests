import test_tabs { BrowserTab, css }
import ../rules/plan { Plan }
import ../testing/driving { open_plan, saved }
import ../testing/sample_plans { corridor }

with test_tabs

// A field of each kind, in each of the panels that can be taken away.
table Entry | opener: Str      | label: Str            | text: Str {
  name      | "Fill"           | "Name"                | "Balcony"
  place     | "Fill"           | "From the front wall" | "10"
  output    | "Fill"           | "Output"              | "Aux 1"
  step      | "Your equipment" | "Delay step"          | "7"
}

table is_kept(entry: Entry, plan: Plan) -> Bool {
  :name   | _ => plan.speakers[1].name == "Balcony"
  :place  | _ => plan.speakers[1].place.x == 1000
  :output | _ => plan.speakers[1].output == "Aux 1"
  :step   | _ => plan.desk.delay_step == 7000
}

fn half_typed(entry: Entry) -> BrowserTab {
  tab = open_plan(corridor())
  tab.click(css("aside :is(button, summary b)", text: entry.opener))
  tab.type(entry.label, entry.text)
  tab
}

test "a half-typed entry is kept whatever is pressed next, by a mouse or a finger" {
  set_time_limit(120s)
  (entry, target) = each(
    (Entry.name, "Pew Back"),
    (Entry.name, "Close the details"),
    (Entry.name, "Main"),
    (Entry.place, "Direction"),
    (Entry.place, "Pew Back"),
    (Entry.place, "Add pew"),
    (Entry.output, "Pew Back"),
    (Entry.output, "Main"),
    (Entry.step, "Speaker Fill"),
    (Entry.step, "Add a service"),
    (Entry.step, "Print settings"),
  )

  tab = half_typed(entry)
  if each(true, false) { tab.tap(target) } else { tab.click(target) }
  expect is_kept(entry, saved(tab))
}

test "however a slide ends, the page shows what it would after a reload" {
  set_time_limit(120s)
  (piece, slider) =
    each(("Speaker Fill", "Direction"), ("Speaker Fill", "Spread"), ("Pew Back", "Turned"))

  tab = open_plan(corridor())
  tab.press_in(piece, "enter")
  tab.finger_down(slider, 20.0, 8.0)
  tab.finger_move(slider, 120.0, 8.0)
  is_finished = each(true, false)
  if is_finished { tab.finger_up() } else { tab.cancel_touch() }
  expect (saved(tab) != corridor()) == is_finished

  shown = tab.texts(css(".hall, aside"))
  tab.reload()
  tab.press_in(piece, "enter")
  expect tab.texts(css(".hall, aside")) == shown
}
