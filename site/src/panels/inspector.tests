import test_tabs { BrowserTab, css, open_tab, role }
import ../rules/layouts { example }
import ../testing/driving {
  delays, enter, enter_for, headline, levels, move_to_chromium, open, open_plan, pick, saved,
  table_rows,
}
import ../testing/sample_plans { corridor, rear_pair_on_link, wired }

with test_tabs

fn inspect(label: Str) -> BrowserTab {
  tab = open_plan(corridor())
  tab.press_in(label, "enter")
  tab
}

test "a speaker's fields show its details, and change them" {
  tab = inspect("Speaker Fill")
  labels = [
    "Name",
    "Height",
    "From the front wall",
    "From the left wall",
    "Direction",
    "Spread",
    "Loudness at 1 m",
  ]
  expect labels.map(label => tab.value(label)) == ["Fill", "1.2", "20", "5", "0", "90", "84"]

  for i, text in [" 뒤쪽 ", "2,5", "18.25", "4", "-15", "120", "80.5"] {
    enter(tab, labels[i], text)
  }

  expect saved(tab).speakers[1] == Speaker {
    id: 2,
    name: "뒤쪽",
    place: Place { x: 1825, y: 400, angle: -15 },
    height: 250,
    spread: 120,
    strength: 805,
  }
}

test "a louder speaker is turned down to match" {
  tab = inspect("Speaker Fill")
  enter(tab, "Loudness at 1 m", "90")
  expect levels(tab) == ["+1.0 dB", "−5.0 dB"]
}

test "a number that's out of range or unreadable is turned down, with the reason" {
  tab = inspect("Speaker Fill")
  enter(tab, "From the front wall", each("40.01", "-1", "", "ten", "1.234", "99999999999999999999"))
  expect tab.texts(role(:alert)) == ["Enter 0 to 40, in steps of 0.01."]
  expect tab.value("From the front wall") == "20" and saved(tab) == corridor()

  enter(tab, "From the front wall", "40")
  expect tab.count(role(:alert)) == 0 and saved(tab).speakers[1].place.x == 4000
}

test "a blank name is turned down" {
  tab = inspect("Speaker Fill")
  enter(tab, "Name", "  ")
  expect tab.value("Name") == "Fill" and saved(tab) == corridor()
}

test "a speaker that can't be delayed gets no delay" {
  tab = inspect("Speaker Main")
  tab.click("Can be delayed")
  expect delays(tab) == ["0.0 ms", "68.5 ms"]
}

test "a pew can be lengthened, and left empty" {
  tab = inspect("Pew Back")
  enter(tab, "Seats", "4")
  expect headline(tab) == "One voice at all 4 seats"

  tab.click("In use at Sunday worship")
  expect headline(tab) == "No seats are in use"
}

test "the pulpit's voice can be changed, and Escape closes the details" {
  tab = inspect("Pulpit")
  enter(tab, "Voice at 1 m", "72")
  expect saved(tab).pulpit.voice == 720 and tab.count(css("#details")) == 1

  tab.press("escape")
  expect tab.count(css("#details")) == 0
}

test "a refusal goes once the number has been changed another way" {
  tab = inspect("Speaker Fill")
  enter(tab, "From the front wall", "99")
  expect tab.count(role(:alert)) == 1

  tab.press_in("Speaker Fill", "right")
  expect tab.count(role(:alert)) == 0 and tab.value("From the front wall") == "20.1"
}

test "a slide that the browser interrupts leaves the plan drawn as it's saved" {
  tab = inspect("Speaker Fill")
  tab.finger_down("Direction", 20.0, 8.0)
  tab.finger_move("Direction", 120.0, 8.0)
  expect tab.value("Direction") != "0"

  tab.cancel_touch()
  expect tab.value("Direction") == "0" and saved(tab) == corridor()
}

test "sliding a pew by a wall round and back leaves it where it was" {
  var plan = corridor()
  plan.put_pew(Pew { ..plan.pews[0], place: Place { x: 350, y: 50, angle: 90 }, seats: 7 })
  tab = open_plan(plan)
  tab.press_in("Pew Back", "enter")
  width = tab.bounding_box("Turned").width
  tab.point_at("Turned", 0.73 * width, 8.0)
  tab.pointer_down()
  for share in [0.5, 0.73] { tab.point_at("Turned", share * width, 8.0) }
  expect tab.value("Turned") == "90"

  tab.pointer_up()
  expect saved(tab) == plan
}

// The first cell of each row of the desk.
fn wiring(tab: BrowserTab) -> List<Text> { table_rows(tab).map(row => "{row.cut_text(" | ").0}") }

test "a typed name is matched loosely, and shown as the first speaker spells it" {
  tab = open_tab("/")
  enter_for(tab, "Output", "Left", ["Front left"])
  enter_for(tab, "Output", " left ", ["Rear left"])
  expect tab.value("Output") == "Left"
  expect wiring(tab) == [
    "Left: 1 Front left, 5 Rear left",
    "2 Front right",
    "3 Middle left",
    "4 Middle right",
    "6 Rear right",
  ]
}

test "the wiring follows a mirror and an undo, and is kept in the browser and in a file" {
  set_time_limit(120s)
  tab = open_tab("/")
  enter_for(tab, "Output", "Sides", ["Middle left", "Middle right", "Rear left", "Rear right"])
  tab.click("Remove")
  tab.click("Rear left")
  tab.click("Mirror")
  expect tab.value("Name") == "Rear right" and tab.value("Output") == "Sides"

  tab.click("Add speaker")
  expect tab.value("Name") == "Speaker 7" and tab.value("Output") == ""

  enter_for(tab, "Output", "", ["Middle left"])
  expect wiring(tab)[2..4] == ["3 Middle left", "Sides: 4 Middle right, 5 Rear left, 6 Rear right"]

  tab.click("Undo")
  expect tab.value("Output") == "Sides"

  kept = wiring(tab)
  expect kept[2..]
    == ["Sides: 3 Middle left, 4 Middle right, 5 Rear left, 6 Rear right", "7 Speaker 7"]

  tab.reload()
  pick(tab, "Save as a file")
  other = open_tab("/", browser: "vestry")
  open(other, tab.downloads()[0].body)
  expect wiring(tab) == kept and wiring(other) == kept
}

test "the Output field offers the names in use, and picking one is one step to undo" {
  set_time_limit(120s)
  before = wired(example(), ["Main", "main", "", "", "옆"])
  tab = open_plan(before)
  move_to_chromium(tab)
  tab.click("Rear right")
  tab.type("Output", "Ma")
  expect tab.texts(role(:option)) == ["Main", "옆"]

  if each(true, false) {
    tab.click(role(:option, "Main"))
  } else {
    tab.press("down")
    tab.press("enter")
  }

  expect tab.value("Output") == "Main" and saved(tab).speakers[5].output == "Main"

  tab.click("Undo")
  expect saved(tab) == before and tab.value("Output") == "" and tab.is_disabled("Undo")
}

test "a bad built-in delay is turned down, and a good one is one step to undo, and is kept" {
  set_time_limit(120s)
  tab = open_tab("/")
  enter_for(tab, "Built-in delay", "12.5", ["Middle left"])
  expect delays(tab)[2] == "22.0 ms" and tab.count(role(:alert)) == 0

  for entry in ["−1", "-1", "100.1", "2.55", "abc", ""] {
    enter(tab, "Built-in delay", entry)
    expect tab.texts(role(:alert)) == ["Enter 0 to 100, in steps of 0.1."]
    expect tab.value("Built-in delay") == "12.5"
  }

  tab.click("Undo")
  expect tab.value("Built-in delay") == "0"
    and delays(tab)[2] == "34.5 ms"
    and tab.is_disabled("Undo")

  tab.click("Redo")
  expect tab.value("Built-in delay") == "12.5"

  tab.reload()
  pick(tab, "Save as a file")
  other = open_tab("/", browser: "vestry")
  open(other, tab.downloads()[0].body)
  for it in [tab, other] {
    it.click("Middle left")
    expect it.value("Built-in delay") == "12.5" and delays(it)[2] == "22.0 ms"
  }
}

test "the Built-in delay field takes both ends of its range" {
  tab = open_plan(rear_pair_on_link())
  (entry, microseconds) = each(("0", 0), ("0.1", 100), ("100", 100_000))
  enter_for(tab, "Built-in delay", entry, ["Rear left"])
  expect saved(tab).speakers[4].built_in_delay == microseconds
}

test "the Built-in delay field fits a phone, and so does its refusal" {
  tab = open_tab("/")
  tab.resize(each(320, 360), 740)
  tab.click("Rear left")
  for entry in ["99.9", "abc"] {
    enter(tab, "Built-in delay", entry)
    (box, panel) = (tab.bounding_box("Built-in delay"), tab.bounding_box(css("#details")))
    expect box.width >= 60.0 and panel.x <= box.x and box.x + box.width <= panel.x + panel.width
    expect not tab.overflows_horizontally(css("html"))
  }
}
