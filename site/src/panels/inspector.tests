import test_tabs { BrowserTab, css, role }
import ../testing/driving { delays, enter, headline, levels, open_plan, saved }
import ../testing/sample_plans { corridor }

with test_tabs

fn inspect(label: Str) -> BrowserTab {
  tab = open_plan(corridor())
  tab.press_in(label, "enter")
  tab
}

test "a speaker's fields show its details, and change them" {
  tab = inspect("Speaker Fill")
  labels = [
    "Name",
    "Height",
    "From the front wall",
    "From the left wall",
    "Direction",
    "Spread",
    "Loudness at 1 m",
  ]
  expect labels.map(label => tab.value(label)) == ["Fill", "1.2", "20", "5", "0", "90", "84"]

  for i, text in [" 뒤쪽 ", "2,5", "18.25", "4", "-15", "120", "80.5"] {
    enter(tab, labels[i], text)
  }

  expect saved(tab).speakers[1] == Speaker {
    id: 2,
    name: "뒤쪽",
    place: Place { x: 1825, y: 400, angle: -15 },
    height: 250,
    spread: 120,
    strength: 805,
  }
}

test "a louder speaker is turned down to match" {
  tab = inspect("Speaker Fill")
  enter(tab, "Loudness at 1 m", "90")
  expect levels(tab) == ["+1.0 dB", "−5.0 dB"]
}

test "a number that's out of range or unreadable is turned down, with the reason" {
  tab = inspect("Speaker Fill")
  enter(tab, "From the front wall", each("40.01", "-1", "", "ten", "1.234", "99999999999999999999"))
  expect tab.texts(role(:alert)) == ["Enter 0 to 40, in steps of 0.01."]
  expect tab.value("From the front wall") == "20" and saved(tab) == corridor()

  enter(tab, "From the front wall", "40")
  expect tab.count(role(:alert)) == 0 and saved(tab).speakers[1].place.x == 4000
}

test "a blank name is turned down" {
  tab = inspect("Speaker Fill")
  enter(tab, "Name", "  ")
  expect tab.value("Name") == "Fill" and saved(tab) == corridor()
}

test "a half-typed entry goes to the piece that it was typed for" {
  tab = inspect("Speaker Fill")
  tab.type("Name", "Balcony")
  tab.click("Pew Back")
  expect saved(tab).speakers[1].name == "Balcony" and tab.value("Name") == "Back"
}

test "a speaker that can't be delayed gets no delay" {
  tab = inspect("Speaker Main")
  tab.click("Can be delayed")
  expect delays(tab) == ["0.0 ms", "68.5 ms"]
}

test "a pew can be lengthened, and left empty" {
  tab = inspect("Pew Back")
  enter(tab, "Seats", "4")
  expect headline(tab) == "One voice at all 4 seats"

  tab.click("In use at Sunday worship")
  expect headline(tab) == "No seats are in use"
}

test "the pulpit's voice can be changed, and Escape closes the details" {
  tab = inspect("Pulpit")
  enter(tab, "Voice at 1 m", "72")
  expect saved(tab).pulpit.voice == 720 and tab.count(css("#details")) == 1

  tab.press("escape")
  expect tab.count(css("#details")) == 0
}

test "a refusal goes once the number has been changed another way" {
  tab = inspect("Speaker Fill")
  enter(tab, "From the front wall", "99")
  expect tab.count(role(:alert)) == 1

  tab.press_in("Speaker Fill", "right")
  expect tab.count(role(:alert)) == 0 and tab.value("From the front wall") == "20.1"
}

test "a half-typed entry is kept when a finger picks another piece" {
  tab = inspect("Speaker Fill")
  tab.type("Name", "Balcony")
  tab.tap("Pew Back")
  expect saved(tab).speakers[1].name == "Balcony" and tab.value("Name") == "Back"
}

test "a slide that the browser interrupts leaves the plan drawn as it's saved" {
  tab = inspect("Speaker Fill")
  tab.finger_down("Direction", 20.0, 8.0)
  tab.finger_move("Direction", 120.0, 8.0)
  expect tab.value("Direction") != "0"

  tab.cancel_touch()
  expect tab.value("Direction") == "0" and saved(tab) == corridor()
}

test "sliding a pew by a wall round and back leaves it where it was" {
  var plan = corridor()
  plan.put_pew(Pew { ..plan.pews[0], place: Place { x: 350, y: 50, angle: 90 }, seats: 7 })
  tab = open_plan(plan)
  tab.press_in("Pew Back", "enter")
  width = tab.bounding_box("Turned").width
  tab.point_at("Turned", 0.73 * width, 8.0)
  tab.pointer_down()
  for share in [0.5, 0.73] { tab.point_at("Turned", share * width, 8.0) }
  expect tab.value("Turned") == "90"

  tab.pointer_up()
  expect saved(tab) == plan
}
