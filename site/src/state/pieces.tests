import test_tabs { css, open_tab }
import ../rules/hall { Place, Speaker }
import ../rules/layouts
import ../testing/driving { delays, enter, enter_for, notices, open_plan, pick, saved }
import ../testing/sample_plans { corridor }

with test_tabs

test "new speakers get names and places of their own" {
  tab = open_plan(corridor())
  tab.click("Add speaker")
  tab.click("Add speaker")
  expect saved(tab).speakers[2..].map(it => "{it.name} at {it.place.x}")
    == ["Speaker 3 at 2100", "Speaker 4 at 2200"]
  expect tab.value("Name") == "Speaker 4" and delays(tab).size == 4
}

test "new pews line up behind the selected one" {
  tab = open_plan(corridor())
  tab.press_in("Pew Back", "enter")
  enter(tab, "From the front wall", "38.5")
  tab.click("Add pew")
  tab.click("Add pew")

  // The second has no room behind, and goes in front.
  expect saved(tab).pews.map(pew => (pew.place.x, pew.seats)) == [(3850, 1), (3950, 1), (3750, 1)]
}

test "a mirrored speaker stands opposite, and is named for its side" {
  tab = open_plan(corridor())
  tab.click("Fill")
  enter(tab, "Name", "Bright left")
  enter(tab, "From the left wall", "1")
  enter(tab, "Direction", "30")
  tab.click("Mirror")
  twin = saved(tab).speakers[2]
  expect twin.name == "Bright right" and twin.place == Place { x: 2000, y: 900, angle: -30 }

  tab.click("Mirror")
  expect saved(tab).speakers[3].name == "Speaker 4"
}

test "a speaker that hangs over the pews is mirrored to just the opposite spot" {
  var plan = layouts.example()
  plan.put_speaker(Speaker { ..plan.speakers[2], place: Place { x: 1150, y: 400 } })
  tab = open_plan(plan)
  tab.click("Middle left")
  tab.click("Mirror")
  expect saved(tab).speakers[6].place == Place { x: 1150, y: 900 }
}

test "Delete removes the selected piece, but not the pulpit, and not from a text field" {
  tab = open_plan(corridor())
  tab.press_in("Pulpit", "enter")
  tab.press("delete")
  tab.click("Fill")
  tab.press_in("Name", "delete")
  expect saved(tab) == corridor()

  tab.press_in("Speaker Fill", "delete")
  expect saved(tab).speakers.map(it => it.name) == ["Main"] and tab.count(css("#details")) == 0

  tab.click("Undo")
  expect saved(tab) == corridor()
}

test "an emptied hall says what it needs" {
  tab = open_plan(corridor())
  for label in ["Speaker Main", "Speaker Fill", "Pew Back"] {
    tab.press_in(label, "enter")
    tab.click("Remove")
  }

  expect tab.is_visible("There are no speakers yet.")
  expect tab.is_visible("Add some pews, or choose the ones that this service fills.")

  tab.click("Add pew")
  expect tab.count(css("#plan .seat")) == 6
}

test "the seventeenth speaker is turned down, with the reason" {
  tab = open_plan(corridor())
  for _ in 0..15 { tab.click("Add speaker") }
  expect saved(tab).speakers.size == 16 and tab.is_visible("A plan can have up to 16 speakers.")
}

test "so is the 151st pew" {
  set_time_limit(120s)
  tab = open_tab("/")
  pick(tab, "Start a new hall…")
  tab.type("Name of the church", "Grace")
  tab.type("Front to back, in m", "60")
  tab.type("Rows", "50")
  tab.type("Pews in a row", "3")
  tab.type("Seats in a pew", "1")
  tab.click("Lay it out")
  full = saved(tab)
  tab.click("Add pew")
  expect notices(tab) == ["A plan can have up to 150 pews."]
  expect saved(tab) == full and full.pews.size == 150
}

test "a mirrored twin keeps its original's built-in delay, and an added speaker has none" {
  tab = open_tab("/")
  enter_for(tab, "Built-in delay", "30", ["Rear left"])
  expect delays(tab)[4..] == ["27.0 ms", "57.0 ms"]

  tab.click("Rear right")
  tab.click("Remove")
  tab.click("Rear left")
  tab.click("Mirror")
  expect tab.value("Name") == "Rear right" and tab.value("Built-in delay") == "30"
  expect delays(tab)[4..] == ["27.0 ms", "27.0 ms"]

  tab.click("Add speaker")
  expect tab.value("Name") == "Speaker 7" and tab.value("Built-in delay") == "0"
}
