import json
import test_tabs { BrowserTab, css, open_tab }
import ../rules/hall { Place }
import ../rules/layouts
import ../testing/driving { delays, headline, marks, open_plan, point_to, saved }
import ../testing/sample_plans { corridor }

with test_tabs

// Picks up Fill, and carries it to a spot without letting go.
fn carry_fill(tab: BrowserTab, x: F64, y: F64) {
  point_to(tab, 20.0, 5.0)
  tab.pointer_down()
  point_to(tab, x, y)
}

test "a dragged speaker changes the seats at once, and the settings when it's let go" {
  tab = open_plan(corridor())
  carry_fill(tab, 6.0, 5.0)
  expect marks(tab, "echo") == 1 and delays(tab) == ["10.0 ms", "68.5 ms"]

  tab.pointer_up()
  expect saved(tab).speakers[1].place == Place { x: 600, y: 500 }

  // Six meters take 17.5 ms.
  expect marks(tab, "echo") == 0 and delays(tab) == ["10.0 ms", "27.5 ms"]
}

test "in mid-drag, the summary owns up to an echo that the old delays make" {
  tab = open_plan(corridor())
  carry_fill(tab, 6.0, 5.0)
  expect tab.texts(css(".summary p"))
    == ["The delays raise the seats with an echo from 0 to 1, until they're worked out again."]
}

test "a whole drag is one step to undo" {
  tab = open_plan(corridor())
  carry_fill(tab, 15.0, 5.0)
  point_to(tab, 12.0, 8.0)
  tab.pointer_up()
  tab.click("Undo")
  expect saved(tab) == corridor() and tab.is_disabled("Undo")

  tab.press("ctrl+shift+z")
  expect saved(tab).speakers[1].place == Place { x: 1200, y: 800 }
}

test "Escape or Undo during a drag puts the piece back" {
  tab = open_plan(corridor())
  carry_fill(tab, 6.0, 5.0)
  tab.press(each("escape", "ctrl+z"))
  point_to(tab, 7.0, 5.0)
  tab.pointer_up()
  expect saved(tab) == corridor() and marks(tab, "echo") == 0
}

test "a touch that the browser takes over moves nothing" {
  tab = open_plan(corridor())
  tab.finger_down(css("#plan"), 2000.0, 500.0)
  tab.finger_move(css("#plan"), 600.0, 500.0)
  expect marks(tab, "echo") == 1

  tab.cancel_touch()
  expect saved(tab) == corridor() and marks(tab, "echo") == 0
}

test "a shaky click selects a piece, and doesn't move it" {
  tab = open_plan(corridor())
  carry_fill(tab, 20.1, 5.0)
  tab.pointer_up()
  expect tab.attribute("Speaker Fill", "aria-pressed") == "true" and tab.is_disabled("Undo")
}

test "the knobs aim a speaker and set its spread" {
  tab = open_plan(corridor())
  tab.click("Speaker Fill")
  tab.hover(css(".knob[data-grip=aim]"))
  tab.pointer_down()
  point_to(tab, 24.0, 9.0)
  tab.pointer_up()
  expect saved(tab).speakers[1].place.angle == 45

  // One edge of the beam now lies along the hall. It's pulled to 15° from the aim.
  point_to(tab, 23.47, 5.0)
  tab.pointer_down()
  point_to(tab, 26.93, 9.0)
  tab.pointer_up()
  expect saved(tab).speakers[1].spread == 30
}

test "a drag lands under the pointer when the plan is zoomed in" {
  tab = open_plan(corridor())
  tab.click("Zoom in")
  test_tabs.wait(1s)
  carry_fill(tab, 23.0, 7.0)
  tab.pointer_up()
  expect saved(tab).speakers[1].place == Place { x: 2300, y: 700 }
}

test "the keys move and turn a piece, and a wall stops it" {
  tab = open_plan(corridor())
  for key in ["left", "shift+down", "up", "]"] { tab.press_in("Pulpit", key) }
  expect saved(tab).pulpit.place == Place { x: 0, y: 590, angle: 5 }
}

test "a change in another tab during a drag is kept, and can't be undone from here" {
  tab = open_plan(corridor())
  tab.press_in("Pulpit", "right")
  carry_fill(tab, 6.0, 5.0)

  var theirs = corridor()
  theirs.remove_speaker(1)
  tab.store(:local, "plan", json.encode(theirs))
  tab.pointer_up()
  expect saved(tab).speakers.map(speaker => speaker.place.x) == [600]

  tab.click("Undo")
  expect saved(tab) == theirs and tab.is_disabled("Undo")
}

test "a sweep fills the pews that it crosses, for this service alone" {
  tab = open_tab("/")
  tab.click("Dawn prayer")
  tab.click("Choose pews")

  // This goes from pew 8B up and forward to 4A, of which rows 4 and 5 are in use already.
  point_to(tab, 13.0, 9.0)
  tab.pointer_down()
  point_to(tab, 9.0, 4.0)
  tab.pointer_up()
  expect tab.count(css("#plan .seat")) == 8 * 14
  expect saved(tab).pews == layouts.example().pews

  tab.click("Sunday worship")
  tab.click("Pew 23A")
  expect headline(tab) == "One voice at all 315 seats"

  tab.click("Dawn prayer")
  expect tab.count(css("#plan .seat")) == 8 * 14
}

test "the keys fill and empty a pew, and don't move it" {
  tab = open_plan(corridor())
  tab.click("Choose pews")
  tab.press_in("Pew Back", "enter")
  expect headline(tab) == "No seats are in use"

  tab.press("right")
  tab.press("space")
  expect saved(tab) == corridor()
}

test "a second finger doesn't take over a drag" {
  tab = open_plan(corridor())
  tab.finger_down(css("#plan"), 2000.0, 500.0)
  tab.finger_down(css("#plan"), 3000.0, 500.0, finger: 2)
  tab.finger_move(css("#plan"), 3500.0, 500.0, finger: 2)
  tab.finger_up(finger: 2)
  tab.finger_move(css("#plan"), 1500.0, 500.0)
  tab.finger_up()
  expect saved(tab).speakers[1].place.x == 1500 and saved(tab).pews == corridor().pews
}
