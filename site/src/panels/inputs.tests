import test_tabs { css }
import ../testing/driving {
  delays, notices, on_both_sides, open_plan, open_window, saved, toggle_part,
}
import ../testing/sample_plans { corridor }

with test_tabs

test "however a slide ends, the page shows what it would after a reload" {
  set_time_limit(120s)
  (piece, slider) =
    each(("Speaker Fill", "Direction"), ("Speaker Fill", "Spread"), ("Pew Back", "Turned"))

  tab = open_plan(corridor())
  tab.press_in(piece, "enter")
  tab.finger_down(slider, 20.0, 8.0)
  tab.finger_move(slider, 120.0, 8.0)
  is_finished = each(true, false)
  if is_finished { tab.finger_up() } else { tab.cancel_touch() }
  expect (saved(tab) != corridor()) == is_finished

  shown = tab.texts(css(".hall, aside"))
  tab.reload()
  tab.press_in(piece, "enter")
  expect tab.texts(css(".hall, aside")) == shown
}

test "Escape drops what's typed in a piece's details, but not in the other fields" {
  set_time_limit(120s)
  tab = open_window(1400, 900)
  tab.click("Rear left")
  tab.type("Built-in delay", "30")
  tab.press("escape")
  expect tab.count(css("#details")) == 0 and notices(tab) == [] and tab.is_disabled("Undo")

  toggle_part(tab, "Your equipment")
  tab.type("Delay step", "7")
  tab.press("escape")
  expect tab.value("Delay step") == "7" and tab.is_disabled("Undo")

  tab.click("With delays")
  expect delays(tab) == on_both_sides(["7 ms", "35 ms", "56 ms"])
}
