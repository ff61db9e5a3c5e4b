import test_tabs { css }
import ../testing/driving { open_plan, saved }
import ../testing/sample_plans { corridor }

with test_tabs

test "however a slide ends, the page shows what it would after a reload" {
  set_time_limit(120s)
  (piece, slider) =
    each(("Speaker Fill", "Direction"), ("Speaker Fill", "Spread"), ("Pew Back", "Turned"))

  tab = open_plan(corridor())
  tab.press_in(piece, "enter")
  tab.finger_down(slider, 20.0, 8.0)
  tab.finger_move(slider, 120.0, 8.0)
  is_finished = each(true, false)
  if is_finished { tab.finger_up() } else { tab.cancel_touch() }
  expect (saved(tab) != corridor()) == is_finished

  shown = tab.texts(css(".hall, aside"))
  tab.reload()
  tab.press_in(piece, "enter")
  expect tab.texts(css(".hall, aside")) == shown
}
