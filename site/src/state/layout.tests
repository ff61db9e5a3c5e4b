import test_tabs { BoundingBox, BrowserTab, css, open_tab }
import ../helpers { headline, saved }
import ../rules/hall { Point }

with test_tabs

fn open_at(width: Int, height: Int) -> BrowserTab {
  tab = open_tab("/")
  tab.resize(width, height)
  tab
}

fn floor(tab: BrowserTab) -> BoundingBox { tab.bounding_box(css("#floor")) }
fn seats_in_use(tab: BrowserTab) -> Int { tab.count(css("#plan .seat")) }

// Where a spot of the example's hall, in meters, is in the window.
fn on_screen(floor: BoundingBox, x: F64, y: F64) -> Point {
  Point { x: floor.x + x * floor.width / 30.0, y: floor.y + y * floor.width / 30.0 }
}

// The mouse or a finger. It goes by the window's pixels, as a hand does, and not by the plan's.
type Hand { tab: BrowserTab, is_finger: Bool = false }

fn Hand.press(self, at: Point) {
  page = @tab.bounding_box(css("html"))
  if @is_finger {
    return @tab.finger_down(css("html"), at.x - page.x, at.y - page.y)
  }

  @move(at)
  @tab.pointer_down()
}

fn Hand.move(self, to: Point) {
  page = @tab.bounding_box(css("html"))
  (x, y) = (to.x - page.x, to.y - page.y)
  if @is_finger { @tab.finger_move(css("html"), x, y) } else { @tab.point_at(css("html"), x, y) }
}

fn Hand.release(self) {
  if @is_finger { @tab.finger_up() } else { @tab.pointer_up() }
}

test "a sweep over every pew leaves them all empty, however it ends" {
  set_time_limit(120s)
  (width, height) = each((1400, 900), (1920, 950))
  tab = open_at(width, height)
  tab.click("Choose pews")
  (hand, at_press) = (Hand { tab }, floor(tab))
  hand.press(on_screen(at_press, 6.0, 3.98))
  end = on_screen(at_press, 28.0, 9.02)
  for pixels in 0..=3 {
    hand.move(Point { x: end.x + F64(pixels), y: end.y })
    expect seats_in_use(tab) == 0
  }

  hand.release()
  expect headline(tab) == "No seats are in use"

  tab.click("Undo")
  expect seats_in_use(tab) == 322
}

test "a sweep in an empty hall fills the pews that were under it at the press" {
  set_time_limit(120s)
  tab = open_at(1920, 950)
  tab.click("Dawn prayer")
  tab.click("Choose pews")
  for row in 1..=5 {
    for block in ["A", "B"] { tab.press_in("Pew {row}{block}", "enter") }
  }

  expect seats_in_use(tab) == 0
  (hand, at_press) = (Hand { tab }, floor(tab))
  hand.press(on_screen(at_press, 6.0, 3.98))
  hand.move(on_screen(at_press, 10.0, 9.02))
  hand.release()
  expect headline(tab) == "One voice at all 70 seats"
}

test "a speaker that's dragged slowly lands where it's put" {
  set_time_limit(120s)
  tab = open_at(1024, 768)
  (hand, at_press) = (Hand { tab }, floor(tab))
  hand.press(on_screen(at_press, 2.0, 2.16))
  for step in 1..=20 {
    hand.move(on_screen(at_press, 2.0 + 0.13 * F64(step), 2.16 + 0.04 * F64(step)))
    expect floor(tab) == at_press
  }

  hand.release()
  expect saved(tab).speakers[0].place.x == 460 and saved(tab).speakers[0].place.y == 296
}
