import json
import test_tabs { BoundingBox, BrowserTab, css, wait }
import ../rules/hall { Pew, Place, Point, whole }
import ../rules/layouts { example }
import ../rules/plan { Service }
import ../testing/driving { headline, open_window, saved, toggle_part }

with test_tabs

fn floor(tab: BrowserTab) -> BoundingBox { tab.bounding_box(css("#floor")) }
fn seats_in_use(tab: BrowserTab) -> Int { tab.count(css("#plan .seat")) }

// Where a spot of the example's hall, in meters, is in the window.
fn on_screen(floor: BoundingBox, x: F64, y: F64) -> Point {
  Point { x: floor.x + x * floor.width / 30.0, y: floor.y + y * floor.width / 30.0 }
}

// The mouse or a finger. It goes by the window's pixels, as a hand does, and not by the plan's.
type Hand { tab: BrowserTab, is_finger: Bool = false }

fn Hand.press(self, at: Point) {
  page = @tab.bounding_box(css("html"))
  if @is_finger {
    return @tab.finger_down(css("html"), at.x - page.x, at.y - page.y)
  }

  @move(at)
  @tab.pointer_down()
}

fn Hand.move(self, to: Point) {
  page = @tab.bounding_box(css("html"))
  (x, y) = (to.x - page.x, to.y - page.y)
  if @is_finger { @tab.finger_move(css("html"), x, y) } else { @tab.point_at(css("html"), x, y) }
}

fn Hand.release(self) {
  if @is_finger { @tab.finger_up() } else { @tab.pointer_up() }
}

test "a sweep over every pew leaves them all empty, however it ends" {
  set_time_limit(120s)
  (width, height) = each((1400, 900), (1920, 950))
  tab = open_window(width, height)
  tab.click("Choose pews")
  (hand, at_press) = (Hand { tab }, floor(tab))
  hand.press(on_screen(at_press, 6.0, 3.98))
  end = on_screen(at_press, 28.0, 9.02)
  for pixels in 0..=3 {
    hand.move(Point { x: end.x + F64(pixels), y: end.y })
    expect seats_in_use(tab) == 0
  }

  hand.release()
  expect headline(tab) == "No seats are in use"

  tab.click("Undo")
  expect seats_in_use(tab) == 322
}

test "a sweep in an empty hall fills the pews that were under it at the press" {
  set_time_limit(120s)
  tab = open_window(1920, 950)
  tab.click("Dawn prayer")
  tab.click("Choose pews")
  for row in 1..=5 {
    for block in ["A", "B"] { tab.press_in("Pew {row}{block}", "enter") }
  }

  expect seats_in_use(tab) == 0
  (hand, at_press) = (Hand { tab }, floor(tab))
  hand.press(on_screen(at_press, 6.0, 3.98))
  hand.move(on_screen(at_press, 10.0, 9.02))
  hand.release()
  expect headline(tab) == "One voice at all 70 seats"
}

test "a speaker that's dragged slowly lands where it's put" {
  set_time_limit(120s)
  tab = open_window(1024, 768)
  (hand, at_press) = (Hand { tab }, floor(tab))
  hand.press(on_screen(at_press, 2.0, 2.16))
  for step in 1..=20 {
    hand.move(on_screen(at_press, 2.0 + 0.13 * F64(step), 2.16 + 0.04 * F64(step)))
    expect floor(tab) == at_press
  }

  hand.release()
  expect saved(tab).speakers[0].place.x == 460 and saved(tab).speakers[0].place.y == 296
}

// Each changes what's shown around the plan, at the press or on the way.
type Gesture = carry | empty_all | fill_some | end_hall_size | end_long_name | outlast_clap

fn prepare(tab: BrowserTab, gesture: Gesture) {
  match gesture {
    :carry => {}
    :empty_all => tab.click("Choose pews")
    :fill_some => {
      var plan = example()
      plan.put_service(Service {
        ..plan.services[0],
        pews_empty: Set.of(plan.pews.map(it => it.id)),
      })

      tab.store(:local, "plan", json.encode(plan))
      tab.click("Choose pews")
    }
    :end_hall_size => {
      toggle_part(tab, "The hall")
      tab.type("Front to back", "60")
    }
    :end_long_name => {
      toggle_part(tab, "This service")
      tab.type("Service name", "W".repeat(24))
    }
    :outlast_clap => {
      tab.set_frame_rate(1)
      tab.click("Watch a clap")
      wait(2s)
    }
  }
}

// Where the middles of two far corners' pews are, to a tenth of a pixel.
fn landmarks(tab: BrowserTab) -> List<Text> {
  ["Pew 1B", "Pew 23A"].map(pew => {
    box = tab.bounding_box(css("[aria-label='{pew}'] .bench"))
    "{(box.x + box.width / 2.0).to_fixed(1)}, {(box.y + box.height / 2.0).to_fixed(1)}"
  })
}

test "from press to release the plan stays still, in any window, by mouse or finger" {
  set_time_limit(120s)
  gesture = each(Gesture.all)
  (width, height, is_finger) = each((1024, 600, false), (1400, 900, false), (390, 1200, true))
  tab = open_window(width, height)
  prepare(tab, gesture)

  // A page that's scrolled can be pulled back by whatever shrinks below the plan.
  tab.hover(css(".summary h2"))
  tab.scroll_by(css(".summary h2"), 0.0, 100.0)
  (hand, at_press, before) = (Hand { tab, is_finger }, floor(tab), landmarks(tab))
  is_sweep = gesture is :empty_all | :fill_some
  hand.press(if is_sweep { on_screen(at_press, 6.0, 3.98) } else { on_screen(at_press, 2.0, 2.16) })
  expect landmarks(tab) == before

  if gesture == :outlast_clap { wait(10s) }
  for (x, y) in [(4.6, 2.96), (15.0, 6.5), (28.0, 9.02)] {
    hand.move(on_screen(at_press, x, y))
    expect landmarks(tab) == before
  }

  hand.release()
  expect (saved(tab).room.depth == 6000) == (gesture == :end_hall_size)
  expect saved(tab).services[0].name.starts_with("W") == (gesture == :end_long_name)
  match gesture {
    :empty_all => expect seats_in_use(tab) == 0
    :fill_some => expect seats_in_use(tab) == 322
    else => expect saved(tab).speakers[0].place == Place { x: 2800, y: 906, angle: 10 }
  }
}

test "a tap on the plan doesn't also press a button that then comes under the finger" {
  set_time_limit(120s)
  tab = open_window(1920, 950)
  button = tab.bounding_box("Next seat")
  prepare(tab, :fill_some)

  // The only pew stands where that button will be, once the tap has brought the seat's panel back.
  (spot, at_press) = (Point { x: button.x + 16.0, y: button.y + 8.0 }, floor(tab))
  scale = 3000.0 / at_press.width
  var plan = saved(tab)
  place = Place { x: whole((spot.x - at_press.x) * scale), y: whole((spot.y - at_press.y) * scale) }
  plan.put_pew(Pew { ..plan.pews[45], place, seats: 3 })
  tab.store(:local, "plan", json.encode(plan))

  hand = Hand { tab, is_finger: true }
  hand.press(spot)
  hand.release()
  expect seats_in_use(tab) == 3 and tab.bounding_box("Next seat") == button
  expect tab.texts(css("#seat h3")) == ["Pew 23B, seat 2"]
}
