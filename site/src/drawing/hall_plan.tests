import test_tabs { BrowserTab, css, open_tab }
import ../rules/hall { Place, Speaker, whole }
import ../rules/layouts { example }
import ../testing/driving { open_plan }
import ../testing/sample_plans { corridor, dawn_with_all_on, wired }

with test_tabs

// Where the first match is drawn in a hall of this depth: its left, top, right and bottom edges, in
// tenths of a meter.
fn edges(tab: BrowserTab, selector: Str, depth: F64) -> List<Int> {
  (floor, box) = (tab.bounding_box(css("#floor")), tab.bounding_boxes(css(selector))[0])
  (x, y) = (box.x - floor.x, box.y - floor.y)
  [x, y, x + box.width, y + box.height].map(pixels => whole(pixels * 10.0 * depth / floor.width))
}

test "a beam is drawn the way that its speaker points, and as wide as its spread" {
  var plan = corridor()
  plan.remove_speaker(1)
  plan.put_speaker(Speaker {
    ..plan.speakers[0],
    place: Place { x: 2000, y: 50, angle: 90 },
    spread: 60,
  })

  // It's 9 m long, so at 60° it's 9 m across.
  expect edges(open_plan(plan), ".beam", 40.0) == [155, 5, 245, 95]
}

test "a mark, its ring and its rays are drawn at the seat that they're about" {
  tab = open_tab("/")
  tab.click("Without delays")
  tab.press_in("Pew 7A", "enter")
  expect tab.texts(css("#seat h3")) == ["Pew 7A, seat 1"]

  // That seat is 12 m from the front and 2.33 m from the left, and its mark is half a meter across.
  expect edges(tab, "#plan [data-verdict=echo]", 30.0) == [117, 21, 122, 26]
  expect ["cx", "cy"].map(name => tab.attribute(css(".rays circle"), name) else "")
    == ["1200", "233"]

  // Front left stands at 2 m and 2.16 m.
  ends = ["x1", "y1", "x2", "y2"].map(
    name => tab.attribute(css(".rays line:first-of-type"), name) else ""
  )
  expect ends == ["200", "216", "1200", "233"]
}

test "selecting a speaker points out the others on its output, even one that's off" {
  tab = open_plan(wired(example(), ["Left", "", "left", "", "LEFT", "Rear"]))
  tab.click("Rear left is on")
  tab.click("Middle left")
  expect tab.count(css(".cables circle")) == 2
  for (name, x, y) in [("Front left", "200", "216"), ("Rear left", "1950", "60")] {
    ring = css("[aria-label='{name} is on the same output'] circle")
    expect tab.attribute(ring, "cx") == x and tab.attribute(ring, "cy") == y
  }

  tab.click(each("Front right", "Rear right", "Close the details"))
  expect tab.count(css(".cables circle")) == 0
}

test "a speaker that's turned right down has a faint beam, whatever the desk's steps" {
  var plan = dawn_with_all_on(rows: 13)
  plan.desk.level_step = each(5, 30)
  tab = open_plan(plan)
  expect tab.count(css(".beam.faint")) == 0

  // Only the rear pair faces nobody.
  tab.click("Dawn prayer")
  tab.click("Front left is on")
  expect tab.count(css(".beam")) == 5 and tab.count(css(".beam.faint")) == 2
  expect tab.count(css(".beam.faint[transform^='translate(1950 ']")) == 2
}
