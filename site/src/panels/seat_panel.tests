import test_tabs { BrowserTab, css, open_tab }
import ../testing/driving {
  delays, enter_for, headline, levels, marks, on_both_sides, open_plan, point_to, saved,
}
import ../testing/sample_plans { corridor, dawn_with_all_on, rear_pair_on_link, unamplified_hall }

with test_tabs

fn title(tab: BrowserTab) -> Text { tab.texts(css("#seat h3")).join("|") }
fn words(tab: BrowserTab) -> Text { tab.texts(css("#seat p")).join("|") }

fn dots(tab: BrowserTab, role: Str) -> List<Text> {
  tab.texts(css(".dot[data-heard={role}]")).sorted()
}

fn middle_of(tab: BrowserTab, target: Str) -> (F64, F64) {
  box = tab.bounding_box(target)
  (box.x + box.width / 2.0, box.y + box.height / 2.0)
}

test "a seat's sounds are named as voice, echo or too faint" {
  tab = open_plan(corridor())
  expect title(tab) == "Pew Back, seat 1"
  expect words(tab)
    == "One voice, at 68.0 dB. The 2 sources that are loud enough to notice arrive within 0.2 ms."
  expect dots(tab, "voice") == ["1", "2"] and dots(tab, "drowned") == ["P"]
  expect tab.count(css(".rays line")) == 2 and tab.count(css(".rays [data-heard=echo]")) == 0

  tab.click("Without delays")
  expect words(tab) == "An echo. Main arrives 58.3 ms after Fill, and is loud enough to notice."
  expect dots(tab, "voice") == ["2"] and dots(tab, "echo") == ["1"]
  expect tab.attribute(css(".dot[data-heard=echo]"), "data-tip") == "Main: 87.4 ms, 65.0 dB"
  expect tab.attribute(css(".rays [data-heard=echo]"), "x1") == "0"
}

test "a speaker keeps its number in the chart when an earlier one is off" {
  tab = open_plan(corridor())
  tab.click("Main is on")
  expect dots(tab, "voice") == ["2"]
  expect words(tab) == "One voice, at 68.0 dB. Only Fill is loud enough to notice."

  tab.click("Fill is on")
  expect words(tab) == "Too quiet. There's no echo, but it's 38.5 dB here, and 68.0 dB is wanted."
}

test "the chart puts a sound where its scales say" {
  tab = open_plan(corridor())
  tab.click("Without delays")
  test_tabs.wait(1s)
  (x, y) = middle_of(tab, css(".dot[data-heard=echo] circle"))
  (at_80, at_100) =
    (middle_of(tab, css(".time", text: "80")).0, middle_of(tab, css(".time", text: "100")).0)
  expect (80.0 + 20.0 * (x - at_80) / (at_100 - at_80)).is_near(87.4, 0.3)

  (at_60, at_70) =
    (middle_of(tab, css(".level", text: "60 dB")).1, middle_of(tab, css(".level", text: "70 dB")).1)
  expect (60.0 + 10.0 * (y - at_60) / (at_70 - at_60)).is_near(65.0, 0.3)

  // The zone of echoes begins 30 ms after Fill, and goes down to 10 dB under the loudest.
  zone = tab.bounding_box(css(".zone.echoes"))
  expect (80.0 + 20.0 * (zone.x - at_80) / (at_100 - at_80)).is_near(59.1, 0.3)
  expect (60.0 + 10.0 * (zone.y + zone.height - at_60) / (at_70 - at_60)).is_near(55.0, 0.3)
}

// No dot is on another or on a label, and no label is on another, at any of these widths.
fn expect_readable(tab: BrowserTab) {
  for width in [320, 390, 630, 961, 1400] {
    tab.resize(width, 900)
    test_tabs.wait(1s)
    expect tab.bounding_box(css(".chart svg")).width >= 200.0
    circles = tab.bounding_boxes(css(".dot circle"))
    labels = tab.bounding_boxes(css(".chart :is(.caption, .time, .level)"))
    for i, dot in circles {
      expect circles[..i].all(other => (other.x - dot.x).hypot(other.y - dot.y) >= 18.0)
    }

    for i, label in labels {
      expect (labels[..i] + circles).all(other => {
        other.x >= label.x + label.width
          or label.x >= other.x + other.width
          or other.y >= label.y + label.height
          or label.y >= other.y + other.height
      })
    }
  }
}

test "on the first screen, P and all six numbers can be read" {
  set_time_limit(120s)
  tab = open_tab("/")
  expect title(tab) == "Pew 23B, seat 4"
  expect dots(tab, "voice") == ["1", "2", "3", "4", "5", "6"] and dots(tab, "drowned") == ["P"]
  expect_readable(tab)
}

test "dots that are early and faint leave the captions readable" {
  set_time_limit(120s)
  tab = open_plan(dawn_with_all_on())
  tab.click("Dawn prayer")
  expect dots(tab, "drowned") == ["3", "4", "5", "6"]
  expect_readable(tab)
}

test "sixteen speakers that arrive as one can all be read, and their stems stay true" {
  set_time_limit(120s)
  var plan = corridor()
  plan.remove_speaker(2)
  for _ in 0..15 { _ = plan.add_speaker(copy plan.speakers[0]) }
  tab = open_plan(plan)
  expect dots(tab, "voice").size == 16
  expect_readable(tab)

  tips = tab.bounding_boxes(css(".stem[data-heard=voice] circle"))
  expect tips.size == 16 and tips.all(tip => tip == tips[0]) and tab.count(css(".stem line")) == 15
}

test "a click chooses a seat, unless its pew is empty" {
  tab = open_tab("/")
  tab.click("Dawn prayer")
  for (x, y) in [(7.0, 2.9), (20.0, 2.9)] {
    point_to(tab, x, y)
    tab.pointer_down()
    tab.pointer_up()
    expect title(tab) == "Pew 2A, seat 2"
  }
}

test "the buttons step through the seats, and go round at the end" {
  tab = open_tab("/")
  for _ in 0..4 { tab.click("Next seat") }
  expect title(tab) == "Pew 1A, seat 1"

  tab.click("Previous seat")
  expect title(tab) == "Pew 23B, seat 7" and not tab.is_visible("Next marked seat")

  tab.click("Without delays")
  tab.click("Next marked seat")
  expect title(tab) == "Pew 7A, seat 1" and words(tab).starts_with("An echo.")
}

test "seats that are too quiet or too loud are stepped to, and explained" {
  tab = open_plan(unamplified_hall())
  tab.click("Next marked seat")
  expect title(tab) == "Pew Near, seat 1"
  expect words(tab) == "Too loud. There's no echo, but it's 83.3 dB here, and 68.0 dB is wanted."

  tab.click("Next marked seat")
  expect title(tab) == "Pew Far, seat 1"
  expect words(tab) == "Too quiet. There's no echo, but it's 60.5 dB here, and 68.0 dB is wanted."
}

test "the figures list every source in the order that it arrives" {
  tab = open_plan(corridor())
  tab.click("Without delays")
  tab.click("Figures")
  expect tab.texts(css(".arrivals td")).chunks(4).map(row => row.join(" | ")) == [
    "Fill | 29.1 ms | 65.0 dB | Voice",
    "Main | 87.4 ms | 65.0 dB | Echo",
    "Pulpit | 87.4 ms | 38.5 dB | Too faint",
  ]
}

// What the chart says of the rear pair, as in "Rear right: 84.2 ms, 63.1 dB".
fn rear_dots(tab: BrowserTab) -> List<Text> {
  ["6", "5"].map(number => tab.attribute(css(".dot", text: number), "data-tip") else "")
}

// When the rear pair arrives, by the seat's figures.
fn rear_figures(tab: BrowserTab) -> List<Text> {
  tab.click("Figures")
  rows = tab.texts(css(".arrivals td")).chunks(4).map(row => "{row[0]} {row[1]}")
  tab.press("escape")
  rows.filter(row => row.starts_with("Rear"))
}

test "a rear pair on a 30 ms link gets that much less from the desk, and arrives as it did" {
  tab = open_tab("/")
  dots = rear_dots(tab)
  enter_for(tab, "Built-in delay", "30", ["Rear left", "Rear right"])
  expect saved(tab) == rear_pair_on_link()
  expect delays(tab) == on_both_sides(["10.0 ms", "34.5 ms", "27.0 ms"])
  expect levels(tab) == on_both_sides(["−2.0 dB", "−1.0 dB", "−1.0 dB"])
  expect headline(tab) == "One voice at all 322 seats" and marks(tab, "clear") == 322
  expect tab.texts(css("#seat h3")) == ["Pew 23B, seat 4"] and rear_dots(tab) == dots
  expect rear_figures(tab) == ["Rear right 84.2 ms", "Rear left 92.3 ms"]
}

test "Without delays takes away only the desk's, and says so" {
  tab = open_tab("/")
  tab.click("Without delays")
  expect marks(tab, "echo") == 152 and tab.is_visible("This is the hall with every delay at zero.")

  enter_for(tab, "Built-in delay", "30", ["Rear left", "Rear right"])
  expect marks(tab, "echo") == 64 and headline(tab) == "An echo at 64 of 322 seats"
  expect tab.is_visible("This is the hall with the desk's delays at zero. Built-in delays remain.")
  expect rear_figures(tab) == ["Rear right 57.2 ms", "Rear left 65.3 ms"]
  expect rear_dots(tab).map(tip => "{tip.cut(',').0}")
    == ["Rear right: 57.2 ms", "Rear left: 65.3 ms"]

  tab.click("Dawn prayer")
  expect tab.is_visible("This is the hall with every delay at zero.")
}
