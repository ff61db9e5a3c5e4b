// The cases of the ticket on built-in delays, and what else the page does with them.
import test_tabs { BrowserTab, css, open_tab, role, wait }
import ./rules/hall { Speaker }
import ./rules/layouts { example }
import ./testing/driving {
  delays, enter, headline, levels, marks, notes, on_both_sides, open, open_plan, open_window, pick,
  saved,
}
import ./testing/sample_plans { made_late, wired }

with test_tabs

const field = "Built-in delay"
const rear_link = made_late(example(), [0, 0, 0, 0, 30_000, 30_000])

fn give(tab: BrowserTab, milliseconds: Str, speakers: [Str]) {
  for name in speakers {
    tab.click(name)
    enter(tab, field, milliseconds)
  }
}

// What the chart says of the rear pair, as in "Rear right: 84.2 ms, 63.1 dB".
fn rear_dots(tab: BrowserTab) -> List<Text> {
  ["6", "5"].map(number => tab.attribute(css(".dot", text: number), "data-tip") else "")
}

// When the rear pair arrives, by the seat's figures.
fn rear_figures(tab: BrowserTab) -> List<Text> {
  tab.click("Figures")
  rows = tab.texts(css(".arrivals td")).chunks(4).map(row => "{row[0]} {row[1]}")
  tab.press("escape")
  rows.filter(row => row.starts_with("Rear"))
}

test "a rear pair on a 30 ms link gets that much less from the desk, and arrives as it did" {
  tab = open_tab("/")
  dots = rear_dots(tab)
  give(tab, "30", ["Rear left", "Rear right"])
  expect saved(tab) == rear_link
  expect delays(tab) == on_both_sides(["10.0 ms", "34.5 ms", "27.0 ms"])
  expect levels(tab) == on_both_sides(["−2.0 dB", "−1.0 dB", "−1.0 dB"])
  expect headline(tab) == "One voice at all 322 seats" and marks(tab, "clear") == 322
  expect tab.texts(css("#seat h3")) == ["Pew 23B, seat 4"] and rear_dots(tab) == dots
  expect rear_figures(tab) == ["Rear right 84.2 ms", "Rear left 92.3 ms"]
}

test "Without delays takes away only the desk's, and says so" {
  tab = open_tab("/")
  tab.click("Without delays")
  expect marks(tab, "echo") == 152 and tab.is_visible("This is the hall with every delay at zero.")

  give(tab, "30", ["Rear left", "Rear right"])
  expect marks(tab, "echo") == 64 and headline(tab) == "An echo at 64 of 322 seats"
  expect tab.is_visible("This is the hall with the desk's delays at zero. Built-in delays remain.")
  expect rear_figures(tab) == ["Rear right 57.2 ms", "Rear left 65.3 ms"]
  expect rear_dots(tab).map(tip => "{tip.cut(',').0}")
    == ["Rear right: 57.2 ms", "Rear left: 65.3 ms"]

  tab.click("Dawn prayer")
  expect tab.is_visible("This is the hall with every delay at zero.")
}

test "without delays, the rear pair's clap sets out 30 ms after the front pair's" {
  tab = open_plan(rear_link)
  tab.click("Without delays")
  tab.click("Watch a clap")

  // 1.2 s on the screen are 30 ms in the hall.
  wait(100ms)
  expect tab.count(css(".wave")) == 5
  wait(1050ms)
  expect tab.count(css(".wave")) == 5
  wait(100ms)
  expect tab.count(css(".wave")) == 7
}

test "a built-in delay is allowed for at every service" {
  tab = open_tab("/")
  give(tab, "4", ["Front left", "Front right"])
  expect delays(tab) == on_both_sides(["6.0 ms", "34.5 ms", "57.0 ms"])
  expect levels(tab) == on_both_sides(["−2.0 dB", "−1.0 dB", "−1.0 dB"])
  expect headline(tab) == "One voice at all 322 seats"

  tab.click("Dawn prayer")
  expect delays(tab) == on_both_sides(["6.0 ms", "–", "–"])
  expect levels(tab) == on_both_sides(["−8.5 dB", "Off", "Off"])
  expect headline(tab) == "One voice at all 70 seats"
}

test "a mirrored twin keeps its original's built-in delay, and an added speaker has none" {
  tab = open_tab("/")
  give(tab, "30", ["Rear left"])
  expect delays(tab)[4..] == ["27.0 ms", "57.0 ms"]

  tab.click("Rear right")
  tab.click("Remove")
  tab.click("Rear left")
  tab.click("Mirror")
  expect tab.value("Name") == "Rear right" and tab.value(field) == "30"
  expect delays(tab)[4..] == ["27.0 ms", "27.0 ms"]

  tab.click("Add speaker")
  expect tab.value("Name") == "Speaker 7" and tab.value(field) == "0"
}

test "a built-in delay that's still being typed when Mirror is pressed goes to the twin too" {
  set_time_limit(120s)
  tab = open_window(1400, 1100)
  tab.click("Rear left")
  tab.type(field, "30")
  if each(true, false) { tab.tap("Mirror") } else { tab.click("Mirror") }
  expect saved(tab).speakers[4..].map(it => it.built_in_delay) == [30_000, 0, 30_000]
}

test "a bad entry is turned down, and a good one is one step to undo, and is kept" {
  set_time_limit(120s)
  tab = open_tab("/")
  give(tab, "12.5", ["Middle left"])
  expect delays(tab)[2] == "22.0 ms" and tab.count(role(:alert)) == 0

  for entry in ["−1", "-1", "100.1", "2.55", "abc", ""] {
    enter(tab, field, entry)
    expect tab.texts(role(:alert)) == ["Enter 0 to 100, in steps of 0.1."]
    expect tab.value(field) == "12.5"
  }

  tab.click("Undo")
  expect tab.value(field) == "0" and delays(tab)[2] == "34.5 ms" and tab.is_disabled("Undo")

  tab.click("Redo")
  expect tab.value(field) == "12.5"

  tab.reload()
  pick(tab, "Save as a file")
  other = open_tab("/", browser: "vestry")
  open(other, tab.downloads()[0].body)
  for it in [tab, other] {
    it.click("Middle left")
    expect it.value(field) == "12.5" and delays(it)[2] == "22.0 ms"
  }
}

test "the field takes both ends of its range" {
  tab = open_plan(rear_link)
  (entry, microseconds) = each(("0", 0), ("0.1", 100), ("100", 100_000))
  give(tab, entry, ["Rear left"])
  expect saved(tab).speakers[4].built_in_delay == microseconds
}

test "the field fits a phone, and so does its refusal" {
  tab = open_tab("/")
  tab.resize(each(320, 360), 740)
  tab.click("Rear left")
  for entry in ["99.9", "abc"] {
    enter(tab, field, entry)
    (box, panel) = (tab.bounding_box(field), tab.bounding_box(css("#details")))
    expect box.width >= 60.0 and panel.x <= box.x and box.x + box.width <= panel.x + panel.width
    expect not tab.overflows_horizontally(css("html"))
  }
}

// The lines on built-in delay that each of the example's two sheets has.
fn printed_lines(tab: BrowserTab) -> (List<Text>, List<Text>) {
  tab.click("Print settings")
  (
    tab.texts(css(".sheet:nth-of-type(1) .allowance")),
    tab.texts(css(".sheet:nth-of-type(2) .allowance")),
  )
}

test "a sheet says which built-in delays are allowed for, unless those speakers are off" {
  tab = open_plan(rear_link)
  (sunday, dawn) = printed_lines(tab)
  expect sunday == ["Built-in delay is already allowed for: Rear left 30.0 ms, Rear right 30.0 ms."]
  expect dawn == []
  expect tab.texts(css(".sheet:nth-of-type(1) td.delay"))[4..] == ["27.0 ms", "27.0 ms"]
}

test "the line goes by the speakers' order, and not by their outputs'" {
  plan = wired(made_late(example(), [0, 100, 12_500, 0, 100_000]), ["Left", "", "", "", "Left"])
  (sunday, dawn) = printed_lines(open_plan(plan))
  expect sunday == [
    "Built-in delay is already allowed for: Front right 0.1 ms, Middle left 12.5 ms, Rear left 100.0 ms.",
  ]

  expect dawn == ["Built-in delay is already allowed for: Front right 0.1 ms."]
}

test "the line is under the table, and the longest name fits a phone and the paper" {
  var plan = rear_link
  plan.put_speaker(Speaker { ..plan.speakers[4], name: "W".repeat(40) })
  tab = open_plan(plan)
  tab.click("Print settings")
  is_paper = each(true, false)
  tab.set_printing(is_paper)
  tab.resize(if is_paper { 700 } else { 320 }, 1000)
  table = tab.bounding_box(css(".sheet:nth-of-type(1) table"))
  expect tab.bounding_box(css(".allowance")).y >= table.y + table.height
  expect not tab.overflows_horizontally(css(".allowance"))
}

test "an echo that a built-in delay causes is blamed on that, and not on a speaker that waits" {
  tab = open_tab("/")
  tab.click("Dawn prayer")
  give(tab, "30", ["Front right"])
  expect delays(tab)[..2] == ["26.0 ms", "0.0 ms"] and levels(tab)[..2] == ["−4.0 dB", "−4.0 dB"]
  expect notes(tab) == [
    "Front right (30.0 ms) has a built-in delay that's longer than it should wait. 2 seats have an echo, where 0 would without it. Try a quicker link or processor.",
  ]

  give(tab, "30", ["Front left"])
  expect notes(tab) == [
    "Front left (30.0 ms) and Front right (30.0 ms) have built-in delays that are longer than they should wait. 2 seats have an echo, where 0 would without them. Try a quicker link or processor.",
  ]

  tab.click("Sunday worship")
  expect headline(tab) == "One voice at all 322 seats" and notes(tab) == []
}

test "a built-in delay that's shorter than its speaker should wait isn't blamed" {
  var plan = rear_link
  plan.rule.gap = 10_000
  tab = open_plan(plan)
  expect headline(tab) == "An echo at 8 of 322 seats"
  expect notes(tab)
    == ["Front left is the echo at 4 seats. Try aiming it away from them, or narrowing its spread."]
}
