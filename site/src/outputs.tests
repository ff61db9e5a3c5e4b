// The cases of the ticket on shared outputs, and what else the page does with them.
import test_tabs { BrowserTab, css, open_tab, role }
import ./rules/hall { Speaker }
import ./rules/layouts { example }
import ./testing/driving {
  delays, enter, headline, levels, move_to_chromium, notes, open, open_plan, open_window, pick,
  saved, table_rows,
}
import ./testing/sample_plans { wired }

with test_tabs

const sunday_sheet = ".sheet:nth-of-type(1)"
const dawn_sheet = ".sheet:nth-of-type(2)"
const side_speakers = ["Middle left", "Middle right", "Rear left", "Rear right"]

// The example, with its first speakers on these outputs.
fn open_wired(outputs: [Str]) -> BrowserTab { open_plan(wired(example(), outputs)) }

test "three pairs on three outputs have three rows, on the desk and on the sheets" {
  tab = open_wired(["Main", "Main", "Middle", "Middle", "Rear", "Rear"])
  sunday: List<Text> = [
    "Main: 1 Front left, 2 Front right | 10.0 ms | −2.0 dB",
    "Middle: 3 Middle left, 4 Middle right | 34.5 ms | −1.0 dB",
    "Rear: 5 Rear left, 6 Rear right | 57.0 ms | −1.0 dB",
  ]

  expect table_rows(tab) == sunday and headline(tab) == "One voice at all 322 seats"

  tab.click("Dawn prayer")
  expect table_rows(tab) == [
    "Main: 1 Front left, 2 Front right | 10.0 ms | −8.5 dB",
    "Middle: 3 Middle left, 4 Middle right | – | Off",
    "Rear: 5 Rear left, 6 Rear right | – | Off",
  ]

  expect headline(tab) == "One voice at all 70 seats"

  tab.click("Print settings")
  expect table_rows(tab, within: sunday_sheet) == sunday
  expect table_rows(tab, within: dawn_sheet) == [
    "Main: 1 Front left, 2 Front right | 10.0 ms | −8.5 dB",
    "Middle: 3 Middle left Off, 4 Middle right Off | – | Off",
    "Rear: 5 Rear left Off, 6 Rear right Off | – | Off",
  ]
}

test "one setting for the four side speakers clears every seat" {
  tab = open_wired(["Main", "Main", "Sides", "Sides", "Sides", "Sides"])
  expect headline(tab) == "One voice at all 322 seats" and delays(tab).size == 2
  expect notes(tab) == []
}

test "all six speakers on one output have one setting, and the advice says what that costs" {
  tab = open_wired(List.filled(6, "Amp"))
  expect delays(tab).size == 1 and levels(tab).size == 1
  expect tab.texts(css(".legend li"))[0] == "Clear 162"
  expect notes(tab)[0]
    == "With every speaker on its own output, 0 seats would be marked in place of 160."
}

test "an output whose speakers all face nobody is turned right down" {
  tab = open_wired(["", "", "Sides", "Sides", "Sides", "Sides"])
  tab.click("Dawn prayer")
  for name in side_speakers { tab.click("{name} is on") }

  expect table_rows(tab) == [
    "1 Front left | 10.0 ms | −8.5 dB",
    "2 Front right | 10.0 ms | −8.5 dB",
    "Sides: 3 Middle left, 4 Middle right, 5 Rear left, 6 Rear right | 0.0 ms | −40.0 dB",
  ]

  expect headline(tab) == "One voice at all 70 seats" and tab.count(css(".beam.faint")) == 4
  expect notes(tab) == side_speakers.map(
    name => "{name} isn't noticed at any seat in use, so it could be switched off."
  )
}

test "a speaker that can't be delayed holds its output at no delay, until it's switched off" {
  tab = open_wired(["", "", "", "", "Rear", "Rear"])
  tab.click("Rear left")
  tab.click("Can be delayed")
  expect delays(tab)[4..] == ["0.0 ms"]
  expect notes(tab)[0] == "Rear gets no delay, because Rear left can't be delayed."

  tab.click("Rear left is on")
  expect table_rows(tab) == [
    "1 Front left | 10.0 ms | −1.5 dB",
    "2 Front right | 10.0 ms | −1.5 dB",
    "3 Middle left | 34.5 ms | −0.5 dB",
    "4 Middle right | 34.5 ms | −0.5 dB",
    "Rear: 5 Rear left, 6 Rear right | 57.0 ms | +1.0 dB",
  ]

  expect not tab.is_checked("Rear left is on") and headline(tab) == "One voice at all 322 seats"
  expect notes(tab) == []

  tab.click("Print settings")
  expect table_rows(tab, within: sunday_sheet)[4..]
    == ["Rear: 5 Rear left Off, 6 Rear right | 57.0 ms | +1.0 dB"]
}

test "an output comes where its first speaker does, and plays on if any of them faces someone" {
  tab = open_wired(["Left", "", "", "", " left "])
  tab.click("Dawn prayer")
  expect table_rows(tab) == [
    "Left: 1 Front left, 5 Rear left | 10.0 ms | −8.5 dB",
    "2 Front right | 10.0 ms | −8.5 dB",
    "3 Middle left | – | Off",
    "4 Middle right | – | Off",
    "6 Rear right | – | Off",
  ]

  tab.click("Rear left is on")
  expect levels(tab)[0] == "−8.5 dB" and headline(tab) == "One voice at all 70 seats"
  expect notes(tab)[0] == "Rear left faces nobody, but keeps playing because it shares Left."
  expect tab.count(css(".beam")) == 3 and tab.count(css(".beam.faint")) == 0
}

test "the longest names leave an output's figures in view on a phone" {
  long = "W".repeat(40)
  var plan = wired(example(), [long, long])
  plan.put_speaker(Speaker { ..plan.speakers[0], name: "M".repeat(40) })
  tab = open_plan(plan)
  tab.resize(360, 740)
  for within in ["#desk", sunday_sheet] {
    if within == sunday_sheet { tab.click("Print settings") }
    level = tab.bounding_boxes(css("{within} td.level .setting"))[0]
    heading = tab.bounding_box(css("{within} h2"))
    expect level.x + level.width <= heading.x + heading.width + 1.0
    expect not tab.overflows_horizontally(css("html"))
  }
}

fn put_on(tab: BrowserTab, output: Str, speakers: [Str]) {
  for name in speakers {
    tab.click(name)
    enter(tab, "Output", output)
  }
}

// The first cell of each row of the desk.
fn wiring(tab: BrowserTab) -> List<Text> { table_rows(tab).map(row => "{row.cut_text(" | ").0}") }

test "a typed name is matched loosely, and shown as the first speaker spells it" {
  tab = open_tab("/")
  put_on(tab, "Left", ["Front left"])
  put_on(tab, " left ", ["Rear left"])
  expect tab.value("Output") == "Left"
  expect wiring(tab) == [
    "Left: 1 Front left, 5 Rear left",
    "2 Front right",
    "3 Middle left",
    "4 Middle right",
    "6 Rear right",
  ]
}

test "the wiring follows a mirror and an undo, and is kept in the browser and in a file" {
  set_time_limit(120s)
  tab = open_tab("/")
  put_on(tab, "Sides", side_speakers)
  tab.click("Remove")
  tab.click("Rear left")
  tab.click("Mirror")
  expect tab.value("Name") == "Rear right" and tab.value("Output") == "Sides"

  tab.click("Add speaker")
  expect tab.value("Name") == "Speaker 7" and tab.value("Output") == ""

  put_on(tab, "", ["Middle left"])
  expect wiring(tab)[2..4] == ["3 Middle left", "Sides: 4 Middle right, 5 Rear left, 6 Rear right"]

  tab.click("Undo")
  expect tab.value("Output") == "Sides"

  kept = wiring(tab)
  expect kept[2..]
    == ["Sides: 3 Middle left, 4 Middle right, 5 Rear left, 6 Rear right", "7 Speaker 7"]

  tab.reload()
  pick(tab, "Save as a file")
  other = open_tab("/", browser: "vestry")
  open(other, tab.downloads()[0].body)
  expect wiring(tab) == kept and wiring(other) == kept
}

test "the field offers the names in use, and picking one is one step to undo" {
  set_time_limit(120s)
  before = wired(example(), ["Main", "main", "", "", "옆"])
  tab = open_plan(before)
  move_to_chromium(tab)
  tab.click("Rear right")
  tab.type("Output", "Ma")
  expect tab.texts(role(:option)) == ["Main", "옆"]

  if each(true, false) {
    tab.click(role(:option, "Main"))
  } else {
    tab.press("down")
    tab.press("enter")
  }

  expect tab.value("Output") == "Main" and saved(tab).speakers[5].output == "Main"

  tab.click("Undo")
  expect saved(tab) == before and tab.value("Output") == "" and tab.is_disabled("Undo")
}

test "a click that ends the entry of an output still does its job, though the desk's rows move" {
  set_time_limit(120s)
  tab = open_window(1400, 1100)
  is_touch = each(true, false)
  for name in ["Front left", "Front right", "Rear right", "Rear left"] {
    if is_touch { tab.tap(name) } else { tab.click(name) }
    expect tab.value("Name") == name
    tab.type("Output", name.cut(' ').0)
  }

  control =
    each(css("[aria-label='Middle left is on']"), css("#details label", text: "Can be delayed"))
  if is_touch { tab.tap(control) } else { tab.click(control) }
  expect tab.is_checked("Middle left is on") != tab.is_checked("Can be delayed")
  expect saved(tab).speakers.map(it => it.output) == ["Front", "Front", "", "", "Rear", "Rear"]
}
