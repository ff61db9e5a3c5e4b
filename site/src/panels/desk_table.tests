// The rows of the desk's table where speakers share outputs, on the screen and on paper.
import test_tabs { css }
import ../rules/hall { Speaker }
import ../rules/layouts { example }
import ../testing/driving { delays, headline, levels, notes, open_plan, table_rows }
import ../testing/sample_plans { wired }

with test_tabs

const sunday_sheet = ".sheet:nth-of-type(1)"
const dawn_sheet = ".sheet:nth-of-type(2)"

test "three pairs on three outputs have three rows, on the desk and on the sheets" {
  tab = open_plan(wired(example(), ["Main", "Main", "Middle", "Middle", "Rear", "Rear"]))
  sunday: List<Text> = [
    "Main: 1 Front left, 2 Front right | 10.0 ms | −2.0 dB",
    "Middle: 3 Middle left, 4 Middle right | 34.5 ms | −1.0 dB",
    "Rear: 5 Rear left, 6 Rear right | 57.0 ms | −1.0 dB",
  ]

  expect table_rows(tab) == sunday and headline(tab) == "One voice at all 322 seats"

  tab.click("Dawn prayer")
  expect table_rows(tab) == [
    "Main: 1 Front left, 2 Front right | 10.0 ms | −8.5 dB",
    "Middle: 3 Middle left, 4 Middle right | – | Off",
    "Rear: 5 Rear left, 6 Rear right | – | Off",
  ]

  expect headline(tab) == "One voice at all 70 seats"

  tab.click("Print settings")
  expect table_rows(tab, within: sunday_sheet) == sunday
  expect table_rows(tab, within: dawn_sheet) == [
    "Main: 1 Front left, 2 Front right | 10.0 ms | −8.5 dB",
    "Middle: 3 Middle left Off, 4 Middle right Off | – | Off",
    "Rear: 5 Rear left Off, 6 Rear right Off | – | Off",
  ]
}

test "an output whose speakers all face nobody is turned right down" {
  tab = open_plan(wired(example(), ["", "", "Sides", "Sides", "Sides", "Sides"]))
  tab.click("Dawn prayer")
  side_speakers = ["Middle left", "Middle right", "Rear left", "Rear right"]
  for name in side_speakers { tab.click("{name} is on") }

  expect table_rows(tab) == [
    "1 Front left | 10.0 ms | −8.5 dB",
    "2 Front right | 10.0 ms | −8.5 dB",
    "Sides: 3 Middle left, 4 Middle right, 5 Rear left, 6 Rear right | 0.0 ms | −40.0 dB",
  ]

  expect headline(tab) == "One voice at all 70 seats" and tab.count(css(".beam.faint")) == 4
  expect notes(tab) == side_speakers.map(
    name => "{name} isn't noticed at any seat in use, so it could be switched off."
  )
}

test "a speaker that can't be delayed holds its output at no delay, until it's switched off" {
  tab = open_plan(wired(example(), ["", "", "", "", "Rear", "Rear"]))
  tab.click("Rear left")
  tab.click("Can be delayed")
  expect delays(tab)[4..] == ["0.0 ms"]
  expect notes(tab)[0] == "Rear gets no delay, because Rear left can't be delayed."

  tab.click("Rear left is on")
  expect table_rows(tab) == [
    "1 Front left | 10.0 ms | −1.5 dB",
    "2 Front right | 10.0 ms | −1.5 dB",
    "3 Middle left | 34.5 ms | −0.5 dB",
    "4 Middle right | 34.5 ms | −0.5 dB",
    "Rear: 5 Rear left, 6 Rear right | 57.0 ms | +1.0 dB",
  ]

  expect not tab.is_checked("Rear left is on") and headline(tab) == "One voice at all 322 seats"
  expect notes(tab) == []

  tab.click("Print settings")
  expect table_rows(tab, within: sunday_sheet)[4..]
    == ["Rear: 5 Rear left Off, 6 Rear right | 57.0 ms | +1.0 dB"]
}

test "an output comes where its first speaker does, and plays on if any of them faces someone" {
  tab = open_plan(wired(example(), ["Left", "", "", "", " left "]))
  tab.click("Dawn prayer")
  expect table_rows(tab) == [
    "Left: 1 Front left, 5 Rear left | 10.0 ms | −8.5 dB",
    "2 Front right | 10.0 ms | −8.5 dB",
    "3 Middle left | – | Off",
    "4 Middle right | – | Off",
    "6 Rear right | – | Off",
  ]

  tab.click("Rear left is on")
  expect levels(tab)[0] == "−8.5 dB" and headline(tab) == "One voice at all 70 seats"
  expect notes(tab)[0] == "Rear left faces nobody, but keeps playing because it shares Left."
  expect tab.count(css(".beam")) == 3 and tab.count(css(".beam.faint")) == 0
}

test "the longest names leave an output's figures in view on a phone" {
  long = "W".repeat(40)
  var plan = wired(example(), [long, long])
  plan.put_speaker(Speaker { ..plan.speakers[0], name: "M".repeat(40) })
  tab = open_plan(plan)
  tab.resize(360, 740)
  for within in ["#desk", sunday_sheet] {
    if within == sunday_sheet { tab.click("Print settings") }
    level = tab.bounding_boxes(css("{within} td.level .setting"))[0]
    heading = tab.bounding_box(css("{within} h2"))
    expect level.x + level.width <= heading.x + heading.width + 1.0
    expect not tab.overflows_horizontally(css("html"))
  }
}
