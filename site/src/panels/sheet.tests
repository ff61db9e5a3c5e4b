import test_tabs { BrowserTab, css, open_tab, role }
import ../rules/hall { Pew, Place, Speaker }
import ../rules/layouts { example }
import ../testing/driving { delays, levels, open_plan }
import ../testing/sample_plans {
  dawn_with_all_on, incurable_corridor, made_late, rear_pair_on_link, unamplified_hall, wired,
}

with test_tabs

fn on_sheet(tab: BrowserTab, number: Int, selector: Str) -> List<Text> {
  tab.texts(css(".sheet:nth-of-type({number}) {selector}"))
}

test "each service has a sheet, with the settings that the page shows for it" {
  tab = open_tab("/")
  sunday = (delays(tab), levels(tab))
  tab.click("Dawn prayer")
  dawn = (delays(tab), levels(tab))
  tab.click("Without delays")
  tab.click("Print settings")

  expect tab.texts(css(".sheet h2")) == ["Sunday worship", "Dawn prayer"]
  expect tab.texts(css(".sheet h3")) == ["One voice at all 322 seats", "One voice at all 70 seats"]
  expect (on_sheet(tab, 1, "td.delay"), on_sheet(tab, 1, "td.level")) == sunday
  expect (on_sheet(tab, 2, "td.delay"), on_sheet(tab, 2, "td.level")) == dawn
  expect dawn.1[2..] == ["Off", "Off", "Off", "Off"]
    and on_sheet(tab, 2, ".speaker.off") == ["3", "4", "5", "6"]
}

test "speakers that face empty pews are turned right down on the sheet too" {
  tab = open_plan(dawn_with_all_on())
  tab.click("Print settings")
  expect on_sheet(tab, 2, "td.delay")
    == ["10.0 ms", "10.0 ms", "0.0 ms", "0.0 ms", "0.0 ms", "0.0 ms"]
  expect on_sheet(tab, 2, "td.level")
    == ["−8.5 dB", "−8.5 dB", "−40.0 dB", "−40.0 dB", "−40.0 dB", "−40.0 dB"]
  expect on_sheet(tab, 2, "h3") == ["One voice at all 70 seats"]
}

test "a sheet names the seats that still have an echo, and what it takes for granted" {
  tab = open_plan(incurable_corridor())
  tab.click("Print settings")
  expect on_sheet(tab, 1, ".marked") == ["Echo: pew Back (1, 2, 3)"]
  expect tab.count(css(".sheet .still-plan [data-verdict=echo]")) == 3
  expect on_sheet(tab, 1, ".conditions")[0].starts_with(
    "Planned for 68.0 dB at 20 °C. An echo is a sound over 30 ms late and within 10 dB of the loudest."
  )
}

test "a sheet names the seats that are too quiet or too loud" {
  tab = open_plan(unamplified_hall())
  tab.click("Print settings")
  expect on_sheet(tab, 1, ".marked") == ["Too quiet: pew Far (1)", "Too loud: pew Near (1)"]
  expect on_sheet(tab, 1, ".legend li") == ["Clear 1", "Echo 0", "Too quiet 1", "Too loud 1"]
}

test "a sheet says how to find a marked seat in a pew that faces the congregation" {
  // The pulpit is 5 m from the left wall, so the loud seats are those to the preacher's right.
  var plan = unamplified_hall()
  plan.put_pew(Pew { ..plan.pews[0], place: Place { x: 100, y: 190, angle: 180 }, seats: 6 })
  tab = open_plan(plan)
  tab.click("Print settings")
  expect on_sheet(tab, 1, ".marked")[1] == "Too loud: pew Near (1, 2, 3)"
  expect tab.has_text(css(".conditions"), "Seat 1 is at the right-hand end as you sit in the pew.")
}

test "paper gets the sheets, and not the buttons or the page behind" {
  tab = open_tab("/")
  tab.press("ctrl+p")
  expect tab.is_visible(role(:button, "Print")) and tab.is_visible(css("#desk"))

  tab.set_printing(true)
  tab.resize(700, 1000)
  expect tab.count(css(".sheet")) == 2 and not tab.overflows_horizontally(css("html"))
  expect not tab.is_visible(role(:button, "Print")) and not tab.is_visible(css("#desk"))
}

// The lines on built-in delay that each of the example's two sheets has.
fn printed_lines(tab: BrowserTab) -> (List<Text>, List<Text>) {
  tab.click("Print settings")
  (on_sheet(tab, 1, ".allowance"), on_sheet(tab, 2, ".allowance"))
}

test "a sheet says which built-in delays are allowed for, unless those speakers are off" {
  tab = open_plan(rear_pair_on_link())
  (sunday, dawn) = printed_lines(tab)
  expect sunday == ["Built-in delay is already allowed for: Rear left 30.0 ms, Rear right 30.0 ms."]
  expect dawn == []
  expect tab.texts(css(".sheet:nth-of-type(1) td.delay"))[4..] == ["27.0 ms", "27.0 ms"]
}

test "the line on built-in delays goes by the speakers' order, and not by their outputs'" {
  set_time_limit(120s)
  plan = wired(made_late(example(), [0, 100, 12_500, 0, 100_000]), ["Left", "", "", "", "Left"])
  (sunday, dawn) = printed_lines(open_plan(plan))
  expect sunday == [
    "Built-in delay is already allowed for: Front right 0.1 ms, Middle left 12.5 ms, Rear left 100.0 ms.",
  ]

  expect dawn == ["Built-in delay is already allowed for: Front right 0.1 ms."]
}

test "the line on built-in delays is under the table, and the longest name fits a phone and the paper" {
  var plan = rear_pair_on_link()
  plan.put_speaker(Speaker { ..plan.speakers[4], name: "W".repeat(40) })
  tab = open_plan(plan)
  tab.click("Print settings")
  is_paper = each(true, false)
  tab.set_printing(is_paper)
  tab.resize(if is_paper { 700 } else { 320 }, 1000)
  table = tab.bounding_box(css(".sheet:nth-of-type(1) table"))
  expect tab.bounding_box(css(".allowance")).y >= table.y + table.height
  expect not tab.overflows_horizontally(css(".allowance"))
}
