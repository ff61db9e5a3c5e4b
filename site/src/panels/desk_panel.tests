import test_tabs { BrowserTab, css, open_tab }
import ../helpers { corridor, incurable_corridor, open_plan }

with test_tabs

fn notes(tab: BrowserTab) -> List<Text> { tab.texts(css("#desk .advice li")) }

test "a hall that's clear needs no advice, even while it's shown without delays" {
  tab = open_plan(corridor())
  tab.click("Without delays")
  expect notes(tab) == []
}

test "a speaker that's left on behind the congregation is turned down, and pointed out" {
  tab = open_tab("/")
  tab.click("Dawn prayer")
  tab.click("Rear left is on")
  expect notes(tab) == ["Rear left isn't noticed at any seat in use, so it could be switched off."]
  expect tab.is_visible("One voice at all 70 seats")
}

test "an echo that remains is traced to its source, and to what the equipment lacks" {
  tab = open_plan(incurable_corridor())
  expect notes(tab) == [
    "Main is the echo at 3 seats. Try aiming it away from them, or narrowing its spread.",
    "Fill would need about 68 ms, which is more delay than it can be given.",
  ]
  expect tab.is_visible("Delays don't bring that number down.")
}

test "a speaker that's too weak for its seats is pointed out" {
  var plan = incurable_corridor()
  plan.desk.longest_delay = 200_000
  plan.remove_speaker(1)
  expect notes(open_plan(plan))
    == ["Fill is turned all the way up. A speaker closer to its seats would help."]
}
