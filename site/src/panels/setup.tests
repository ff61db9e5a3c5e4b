import test_tabs { BrowserTab, open_tab, role }
import ../testing/driving { delays, enter, headline, levels, open_plan, saved, toggle_part }
import ../testing/sample_plans { corridor }

with test_tabs

fn unfold(part: Str) -> BrowserTab {
  tab = open_plan(corridor())
  toggle_part(tab, part)
  tab
}

test "the delays follow the equipment's step" {
  tab = unfold("Your equipment")

  // The exact delays would be 10.031 and 68.303 ms.
  enter(tab, "Delay step", "7")
  expect delays(tab) == ["7 ms", "70 ms"]

  enter(tab, "Delay step", "0.02")
  expect delays(tab) == ["10.04 ms", "68.30 ms"]
}

test "a step of zero or less is turned down" {
  tab = unfold("Your equipment")
  enter(tab, "Delay step", each("0", "-1"))
  expect tab.texts(role(:alert)) == ["Enter 0.01 to 20, in steps of 0.001."]
  expect saved(tab) == corridor()
}

test "no delay is longer than the equipment's longest" {
  tab = unfold("Your equipment")
  enter(tab, "Longest delay", "50.2")
  expect delays(tab) == ["10.0 ms", "50.0 ms"]
}

test "the levels follow the equipment's step" {
  tab = unfold("Your equipment")
  enter(tab, "Level step", "3")
  expect levels(tab) == ["0.0 dB", "0.0 dB"]
}

test "a late sound stops being an echo once the rule allows for it" {
  tab = unfold("What counts as an echo")
  tab.click("Without delays")
  enter(tab, "Later than", "58")
  expect headline(tab) == "An echo at 1 of 1 seat"

  enter(tab, "Later than", "59")
  enter(tab, "And within", "6")
  expect headline(tab) == "One voice at the only seat" and saved(tab).rule.margin == 60
}

test "a quieter service gets lower levels, and a colder one longer delays" {
  tab = unfold("This service")
  enter(tab, "Wanted loudness", "62")
  expect levels(tab) == ["−5.0 dB", "−5.0 dB"]

  // At freezing, 20 m take 60.4 ms.
  enter(tab, "Air temperature", "0")
  expect delays(tab) == ["10.0 ms", "70.5 ms"]
}

test "a new service starts as a copy of the one that's showing" {
  tab = open_tab("/")
  tab.click("Dawn prayer")
  tab.click("Add a service")
  enter(tab, "Service name", "Wednesday")
  expect tab.texts(role(:tab)) == ["Sunday worship", "Dawn prayer", "Wednesday"]
  expect headline(tab) == "One voice at all 70 seats"

  tab.click("Remove this service")
  expect tab.texts(role(:tab)) == ["Sunday worship", "Dawn prayer"]
  expect headline(tab) == "One voice at all 322 seats"
}

test "services can be added until there are eight" {
  set_time_limit(120s)
  tab = open_tab("/")
  for _ in 0..6 { tab.click("Add a service") }
  expect tab.texts(role(:tab))[2..] == List.filled_by(6, i => "Service {i + 3}")
  expect tab.is_disabled("Add a service")
}

test "the only service can't be removed" {
  expect unfold("This service").is_disabled("Remove this service")
}

test "a wall can be moved, but not through a pew" {
  tab = unfold("The hall")
  enter(tab, "Front to back", "25")
  expect tab.is_visible("Something is in the way of that wall. Move it or remove it first.")
  expect tab.value("Front to back") == "40"

  enter(tab, "Front to back", "31")
  enter(tab, "Side to side", "12.5")
  expect saved(tab).room == Room { depth: 3100, width: 1250 }
}

test "a thousand with a comma isn't taken for one" {
  tab = unfold("Your equipment")
  enter(tab, "Longest delay", "1,000")
  expect saved(tab) == corridor() and tab.value("Longest delay") == "200"
  expect tab.texts(role(:alert)) == ["Enter 0 to 1000, in steps of 0.001, with no comma."]
}
