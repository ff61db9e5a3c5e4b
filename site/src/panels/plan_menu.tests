import test_tabs { css, open_tab, role }
import ../rules/hall
import ../testing/driving { delays, headline, open, open_plan, pick, saved }
import ../testing/sample_plans { corridor }

with test_tabs

test "a saved file opens on another computer, and opening can be undone" {
  tab = open_plan(corridor())
  pick(tab, "Save as a file")
  file = tab.downloads()[0]
  expect file.name == "Corridor speakers.json"

  other = open_tab("/", browser: "vestry")
  open(other, file.body)
  expect saved(other) == corridor() and delays(other) == ["10.0 ms", "68.5 ms"]

  other.click("Undo")
  expect saved(other) == layouts.example()

  open(other, file.body)
  expect saved(other) == corridor()
}

test "a file that isn't a sound plan changes nothing" {
  tab = open_plan(corridor())
  good = json.encode(layouts.example())
  open(
    tab,
    each("", "\{}", good.replace(`"id":2,`, `"id":1,`), good.replace(`"seats":7`, `"seats":0`)),
  )
  expect tab.is_visible("That file isn't a plan that this page saved, so nothing was changed.")
  expect saved(tab) == corridor()
}

test "a new hall is laid out from its measurements" {
  tab = open_tab("/")
  tab.click("Front left")
  pick(tab, "Start a new hall…")
  tab.type("Name of the church", "은혜교회")
  tab.type("Front to back, in m", "15.5")
  tab.type("Rows", "8")
  tab.type("Pews in a row", "3")
  tab.type("Seats in a pew", "4")
  tab.click("Lay it out")
  expect saved(tab).name == "은혜교회" and saved(tab).room == hall.Room { depth: 1550, width: 1200 }
  expect headline(tab) == "One voice at all 96 seats" and tab.count(css("#details")) == 0

  pick(tab, "Load the example")
  tab.click("Replace")
  expect saved(tab) == layouts.example()
}

test "a new hall that's half filled in, or doesn't fit, is turned down with the reason" {
  tab = open_plan(corridor())
  pick(tab, "Start a new hall…")
  tab.type("Name of the church", "Grace")
  (label, entry, reason) = each(
    ("Name of the church", " ", "Give the church a name."),
    ("Side to side, in m", "", "Each side of the hall has to be from 8 to 80 m."),
    ("Rows", "51", "There can be 1 to 50 rows."),
    ("Pews in a row", "5", "A row can have 1 to 4 pews."),
    ("Seats in a pew", "13", "A pew can have 1 to 12 seats."),
    (
      "Seats in a pew",
      "10",
      "A row doesn't fit across the hall. A seat takes 55 cm, and an aisle 1.2 m.",
    ),
    (
      "Rows",
      "19",
      "That many rows don't fit. They begin 6 m from the front wall, and are 1 m apart.",
    ),
  )

  tab.type(label, entry)
  tab.click("Lay it out")
  expect tab.texts(role(:alert)) == [reason]

  tab.click("Cancel")
  expect saved(tab) == corridor()
}

test "the longest pews that fit across a new hall are laid out" {
  tab = open_tab("/")
  pick(tab, "Start a new hall…")
  tab.type("Name of the church", "Grace")
  tab.type("Seats in a pew", "9")
  tab.click("Lay it out")
  expect headline(tab) == "One voice at all 270 seats"
}

test "when the browser can't save, the page says so and keeps working" {
  tab = open_plan(corridor())
  tab.set_storage_full(true)
  tab.click("Main is on")
  expect tab.texts(role(:alert))[0].starts_with("This browser couldn't save your changes.")
  expect delays(tab) == ["–", "68.5 ms"]
}

test "a damaged save is reported" {
  tab = open_tab("/")
  tab.store(:local, "plan", "damaged")
  tab.reload()
  expect tab.texts(role(:alert))[0]
    .starts_with("The plan that this browser had saved couldn't be read")
}

test "a failed save is reported even after a damaged one" {
  tab = open_tab("/")
  tab.store(:local, "plan", "damaged")
  tab.reload()
  tab.set_storage_full(true)
  tab.click("Front left is on")
  expect tab.has_text(role(:alert), "This browser couldn't save your changes.")
}

test "the page says that it couldn't save just when a reload would lose the change" {
  set_time_limit(120s)
  tab = open_tab("/")
  tab.store(:local, "plan", each(none, some("damaged"), some(json.encode(layouts.example())[..])))
  tab.reload()
  tab.set_storage_full(each(true, false))
  tab.click("Front left is on")
  was_warned = tab.has_text(css("body"), "This browser couldn't save your changes.")
  tab.reload()
  expect was_warned == tab.is_checked("Front left is on")
}

test "a file whose ids leave no room for another is turned down" {
  tab = open_plan(corridor())
  open(tab, json.encode(corridor()).replace(`"id":2,`, `"id":9223372036854775807,`))
  expect tab.is_visible("That file isn't a plan that this page saved, so nothing was changed.")
  expect saved(tab) == corridor()
}
