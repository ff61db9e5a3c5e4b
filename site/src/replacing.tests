// Replacing the whole plan: with the example, with a file, or with a new hall.
import json
import test_tabs { BrowserTab, css, open_tab, role, wait }
import ./rules/hall
import ./rules/layouts { example }
import ./testing/driving { delays, enter, levels, marks, open, open_plan, pick, saved, toggle_part }
import ./testing/sample_plans { corridor, drawn_plan }

with test_tabs

fn start_hall(tab: BrowserTab, name: Str) {
  pick(tab, "Start a new hall…")
  tab.type("Name of the church", name)
  tab.click("Lay it out")
}

fn open_grace() -> BrowserTab {
  tab = open_tab("/")
  start_hall(tab, "Grace")
  tab.click("Front left is on")
  tab
}

fn shows_grace(tab: BrowserTab) -> Bool {
  saved(tab).name == "Grace"
    and delays(tab) == ["–", "10.0 ms"]
    and levels(tab) == ["Off", "+2.5 dB"]
}

fn question(tab: BrowserTab) -> Text? { tab.texts(css("#replace h2")).first() }

test "a hall outlasts choosing Load the example, and a reload" {
  tab = open_grace()
  expect shows_grace(tab)

  pick(tab, "Load the example")
  tab.reload()
  expect shows_grace(tab)
}

// The items are read from the page, so one that's added later is tried too.
test "nothing in the Plan menu replaces a plan of one's own unless Replace is chosen" {
  set_time_limit(120s)
  own = drawn_plan(each(0..3))
  tab = open_plan(own)
  tab.click("Plan")
  items = tab.texts(role(:menuitem))
  tab.press("escape")
  expect items.has("Open a file…")

  for item in items {
    pick(tab, item)
    if item == "Open a file…" { open(tab, json.encode(corridor())) }
    if tab.is_visible("Lay it out") {
      tab.type("Name of the church", own.name)
      tab.click("Lay it out")
    }

    tab.reload()
    expect (item, saved(tab) == own) == (item, true)
  }
}

test "a first visit's new hall is laid out with no question" {
  tab = open_tab("/")
  start_hall(tab, "Grace")
  expect tab.count(css("dialog")) == 0 and marks(tab, "clear") == 180
  expect delays(tab) == ["10.0 ms", "10.0 ms"] and levels(tab) == ["+0.5 dB", "+0.5 dB"]
}

test "the question names both churches, and Enter cancels it" {
  tab = open_grace()
  pick(tab, "Load the example")
  expect question(tab) == "Replace Grace with Saebit Church?" and tab.is_focused("Cancel")
  expect tab.texts(css("#replace footer button")) == ["Save as a file", "Replace", "Cancel"]

  tab.press("enter")
  expect question(tab) is none and shows_grace(tab)

  tab.click("Undo")
  expect saved(tab).name == "Grace" and tab.is_checked("Front left is on")
}

test "a plan that's saved from the question can be opened after it's been replaced" {
  set_time_limit(120s)
  tab = open_grace()
  pick(tab, "Save as a file")
  pick(tab, "Load the example")
  tab.click("Save as a file")
  file = tab.downloads()[1]
  expect file.name == "Grace speakers.json" and file.body == tab.downloads()[0].body
  expect question(tab) == "Replace Grace with Saebit Church?"

  tab.click("Replace")
  tab.reload()
  expect saved(tab) == example() and marks(tab, "clear") == 322

  for _ in 0..2 {
    open(tab, file.body)
    expect question(tab) is none and shows_grace(tab)
  }

  tab.click("Undo")
  expect saved(tab) == example() and tab.is_disabled("Undo")
}

test "a new hall's form outlasts Cancel, and Replace is one step to undo" {
  set_time_limit(120s)
  tab = open_grace()
  pick(tab, "Start a new hall…")
  tab.type("Name of the church", "Hope")
  tab.type("Rows", "8")
  tab.click("Lay it out")
  expect question(tab) == "Replace Grace with Hope?"

  tab.press(each("enter", "escape"))
  expect question(tab) is none and shows_grace(tab)
  expect tab.value("Name of the church") == "Hope" and tab.value("Rows") == "8"

  tab.click("Lay it out")
  tab.click("Replace")
  expect saved(tab).name == "Hope" and tab.count(css("#plan .seat")) == 96
  expect tab.count(css("dialog")) == 0
  expect tab.is_visible("This is now Hope. Undo brings back the plan that you had.")

  tab.click("Undo")
  expect shows_grace(tab)
}

test "a bad file gets no question, and a good one asks again after Cancel" {
  tab = open_grace()
  open(tab, "\{}")
  expect tab.is_visible("That file isn't a plan that this page saved, so nothing was changed.")
  expect question(tab) is none

  for _ in 0..2 {
    open(tab, json.encode(example()))
    expect question(tab) == "Replace Grace with Saebit Church?"

    tab.click("Cancel")
    expect shows_grace(tab)
  }
}

test "the example is a plan of one's own once its delay step is changed" {
  tab = open_tab("/")
  toggle_part(tab, "Your equipment")
  enter(tab, "Delay step", "1")
  pick(tab, "Load the example")
  expect question(tab) == "Replace Saebit Church with Saebit Church?"
}

test "a plan that's changed and changed back replaces itself with no question, and no change" {
  tab = open_tab("/")
  tab.click("Dawn prayer")
  for _ in 0..2 { tab.click("Middle left is on") }
  before = tab.screen()
  pick(tab, "Load the example")
  expect question(tab) is none and tab.screen() == before
}

test "a new hall that's just the present one closes its form with no question" {
  tab = open_tab("/")
  for _ in 0..2 { start_hall(tab, "Grace") }
  expect tab.count(css("dialog")) == 0
}

type Way = example | file | new_hall

fn offer_by(tab: BrowserTab, way: Way) {
  match way {
    :example => pick(tab, "Load the example")
    :file => open(tab, json.encode(drawn_plan(1)))
    :new_hall => start_hall(tab, "Hope")
  }
}

fn cancel_question(tab: BrowserTab) { tab.click(css("#replace button", text: "Cancel")) }

test "canceling keeps the plan, the service, the selection, and what can be undone and redone" {
  set_time_limit(120s)
  tab = open_plan(drawn_plan(0))
  tab.click("Evening")
  tab.click("Horn 0 is on")
  present = saved(tab)
  tab.click("Horn 1 is on")
  undone = saved(tab)
  tab.click("Undo")
  tab.click("Horn 2")
  before = tab.texts(css("main"))

  way = each(Way.all)
  offer_by(tab, way)
  if each(true, false) { cancel_question(tab) } else { tab.press("escape") }
  if way == :new_hall { tab.click("Cancel") }
  expect saved(tab) == present and tab.texts(css("main")) == before
  expect tab.texts(css("[role=tab][aria-selected=true]")) == ["Evening"]

  tab.click("Redo")
  expect saved(tab) == undone

  for _ in 0..2 { tab.click("Undo") }
  expect saved(tab) == drawn_plan(0) and tab.is_disabled("Undo")
}

test "Replace shows the new plan's first service, with nothing selected" {
  tab = open_plan(drawn_plan(0))
  tab.click("Evening")
  tab.click("Horn 2")
  expect tab.count(css("#details")) == 1

  offer_by(tab, :file)
  tab.click("Replace")
  expect saved(tab) == drawn_plan(1) and tab.count(css("#details")) == 0
  expect tab.texts(css("[role=tab][aria-selected=true]")) == ["Morning"]
}

const out_of_date =
  "Another tab changed this plan, so nothing was replaced. Cancel, and choose again."

test "another tab's save takes Replace away, with a notice that waits to be read" {
  set_time_limit(120s)
  tab = open_grace()
  offer_by(tab, each(Way.all))
  other = open_tab("/")
  expect tab.is_visible(role(:button, "Replace"))

  other.click("Front left is on")
  wait(10m)
  expect tab.is_visible(out_of_date) and not tab.is_visible(role(:button, "Replace"))

  for either in [tab, other] {
    either.reload()
    expect saved(either).name == "Grace" and either.is_checked("Front left is on")
  }
}

test "a question is void even if the other tab undoes its change, but the next one counts" {
  tab = open_plan(corridor())
  offer_by(tab, :example)
  other = open_tab("/")
  other.click("Main is on")
  other.click("Undo")
  expect tab.is_visible(out_of_date) and not tab.is_visible(role(:button, "Replace"))

  cancel_question(tab)
  offer_by(tab, :example)
  tab.click("Replace")
  expect saved(tab) == example()
}

test "of two tabs that are asking, only the first to choose Replace does" {
  tab = open_plan(corridor())
  other = open_tab("/")
  offer_by(tab, :example)
  offer_by(other, :new_hall)
  other.click("Replace")
  expect saved(tab).name == "Hope"
    and tab.is_visible(out_of_date)
    and not tab.is_visible(role(:button, "Replace"))
}

test "Replace is turned down after a save that the asking tab didn't hear" {
  set_time_limit(120s)
  tab = open_plan(corridor())
  offer_by(tab, each(Way.all))
  tab.store(:local, "plan", json.encode(drawn_plan(0)), is_heard: false)
  tab.click("Replace")
  expect saved(tab) == drawn_plan(0) and question(tab) is none
  expect tab.is_visible("Another tab had changed this plan, so make your change again.")
}

test "a tab that still shows the example doesn't replace a plan that it hasn't heard of" {
  tab = open_tab("/")
  tab.store(:local, "plan", json.encode(corridor()), is_heard: false)
  offer_by(tab, each(Way.all))
  expect saved(tab) == corridor()
}

test "no key changes the plan behind the question, wherever the focus is" {
  set_time_limit(120s)
  tab = open_plan(corridor())
  for _ in 0..2 { tab.press_in("Speaker Fill", "right") }
  tab.click("Undo")
  open(tab, "")
  offer_by(tab, :example)
  match each("on Cancel", "on a notice that has gone", "on Replace, which has gone") {
    "on Cancel" => {}
    "on a notice that has gone" => tab.click("Dismiss")
    else => {
      tab.focus("Replace")
      open_tab("/").click("Main is on")
    }
  }

  present = saved(tab)
  for key in ["ctrl+z", "ctrl+shift+z", "right", "]", "delete", "backspace", "?", "ctrl+p"] {
    tab.press(key)
    expect saved(tab) == present and tab.count(css("dialog")) == 1
  }

  tab.press("escape")
  expect question(tab) is none and tab.count(css("#details")) == 1
}

test "the question fits a phone, even with the longest names" {
  var plan = corridor()
  plan.name = "W".repeat(hall.max_name_letters)
  tab = open_plan(plan)
  tab.resize(360, 740)
  start_hall(tab, plan.name)
  box = tab.bounding_box(css("#replace"))
  expect box.x >= 0.0 and box.x + box.width <= 360.0
  expect not tab.overflows_horizontally(css("#replace"))
}
