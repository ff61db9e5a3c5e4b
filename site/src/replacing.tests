// Replacing the whole plan: with the example, with a file, or with a new hall.
import json
import test_tabs { BrowserTab, open_tab, role }
import ./helpers { corridor, delays, drawn_plan, levels, open, open_plan, pick, saved }

with test_tabs

fn start_hall(tab: BrowserTab, name: Str) {
  pick(tab, "Start a new hall…")
  tab.type("Name of the church", name)
  tab.click("Lay it out")
}

fn open_grace() -> BrowserTab {
  tab = open_tab("/")
  start_hall(tab, "Grace")
  tab.click("Front left is on")
  tab
}

fn shows_grace(tab: BrowserTab) -> Bool {
  saved(tab).name == "Grace"
    and delays(tab) == ["–", "10.0 ms"]
    and levels(tab) == ["Off", "+2.5 dB"]
}

test "a hall outlasts choosing Load the example, and a reload" {
  tab = open_grace()
  expect shows_grace(tab)

  pick(tab, "Load the example")
  tab.reload()
  expect shows_grace(tab)
}

// The items are read from the page, so one that's added later is tried too.
test "nothing in the Plan menu replaces a plan of one's own unless Replace is chosen" {
  set_time_limit(120s)
  own = drawn_plan(each(0..3))
  tab = open_plan(own)
  tab.click("Plan")
  items = tab.texts(role(:menuitem))
  tab.press("escape")
  expect items.has("Open a file…")

  for item in items {
    pick(tab, item)
    if item == "Open a file…" { open(tab, json.encode(corridor())) }
    if tab.is_visible("Lay it out") {
      tab.type("Name of the church", own.name)
      tab.click("Lay it out")
    }

    tab.reload()
    expect (item, saved(tab) == own) == (item, true)
  }
}
