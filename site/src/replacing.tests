// Replacing the whole plan: with the example, with a file, or with a new hall.
import test_tabs { BrowserTab, open_tab }
import ./helpers { delays, levels, pick, saved }

with test_tabs

fn start_hall(tab: BrowserTab, name: Str) {
  pick(tab, "Start a new hall…")
  tab.type("Name of the church", name)
  tab.click("Lay it out")
}

fn open_grace() -> BrowserTab {
  tab = open_tab("/")
  start_hall(tab, "Grace")
  tab.click("Front left is on")
  tab
}

fn shows_grace(tab: BrowserTab) -> Bool {
  saved(tab).name == "Grace"
    and delays(tab) == ["–", "10.0 ms"]
    and levels(tab) == ["Off", "+2.5 dB"]
}

test "a hall outlasts choosing Load the example, and a reload" {
  tab = open_grace()
  expect shows_grace(tab)

  pick(tab, "Load the example")
  tab.reload()
  expect shows_grace(tab)
}
