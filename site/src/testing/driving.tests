// Drives the page in a test, and reads back what it shows.
import json
import test_tabs { BrowserTab, css, open_tab }
import ../rules/plan { Plan }

pub fn open_plan(plan: Plan) -> BrowserTab {
  tab = open_tab("/")
  tab.store(:local, "plan", json.encode(plan))
  tab.reload()
  tab
}

// A test runs in a simulated browser until it asks for a size, so this asks for one. Only in
// Chromium can a control move away from a click, and its fields send `change` in their own way.
pub fn move_to_chromium(tab: BrowserTab) { expect tab.bounding_box(css("#desk")).width > 0.0 }

// The example church, in a Chromium window of this size.
pub fn open_window(width: Int, height: Int) -> BrowserTab {
  tab = open_tab("/")
  tab.resize(width, height)
  move_to_chromium(tab)
  tab
}

pub fn headline(tab: BrowserTab) -> Text { tab.texts(css(".summary h2")).join("|") }
pub fn delays(tab: BrowserTab) -> List<Text> { tab.texts(css("#desk td.delay")) }
pub fn levels(tab: BrowserTab) -> List<Text> { tab.texts(css("#desk td.level")) }
pub fn notes(tab: BrowserTab) -> List<Text> { tab.texts(css("#desk .advice li")) }

// What a column of the example's desk reads, when each pair of speakers has the same entry.
pub fn on_both_sides(pairs: [Str]) -> List<Text> {
  List.filled_by(2 * pairs.size, i => "{pairs[i / 2]}")
}

// Each row of a desk's table, as in "Sides: 3 Middle left, 5 Rear left Off | 44.0 ms | −9.0 dB".
pub fn table_rows(tab: BrowserTab, within: Str = "#desk") -> List<Text> {
  List.filled_by(tab.count(css("{within} td.delay")), i => {
    row = "{within} tbody tr:nth-of-type({i + 1})"
    first_cell = match tab.texts(css("{row} .output-name")) {
      [name] => "{name}: {tab.texts(css("{row} li")).join(", ")}"
      else => tab.texts(css("{row} .channel")).join(", ")
    }

    ([first_cell] + tab.texts(css("{row} :is(.delay, .level)"))).join(" | ")
  })
}

pub fn marks(tab: BrowserTab, verdict: Str) -> Int {
  tab.count(css("#plan .seat[data-verdict={verdict}]"))
}

// Each ends with the button that dismisses it.
pub fn notices(tab: BrowserTab) -> List<Text> {
  tab.texts(css("[data-kind=warning]")).map(text => text.replace(" ×", ""))
}

// Everything that's saved, as the page would read it after a reload.
pub fn saved(tab: BrowserTab) -> Plan {
  json.try_decode<Plan>(tab.stored(:local, "plan") else "") else panic("no plan is saved")
}

// Moves the pointer to a spot in the hall, given in meters.
pub fn point_to(tab: BrowserTab, x: F64, y: F64) {
  tab.point_at(css("#plan"), 100.0 * x, 100.0 * y)
}

// Types into a field, and leaves it.
pub fn enter(tab: BrowserTab, label: Str, text: Str) {
  tab.type(label, text)
  tab.press("tab")
}

// Opens each of these speakers' details in turn, and makes the same entry there.
pub fn enter_for(tab: BrowserTab, label: Str, text: Str, speakers: [Str]) {
  for name in speakers {
    tab.click(name)
    enter(tab, label, text)
  }
}

// Folds or unfolds a part of the side panel, such as "Your equipment".
pub fn toggle_part(tab: BrowserTab, title: Str) { tab.click(css("summary b", text: title)) }

// Chooses an item of the Plan menu.
pub fn pick(tab: BrowserTab, item: Str) {
  tab.click("Plan")
  tab.click(item)
}

// Opens a file that has these contents.
pub fn open(tab: BrowserTab, contents: [u8]) {
  tab.add_file("plan.json", "application/json", contents)
  tab.type("Plan file", "plan.json")
}
