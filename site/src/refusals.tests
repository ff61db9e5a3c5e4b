// What the page says of a number that it turns down.
import test_tabs { BrowserTab, css, open_tab, wait }
import ./testing/driving { enter, notices, open_plan, open_window, saved, toggle_part }
import ./testing/sample_plans { corridor }

with test_tabs

fn reasons(tab: BrowserTab) -> List<Text> { tab.texts(css("aside [role=alert]")) }

const late_notice = `Rear left: Built-in delay can't be "30 ms", so it wasn't changed. Enter 0 to 100, in steps of 0.1.`
const wall_notice = "Something is in the way of that wall. Move it or remove it first."

fn half_typed(width: Int = 1400, height: Int = 900) -> BrowserTab {
  tab = open_window(width, height)
  tab.click("Rear left")
  tab.type("Built-in delay", "30 ms")
  tab
}

test "a bad entry that's ended by a click on another speaker gets a notice" {
  set_time_limit(120s)
  tab = half_typed()
  tab.click("Rear right")
  expect notices(tab) == [late_notice]
  expect tab.value("Name") == "Rear right" and tab.is_disabled("Undo")

  tab.click("Rear left")
  expect tab.value("Built-in delay") == "0" and notices(tab) == [late_notice]
}

test "so does one that's ended by closing the details, or by Mirror" {
  set_time_limit(120s)
  tab = half_typed()
  (control, title) = each(("Close the details", ""), ("Mirror", "Speaker 7"))
  tab.click(control)
  expect notices(tab) == [late_notice] and tab.texts(css("#details h2")).join("") == title
}

test "so does one that's ended by a tap on another speaker on a phone" {
  set_time_limit(120s)
  tab = half_typed(width: 390, height: 844)
  tab.tap("Speaker Front right")
  expect notices(tab) == [late_notice] and tab.value("Name") == "Front right"
  box = tab.bounding_box(css("[data-kind=warning]"))
  expect box.x >= 0.0 and box.x + box.width <= 390.0 and box.y + box.height <= 844.0
}

test "after Print settings, the notice can be read over the sheets, and isn't printed" {
  set_time_limit(120s)
  tab = half_typed()
  if each(true, false) { tab.click("Print settings") } else { tab.press("ctrl+p") }
  expect notices(tab) == [late_notice] and tab.count(css(".sheet")) == 2

  // This fails if anything covers it.
  tab.point_at(css("[data-kind=warning]"), 20.0, 20.0)
  tab.set_printing(true)
  expect notices(tab) == []
}

test "a bad delay step that's ended by a click on the plan gets a notice" {
  set_time_limit(120s)
  tab = open_tab("/")
  toggle_part(tab, "Your equipment")
  tab.type("Delay step", "2 ms")
  tab.click("Speaker Front left")
  expect tab.value("Name") == "Front left"
  expect notices(tab)
    == [`Delay step can't be "2 ms", so it wasn't changed. Enter 0.01 to 20, in steps of 0.001.`]
}

test "a bad entry that's ended by Enter has its reason under the field, and no notice" {
  set_time_limit(120s)
  tab = half_typed()
  tab.press("enter")
  expect reasons(tab) == ["Enter 0 to 100, in steps of 0.1."] and notices(tab) == []

  tab.click("Rear right")
  expect notices(tab) == []
}

// Every panel that has numbers, and whose they are.
table Panel | opener: Str              | owner: Str {
  speaker   | "Speaker Fill"           | "Fill: "
  pew       | "Pew Back"               | "Pew Back: "
  pulpit    | "Pulpit"                 | "Pulpit: "
  service   | "This service"           | "Sunday worship: "
  equipment | "Your equipment"         | ""
  echo      | "What counts as an echo" | ""
  hall      | "The hall"               | ""
}

fn Panel.is_folding(self) -> Bool { self is not :speaker | :pew | :pulpit }

fn Panel.open(self, tab: BrowserTab) {
  tab.reload()
  if @is_folding() { toggle_part(tab, @opener) } else { tab.press_in(@opener, "enter") }
}

// The ways in which a field can go, or be covered.
type Exit = close | other_piece | dialog | keys

fn Exit.leave(self, tab: BrowserTab, panel: Panel) {
  match self {
    :close if panel.is_folding() => toggle_part(tab, panel.opener)
    :close => tab.tap("Close the details")
    :other_piece => tab.click("Main")
    :dialog => {
      tab.click("Plan")
      tab.click("Start a new hall…")
    }
    :keys => {
      tab.press("tab")
      tab.press_in("Speaker Main", "enter")
    }
  }
}

test "every number field that goes with a bad entry leaves one notice, which names it" {
  set_time_limit(120s)
  panel = each(Panel.all)
  tab = open_plan(corridor())
  panel.open(tab)
  numbers = ":is(#details, [open]) .fields > :has([inputmode])"
  count = tab.count(css(numbers))
  expect count >= 2
  for i in 0..max(count, Exit.all.size) {
    panel.open(tab)
    field = css("{numbers}:nth-child({i % count + 1} of :has([inputmode])) input")
    (name, typed) = (tab.name_of(field), ["9999", "x", "1,000"][i % 3])
    tab.type(field, typed)
    Exit.all[i % Exit.all.size].leave(tab, panel)
    expect notices(tab).size == 1 and saved(tab) == corridor()
    expect notices(tab)[0]
      .starts_with("{panel.owner}{name} can't be \"{typed}\", so it wasn't changed. Enter ")
  }
}

test "a bad entry whose reason stays in view gets no notice, and none once it's put right" {
  set_time_limit(120s)
  tab = half_typed()
  tab.click("Without delays")
  expect reasons(tab) == ["Enter 0 to 100, in steps of 0.1."] and notices(tab) == []

  tab.type("Built-in delay", "30")
  tab.click("Rear right")
  expect saved(tab).speakers[4].built_in_delay == 30_000 and notices(tab) == []
}

test "a reason that's scrolled out of view gets a notice, and Enter brings one into view" {
  set_time_limit(120s)
  tab = half_typed(width: 390, height: 700)
  tab.tap("Without delays")
  expect notices(tab) == [late_notice]

  tab.type("Height", "")
  tab.hover("Mirror")
  tab.scroll_by("Mirror", 0.0, -2000.0)
  tab.press("enter")
  reason = tab.bounding_box(css("[role=alert]", text: "Enter 0.5 to 15, in steps of 0.01."))
  expect reason.y >= 0.0 and reason.y + reason.height <= 701.0
}

test "a click that takes the reason away, by changing that number, gets a notice" {
  set_time_limit(120s)
  tab = half_typed()
  enter(tab, "Built-in delay", "5")
  tab.type("Built-in delay", " ")
  tab.click("Undo")
  expect tab.value("Built-in delay") == "0" and reasons(tab) == []
  expect notices(tab) == [late_notice.replace(`"30 ms"`, "blank")]
}

test "a size that a pew is in the way of is named too, once its field has gone" {
  set_time_limit(120s)
  tab = open_plan(corridor())
  toggle_part(tab, "The hall")
  tab.type("Front to back", "25")
  tab.click("Main")
  expect notices(tab).sorted() == [
    `Front to back can't be "25", so it wasn't changed. Enter a size that leaves everything within the walls.`,
    wall_notice,
  ]
}

test "a size that a pew is in the way of, ended by Enter, has just the notice about the wall" {
  set_time_limit(120s)
  tab = open_window(1400, 900)
  toggle_part(tab, "The hall")
  tab.type("Front to back", "25")
  tab.press("enter")
  expect tab.value("Front to back") == "30" and reasons(tab) == [] and notices(tab) == [wall_notice]

  tab.click("Rear left")
  expect notices(tab) == [wall_notice]
}

test "a size that a pew is in the way of isn't named while its field stays in view" {
  set_time_limit(120s)
  tab = open_window(1400, 900)
  toggle_part(tab, "The hall")
  enter(tab, "Front to back", "far")
  enter(tab, "Front to back", "25")
  expect reasons(tab) == [] and notices(tab) == [wall_notice]

  tab.click("Rear left")
  expect notices(tab) == [wall_notice]
}

test "two bad entries get a notice each, which lasts 12 s and quotes up to 120 letters" {
  set_time_limit(120s)
  tab = open_window(1400, 900)
  tab.click("Rear left")
  enter(tab, "Height", "x".repeat(130))
  enter(tab, "Loudness at 1 m", "200")
  allowed: List<Text> = ["Enter 0.5 to 15, in steps of 0.01.", "Enter 40 to 110, in steps of 0.1."]
  expect reasons(tab) == allowed and notices(tab) == []

  tab.click("Close the details")
  both: List<Text> = [
    "Rear left: Height can't be \"{"x".repeat(120)}…\", so it wasn't changed. {allowed[0]}",
    "Rear left: Loudness at 1 m can't be \"200\", so it wasn't changed. {allowed[1]}",
  ]

  expect notices(tab).sorted() == both
  wait(11s)
  expect notices(tab).sorted() == both
  wait(2s)
  expect notices(tab) == []
}

test "a notice waits for a click to end, so that it can't come between" {
  set_time_limit(120s)
  tab = half_typed(width: 390, height: 700)
  tab.press("tab")
  tab.hover("Without delays")
  expect notices(tab) == []

  tab.pointer_down()
  expect notices(tab) == []

  tab.pointer_up()
  expect notices(tab) == [late_notice]
}
