import test_tabs { css, open_tab }
import ./testing/driving { delays, headline, levels, marks, notes, open_plan }
import ./testing/sample_plans { corridor, largest_plan, made_late, wired }

with test_tabs

test "each service shows the seats and speakers that it uses" {
  tab = open_tab("/")
  expect tab.count(css("#plan .seat")) == 23 * 14 and tab.count(css("#plan .beam")) == 6

  tab.click("Dawn prayer")
  expect tab.count(css("#plan .seat")) == 5 * 14 and tab.count(css("#plan .pew.unused")) == 36
  expect tab.count(css("#plan .beam")) == 2
  expect tab.texts(css("#plan .speaker.off")) == ["3", "4", "5", "6"]
}

test "the desk shows the settings that were worked out by hand" {
  tab = open_plan(corridor())

  // Fill waits 58.3 ms for the voice, and each adds 10 ms. At 65 dB apiece they make the 68 dB
  // wanted.
  expect delays(tab) == ["10.0 ms", "68.5 ms"]
  expect levels(tab) == ["+1.0 dB", "+1.0 dB"]
  expect headline(tab) == "One voice at the only seat"
  expect tab.is_visible("The delays bring the seats with an echo from 1 down to 0.")
}

test "the hall can be compared with no delays, while the desk keeps the proposal" {
  tab = open_plan(corridor())
  tab.click("Without delays")
  expect headline(tab) == "An echo at 1 of 1 seat" and marks(tab, "echo") == 1
  expect tab.texts(css(".legend li")) == ["Clear 0", "Echo 1", "Too quiet 0", "Too loud 0"]
  expect delays(tab) == ["10.0 ms", "68.5 ms"]

  tab.click("With delays")
  expect marks(tab, "echo") == 0 and marks(tab, "clear") == 1
}

test "a speaker that's switched off has no setting, and the next one keeps its own" {
  tab = open_plan(corridor())
  tab.click("Main is on")
  expect delays(tab) == ["–", "68.5 ms"] and levels(tab) == ["Off", "+4.0 dB"]

  tab.click("Fill is on")
  expect headline(tab) == "No echo, but 1 seat is too quiet or too loud"
    and marks(tab, "quiet") == 1
}

test "a switch belongs to one service, and outlasts a reload" {
  tab = open_tab("/")
  tab.click("Front left is on")
  tab.reload()
  expect not tab.is_checked("Front left is on")

  tab.click("Dawn prayer")
  expect tab.is_checked("Front left is on") and not tab.is_checked("Rear left is on")
}

test "the help opens from its link and from its key, and keeps keys from the plan behind it" {
  tab = open_plan(corridor())
  tab.click("how it works")
  tab.click("Close")
  tab.press_in("Speaker Fill", "enter")
  tab.press("?")
  tab.press("backspace")
  expect tab.count(css("dialog.help")) == 1 and delays(tab).size == 2

  tab.click("Close")
  tab.press("backspace")
  expect delays(tab).size == 1
}

test "the page fits a phone" {
  tab = open_tab("/")
  tab.resize(360, 740)
  expect not tab.overflows_horizontally(css("html"))

  tab.click("Front left")
  expect not tab.overflows_horizontally(css("html"))
    and tab.bounding_box(css("#floor")).width > 300.0
}

test "the largest plan is drawn and counted in full, even with sharing or a late front pair" {
  set_time_limit(120s)
  (plan, rows) = each(
    (largest_plan(), 16),
    (wired(largest_plan(), List.filled_by(16, i => ["A", "B", "C"][i / 6])), 3),
    (made_late(largest_plan(), [100_000, 100_000]), 16),
  )

  tab = open_plan(plan)
  counts = ["clear", "echo", "quiet", "loud"].map(verdict => marks(tab, verdict))
  expect counts.sum() == 1800 and tab.texts(css(".legend b")) == counts.map(count => "{count}")
  expect delays(tab).size == rows and tab.count(css("#desk .channel")) == 16
  if rows < 16 {
    expect notes(tab)[0].ends_with(" in place of {counts[1..].sum().with_commas()}.")
  }
}

test "random clicks and keys break nothing" {
  set_time_limit(120s)
  open_plan(corridor()).run_random_steps(80)
}
