import json
import test_tabs { BrowserTab, css, open_tab }
import ../testing/driving { delays, enter, open_plan, saved }
import ../testing/sample_plans { corridor }

with test_tabs

test "a tab that missed another's save doesn't erase it" {
  tab = open_plan(corridor())
  var theirs = corridor()
  theirs.remove_speaker(2)
  tab.store(:local, "plan", json.encode(theirs), is_heard: false)
  tab.click("Main is on")
  expect saved(tab).speakers == theirs.speakers and tab.count(css("#plan .speaker")) == 1
}

type Way = switch | field | key | addition | removal | new_plan | undo | redo

fn change_by(tab: BrowserTab, way: Way) {
  match way {
    :switch => tab.click("Main is on")
    :field => enter(tab, "Height", "4")
    :key => tab.press_in("Pulpit", "down")
    :addition => tab.click("Add pew")
    :removal => tab.click("Remove")
    :new_plan => {
      tab.click("Plan")
      tab.click("Load the example")
      tab.click("Replace")
    }
    :undo => tab.click("Undo")
    :redo => tab.click("Redo")
  }
}

test "however a plan that's out of date is changed, the newest stays, and is shown instead" {
  set_time_limit(120s)
  tab = open_plan(corridor())
  for _ in 0..2 { tab.press_in("Speaker Fill", "right") }
  tab.click("Undo")

  var theirs = corridor()
  theirs.desk.delay_step = 7000
  tab.store(:local, "plan", json.encode(theirs), is_heard: false)
  change_by(tab, each(Way.all))
  expect saved(tab) == theirs and delays(tab) == ["7 ms", "70 ms"]
  expect tab.is_disabled("Undo") and tab.is_disabled("Redo")
  expect tab.is_visible("Another tab had changed this plan, so make your change again.")
  expect not tab.has_text(css("body"), "Undo brings back")

  tab.click("Main is on")
  expect saved(tab).desk == theirs.desk and not saved(tab).services[0].uses_speaker(1)
}

test "changes that couldn't be saved build on each other, and are saved once there's room" {
  tab = open_plan(corridor())
  tab.set_storage_full(true)
  for _ in 0..3 { tab.press_in("Pulpit", "right") }
  tab.click("Undo")
  tab.set_storage_full(false)
  tab.press_in("Pulpit", "right")
  expect saved(tab).pulpit.place.x == 30
}

test "the last 200 changes can be undone, and no more" {
  set_time_limit(300s)
  tab = open_tab("/")
  tab.click("Dawn prayer")
  for i in 0..201 {
    tab.press_in("Pew 23A", if i % 2 == 0 { "right" } else { "left" })
  }

  for _ in 0..200 {
    expect tab.is_enabled("Undo")
    tab.click("Undo")
  }

  expect tab.is_disabled("Undo") and tab.value("From the front wall") == "28.1"
}
