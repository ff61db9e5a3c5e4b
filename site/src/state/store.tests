import json
import test_tabs { css }
import ../helpers { corridor, open_plan, saved }

with test_tabs

test "a tab that missed another's save doesn't erase it" {
  tab = open_plan(corridor())
  var theirs = corridor()
  theirs.remove_speaker(2)
  tab.store(:local, "plan", json.encode(theirs), is_heard: false)
  tab.click("Main is on")
  expect saved(tab).speakers == theirs.speakers and tab.count(css("#plan .speaker")) == 1
}
