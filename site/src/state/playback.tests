import test_tabs { css, wait }
import ../testing/driving { open_plan }
import ../testing/sample_plans { corridor, rear_pair_on_link }

with test_tabs

test "a watched clap leaves each speaker after its delay, and then ends" {
  tab = open_plan(corridor())
  tab.click("Watch a clap")

  // Two seconds on the screen are 50 ms in the hall, and Fill waits for 68.5.
  wait(2s)
  expect tab.count(css(".wave")) == 2 and tab.texts(css(".stopwatch"))[0] is "49 ms" | "50 ms"

  wait(1s)
  expect tab.count(css(".wave")) == 3

  wait(2s)
  expect tab.count(css(".wave")) == 0 and tab.count(css(".stopwatch")) == 0
}

test "without delays they all set out together, and a speaker can be switched off meanwhile" {
  tab = open_plan(corridor())
  tab.click("Without delays")
  tab.click("Watch a clap")
  wait(200ms)
  expect tab.count(css(".wave")) == 3

  tab.click("Fill is on")
  expect tab.count(css(".wave")) == 2
}

test "without delays, the rear pair's clap sets out 30 ms after the front pair's" {
  tab = open_plan(rear_pair_on_link())
  tab.click("Without delays")
  tab.click("Watch a clap")

  // 1.2 s on the screen are 30 ms in the hall.
  wait(100ms)
  expect tab.count(css(".wave")) == 5
  wait(1050ms)
  expect tab.count(css(".wave")) == 5
  wait(100ms)
  expect tab.count(css(".wave")) == 7
}

test "a second clap can't be played over the first" {
  tab = open_plan(corridor())
  tab.click("Listen here")
  expect tab.is_disabled("Listen here") and not tab.is_visible("This browser can't play sound.")

  wait(2s)
  expect tab.is_enabled("Listen here")
}
