// The click or tap that ends an entry.
import test_tabs { BrowserTab, css, open_tab }
import ./helpers { saved }

with test_tabs

// Asking for a size moves the test to Chromium, where a control can move away from a click.
fn open_example(width: Int, height: Int) -> BrowserTab {
  tab = open_tab("/")
  tab.resize(width, height)
  expect tab.bounding_box(css("#desk")).width > 0.0
  tab
}

fn open_large() -> BrowserTab {
  (width, height) = each((1400, 900), (1920, 1080))
  open_example(width, height)
}

test "a click on a speaker's switch saves its new output, and switches it off" {
  set_time_limit(120s)
  tab = open_large()
  tab.click("Front left")
  tab.type("Output", "Main")
  tab.click("Front left is on")
  expect saved(tab).speakers[0].output == "Main" and not tab.is_checked("Front left is on")
}

test "a click on Can be delayed saves a built-in delay, and clears the box" {
  set_time_limit(120s)
  tab = open_large()
  tab.click("Dawn prayer")
  tab.click("Front left")
  tab.type("Built-in delay", "30")
  tab.click("Can be delayed")
  expect saved(tab).speakers[0].built_in_delay == 30_000 and not tab.is_checked("Can be delayed")
}

test "a click on Mirror saves a loudness, and adds one twin that has it" {
  set_time_limit(120s)
  tab = open_large()
  tab.click("Rear left")
  tab.type("Loudness at 1 m", "60")
  tab.click("Mirror")
  expect saved(tab).speakers[4..].map(it => it.strength) == [600, 820, 600]
}
