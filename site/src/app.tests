import test_tabs { css, open_tab }

with test_tabs

test "each service shows the seats and speakers that it uses" {
  tab = open_tab("/")
  expect tab.count(css("#plan .seat")) == 23 * 14 and tab.count(css("#plan .beam")) == 6

  tab.click("Dawn prayer")
  expect tab.count(css("#plan .seat")) == 5 * 14 and tab.count(css("#plan .pew.unused")) == 36
  expect tab.count(css("#plan .beam")) == 2
  expect tab.texts(css("#plan .speaker.off")) == ["3", "4", "5", "6"]
}
