import test_tabs { css, open_tab }

with test_tabs

test "every screen fits a small phone" {
  tab = open_tab("/")
  tab.resize(360, 740)
  expect not tab.overflows_horizontally(css("html"))
  for step in [
    "Try this example", css(".day[aria-current]"), "Cancel", "History", "Settings", "Add a change",
  ] {
    tab.click(step)
    expect not tab.overflows_horizontally(css("html, dialog"))
  }
}

test "clicking and typing at random breaks nothing" {
  set_time_limit(120s)
  tab = open_tab("/")
  tab.click(each("Try this example", "Start my log"))
  tab.run_random_steps(60)
}
