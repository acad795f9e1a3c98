import test_tabs { css, role, wait }
import ../pages { open_with }
import ../rules/fixtures { finished, full_time_from, march, running }

test "each stretch is drawn over its own hours" with test_tabs {
  var log = full_time_from(march(1))
  log.set_shift(march(1), running([830, 1000, 1130]))
  tab = open_with(log)
  wait(4h)
  expect tab.count(css(".stretch")) == 4
  expect tab.attribute(role(:img, "Work, 08:30 to 10:00"), "style") == "left: 12.5%; right: 75%;"
  expect tab.attribute(role(:img, "Break, 10:00 to 11:30"), "style") == "left: 25%; right: 62.5%;"
  expect tab.attribute(role(:img, "Work, 11:30 to 13:00"), "style") == "left: 37.5%; right: 50%;"
  expect tab.is_visible(role(:img, "Still to work, 13:00 to 18:00"))
  expect tab.attribute(css(".now"), "style") == "left: 50%;"
}

test "a day that's over has nothing left to draw" {
  expect stretches_of(finished([800, 1200]), 900, 1000)
    == [Stretch { activity: :work, from: 480, to: 720 }]
}
