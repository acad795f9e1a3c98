import test_tabs { css }
import ../pages { busy_week, open_with, shown, tile }
import ../rules/fixtures { april, capped_from, march }

with test_tabs

test "a past month shows each day, and the sum that they make" {
  tab = open_with(busy_week())
  tab.click("Previous month")
  expect shown(tab, "#calendar h2") == "February 2027" and tab.is_disabled("Previous month")
  expect tab.texts(css(".day")) == [
    "Monday 22 +1h 08:00–17:30",
    "Tuesday 23 −20m 08:00–16:10 10m break deducted",
    "Wednesday 24 Public holiday",
    "Thursday 25 +10m ½ paid leave 08:00–12:10 Dentist",
    "Friday 26 Paid leave",
    "Saturday 27 +45m 10:00–10:45",
    "Sunday 28",
  ]
  expect shown(tab, ".sum dd") == "+9h | 41h 35m | 40h | 35m | +10h"
  expect shown(tab, ".forecast-note") == ""
}

test "this month and later ones are forecasts" {
  tab = open_with(busy_week())
  expect shown(tab, ".sum dd") == "+10h | 184h | 184h | 0h | +10h"
  tab.click("Next month")
  expect shown(tab, ".forecast-note").contains("credits 176h that")
  expect tab.attribute(css(tile(april(1))), "style") == "grid-column: 4;"
  expect shown(tab, tile(april(1))) == "Thursday 1 8h due"
  tab.click("This month")
  expect shown(tab, ".day[aria-current]") == "Monday 1"
}

test "the forecast credits no more than a maximum that's below the day's hours" {
  var log = capped_from(march(29), maximum: 360)
  log.mark(march(30), :leave, :leave)
  tab = open_with(log)
  expect tab.texts(css(".day")) == [
    "Monday 29 −2h 2h over maximum 8h due",
    "Tuesday 30 Paid leave",
    "Wednesday 31 −2h 2h over maximum 8h due",
  ]
  expect shown(tab, ".sum dd") == "0h | 20h | 24h | 0h | −4h"
  expect shown(tab, ".forecast-note").contains("credits 12h that")
}

test "on a small phone, every day of the week is wide enough to tap" {
  tab = open_with(busy_week())
  tab.resize(360, 740)
  for day in 1..=7 { expect tab.bounding_box(css(tile(march(day)))).width >= 44.0 }
}

test "on a phone, the month's five figures share one line evenly" {
  tab = open_with(busy_week())
  tab.click("Previous month")
  for width in [320, 360, 430] {
    tab.resize(width, 740)
    first = tab.bounding_box(css(".sum div:first-child"))
    for nth in 2..=5 {
      figure = css(".sum div:nth-child({nth})")
      box = tab.bounding_box(figure)
      expect box.y == first.y and (box.width - first.width).abs() < 1.0
      expect not tab.overflows_horizontally(figure)
    }
  }
}
