import test_tabs { css }
import ../pages { busy_week, open_with, shown }
import ../rules/fixtures { march }

expect grid_levels([]) == [60, 0]
expect grid_levels([-130, 400]) == [480, 360, 240, 120, 0, -120, -240]

test "the line follows each day, drops at the limit, and goes on as a forecast" with test_tabs {
  var log = busy_week()
  log.mark(march(2), :time_off, :time_off)
  tab = open_with(log)
  tab.click("History")
  expect tab.attribute(css("polyline.known"), "points")
    == "0,-540 1,-600 2,-580 3,-580 4,-590 5,-590 6,-635 7,-635 7,-600"
  forecast = tab.attribute(css("polyline.forecast"), "points") else ""
  expect forecast.starts_with("7,-600 8,-600 9,-120 ") and forecast.ends_with(" 68,-120")
  expect ["x1", "y1", "y2"].map(name => tab.attribute(css("line.lost"), name) else "")
    == ["7", "-635", "-600"]
  expect tab.count(css("line.limit[x1='7'][x2='38'][y1='-600']")) == 1
  expect tab.attribute(css("figure svg"), "viewBox") == "0 -720 68 720"
  expect shown(tab, ".levels small") == "+12h | +9h | +6h | +3h | 0h"
  expect shown(tab, ".months small") == "Feb | Mar | Apr"
}
