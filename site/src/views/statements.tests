import test_tabs { css }
import ../pages { busy_week, open_with }
import ../rules/fixtures { april, march, part_time }

test "each month's row adds up, and opens where the last one closed" with test_tabs {
  var log = busy_week()
  log.mark(march(12), :work, :time_off)
  log.change_contract(april(1), part_time)
  tab = open_with(log)
  tab.click("History")
  expect tab.texts(css("#statements tbody tr")) == [
    "April 2027 forecast +6h 102h 102h 1h +5h",
    "March 2027 forecast +10h 180h 184h 0h +6h",
    "February 2027 +9h 41h 35m 40h 35m +10h",
  ]
}
