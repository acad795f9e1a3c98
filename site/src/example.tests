import test_tabs { open_tab }
import ./pages { balance, shown }
import ./rules/fixtures { march }
import ./rules/forecast { Forecast }
import ./rules/ledger

test "on any day, the example has no gaps, and has hours at risk" (days_on: u8, now: Time) {
  today = march(1).plus_days(days_on) else panic("that's a date")
  log = logbook_as_of(today, now)
  statements = ledger.statements(log, today, now)
  expect not statements.any(statement => statement.days.any(day => day.status.needs_times))
  expect Forecast.of(log, today).next_loss(now) is not none
}

test "the example can be changed, but nothing of it reaches her own log" with test_tabs {
  tab = open_tab("/")
  tab.click("Try this example")
  expect shown(tab, ".sum .warning") == "4h"
  expect shown(tab, "#advice h2") == "10h 54m will be lost after 31 March at your pace"
  tab.click("Book them all")
  expect shown(tab, "#advice .lead") == "No hours are at risk"
  expect tab.stored(:unsent, "flexible-hours") is none
  tab.click("Leave the example")
  tab.click("Start my log")
  expect balance(tab) == "0h" and shown(tab, ".absence") == ""
}
