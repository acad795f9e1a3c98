import test_tabs { css, open_tab }
import ../pages { balance, shown }

with test_tabs

test "a new log starts from her balance, and outlasts a reload" {
  tab = open_tab("/")
  tab.type("Friday", "5:30")
  expect shown(tab, ".weekly-hours") == "37h 30m a week"
  tab.type("Carryover limit", "12")
  tab.type("Count from", "2027-02-26")
  tab.type("Balance before that day", "+8:30")
  tab.click("Start my log")
  tab.reload()

  // Friday the 26th has no times yet.
  expect shown(tab, "#balance p") == "+3h | 9h below March’s carryover limit of 12h."
  expect tab.attribute(css(".gauge .kept"), "style") == "width: 25%;"
}

test "a mistake in the setup is explained, and can be put right" {
  tab = open_tab("/")
  tab.type("Tuesday", "25")
  tab.click("Start my log")
  expect shown(tab, ".alert") == "Type Tuesday’s hours like 7:30, up to 24, or leave them empty."
  tab.type("Tuesday", "8")
  tab.type("Count from", "1927-03-01")
  tab.click("Start my log")
  expect shown(tab, ".alert") == "Count from a day between 2000 and 2099."
  tab.type("Count from", "2027-03-01")
  tab.click("Start my log")
  expect balance(tab) == "0h"
}

test "the setup outlasts a look at the example, but not the log that it began" {
  tab = open_tab("/")
  tab.type("Friday", "5:30")
  tab.type("Balance before that day", "+8:30")
  tab.click("Try this example")
  expect not tab.is_visible("Start my log")
  tab.click("Leave the example")
  expect [tab.value("Friday"), tab.value("Balance before that day")] == ["5:30", "+8:30"]
  for button in ["Start my log", "Settings", "Erase everything", "Erase"] { tab.click(button) }
  expect [tab.value("Friday"), tab.value("Balance before that day")] == ["8h", ""]
}
