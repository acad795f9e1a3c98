import test_tabs { css, open_tab }
import ../pages { balance, shown, stored_text }

with test_tabs

test "a new log starts from her balance, and outlasts a reload" {
  tab = open_tab("/")
  tab.type("Friday", "5:30")
  expect shown(tab, ".weekly-hours") == "37h 30m a week"
  tab.type("Carryover limit", "12")
  tab.type("Count from", "2027-02-26")
  tab.type("Balance before that day", "+8:30")
  tab.click("Start my log")
  tab.reload()

  // Friday the 26th has no times yet.
  expect shown(tab, "#balance p") == "+3h | 9h below March’s carryover limit of 12h."
  expect tab.attribute(css(".gauge .kept"), "style") == "width: 25%;"
}

test "a mistake in the setup is explained, and can be put right" {
  tab = open_tab("/")
  tab.type("Tuesday", "25")
  tab.click("Start my log")
  expect shown(tab, ".alert") == "Type Tuesday’s hours like 7:30, up to 24, or leave them empty."
  tab.type("Tuesday", "8")
  tab.type("Count from", "1927-03-01")
  tab.click("Start my log")
  expect shown(tab, ".alert") == "Count from a day between 2000 and 2099."
  tab.type("Count from", "2027-03-01")
  tab.click("Start my log")
  expect balance(tab) == "0h"
}

test "the setup outlasts a look at the example, but not the log that it began" {
  tab = open_tab("/")
  tab.type("Friday", "5:30")
  tab.type("Balance before that day", "+8:30")
  tab.click("Try this example")
  expect not tab.is_visible("Start my log")
  tab.click("Leave the example")
  expect [tab.value("Friday"), tab.value("Balance before that day")] == ["5:30", "+8:30"]
  for button in ["Start my log", "Settings", "Erase everything", "Erase"] { tab.click(button) }
  expect [tab.value("Friday"), tab.value("Balance before that day")] == ["8h", ""]
}

test "every field refuses a length that could mean two things, and shows both ways to say it" {
  (label, text, on_clock, decimal) = each(
    ("Monday", "7.30", "7:30", "7.30h"),
    ("Monday", "7,25", "7:25", "7.25h"),
    ("Hours worked, rule 1", "5.30", "5:30", "5.30h"),
    ("Minimum break, rule 2", "0.45", "0:45", "0.45h"),
    ("Carryover limit", "10.50", "10:50", "10.50h"),
    ("Balance before that day", "-3.20", "-3:20", "-3.20h"),
  )
  tab = open_tab("/")
  tab.type(label, text)
  tab.click("Start my log")
  expect shown(tab, ".alert")
    == "“{text}” could mean two things. "
      + "Type {on_clock} for hours and minutes, or {decimal} for decimal hours."
  expect stored_text(tab) is none
}

test "other decimal hours are taken, and so is a time of day with a point" {
  tab = open_tab("/")
  for (day, text) in [
    ("Monday", "7.25h"), ("Tuesday", "7.5"), ("Wednesday", "7.75"), ("Thursday", "8.00"),
  ] {
    tab.type(day, text)
  }

  tab.type("Balance before that day", "320")
  tab.click("Start my log")
  expect balance(tab) == "+320h"
  for (text, start) in [("7.30", "07:30"), ("1", "01:00")] {
    tab.type("Started", text)
    tab.press("enter")
    expect tab.value("Started") == start
  }

  tab.click("Settings")
  expect shown(tab, "article dd") == "7h 15m | 7h 30m | 7h 45m | 8h | 8h | 38h 30m"
}

test "a daily maximum can be set on the first screen" {
  tab = open_tab("/")
  tab.type("Daily maximum", "59m")
  tab.click("Start my log")
  expect shown(tab, ".alert")
    == "Type the daily maximum like 10h, from 1h to 24h, or leave it empty."
  tab.type("Daily maximum", "9:30")
  tab.click("Start my log")
  tab.reload()
  tab.click("Settings")
  expect shown(tab, "article p").ends_with("The daily maximum is 9h 30m.")
}
