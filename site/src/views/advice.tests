import test_tabs { css }
import ../pages { balance, open_with, shown, tile }
import ../rules/contract { Contract }
import ../rules/fixtures { full_time, full_time_from, march }

with test_tabs

test "booking the Friday that's offered saves the hours" {
  tab = open_with(full_time_from(march(1), opening: 700))
  expect shown(tab, "#balance .muted") == "1h 40m over March’s carryover limit of 10h."
  expect tab.texts(css("#advice h2, #advice p")) == [
    "1h 40m will be lost after 31 March",
    "Take Friday 26 March off",
    "That uses 8h of your balance, and saves 1h 40m from being lost.",
  ]
  expect shown(tab, "#advice button") == "Book it | 19 Mar | 12 Mar | 5 Mar"
  tab.click("Book it")
  expect tab.texts(css("#advice p")) == [
    "No hours are at risk",
    "If you keep to your contract hours and your plans, March closes at +3h 40m.",
    "Your next flex time off is on Friday 26 March.",
  ]
  expect shown(tab, tile(march(26))) == "Friday 26 −8h Flex time off"
  expect balance(tab) == "+11h 40m"
}

test "a large surplus takes two Fridays" {
  tab = open_with(full_time_from(march(1), opening: 1200))
  tab.click("12 Mar")
  expect shown(tab, "#advice h2") == "2h will be lost after 31 March"
  expect shown(tab, "#advice button") == "Book it | 19 Mar | 5 Mar"
}

test "a small balance is offered an afternoon, and a smaller one only shorter days" {
  (opening, advice) =
    each((300, "Take the afternoon of Friday 26 March off"), (200, "Work shorter days if you can"))
  var log = full_time_from(march(1), opening: opening)
  log.first_contract = Contract { ..full_time, carryover_limit: 120 }
  expect shown(open_with(log), "#advice .lead") == advice
}
