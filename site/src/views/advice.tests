import test_tabs { css, wait }
import ../pages { balance, open_at, open_with, shown, tile }
import ../rules/contract { Contract }
import ../rules/fixtures { at, full_time, full_time_from, march, running }

with test_tabs

test "booking the Friday that's offered saves the hours" {
  tab = open_with(full_time_from(march(1), opening: 700))
  expect shown(tab, "#balance .muted") == "1h 40m over March’s carryover limit of 10h."
  expect tab.texts(css("#advice h2, #advice p")) == [
    "1h 40m will be lost after 31 March",
    "Take the afternoon of Friday 26 March off",
    "That uses 4h of your balance, and saves 1h 40m from being lost.",
  ]
  expect shown(tab, "#advice button") == "Book it | 19 Mar (½) | 12 Mar (½) | 5 Mar (½)"
  tab.click("Book it")
  expect tab.texts(css("#advice p")) == [
    "No hours are at risk",
    "If you keep to your contract hours and your plans, March closes at +7h 40m.",
    "Your next flex time off is on Friday 26 March.",
  ]
  expect shown(tab, tile(march(26))) == "Friday 26 −4h ½ flex time off 4h due"
  expect balance(tab) == "+11h 40m"
}

test "a large surplus takes two Fridays" {
  tab = open_with(full_time_from(march(1), opening: 1200))
  tab.click("12 Mar")
  expect shown(tab, "#advice h2") == "2h will be lost after 31 March"
  expect shown(tab, "#advice button") == "Book it | 19 Mar (½) | 5 Mar (½)"
}

test "a small balance is offered an afternoon, and a smaller one only shorter days" {
  (opening, advice) =
    each((300, "Take the afternoon of Friday 26 March off"), (200, "Work shorter days if you can"))
  var log = full_time_from(march(1), opening: opening)
  log.first_contract = Contract { ..full_time, carryover_limit: 120 }
  expect shown(open_with(log), "#advice .lead") == advice
}

test "an afternoon is offered in place of a whole day that would save no more" {
  (opening, lead, figures) = each(
    (605, "Take the afternoon of Friday 26 March off", "4h of your balance, and saves 5m"),
    (840, "Take the afternoon of Friday 26 March off", "4h of your balance, and saves 4h"),
    (841, "Take Friday 26 March off", "8h of your balance, and saves 4h 01m"),
  )
  tab = open_with(full_time_from(march(1), opening: opening))
  expect shown(tab, "#advice p") == "{lead} | That uses {figures} from being lost."
}

test "nothing is offered before her notice has run" {
  (today, advice) = each(
    (19, "Take the afternoon of Friday 26 March off"),
    (22, "Take the afternoon of Wednesday 31 March off"),
    (25, "Work shorter days if you can | No free workday is left after your notice of 7 days."),
  )
  var log = full_time_from(march(today), opening: 780)
  log.preferences.notice = 7
  tab = open_at(march(today), at(900), log)
  expect shown(tab, "#advice h2") == "3h will be lost after 31 March"
  expect shown(tab, "#advice p").starts_with(advice)

  // She can still mark any day by hand.
  for target in [css(tile(march(today))), "Flex time off", "Save"] { tab.click(target) }
  expect shown(tab, "#advice .lead") == "No hours are at risk"
}

test "she's told when only the hours that she expects to earn could pay for time off" {
  var log = full_time_from(march(1), opening: 239)
  log.preferences.extra = 30
  expect open_with(log).texts(css("#advice h2, #advice p, .pace")) == [
    "5h 29m will be lost after 31 March",
    "Work shorter days if you can",
    "Your balance can’t pay for a day or an afternoon off yet.",
    "This advice supposes your usual extra of 30m a day, until 31 March.",
  ]
}

test "the warning follows a long day by itself, unless she has planned her stop" {
  var log = full_time_from(march(31), opening: 600)
  log.preferences.extra = 30
  log.set_shift(march(31), running([800, 1200, 1230]))
  tab = open_at(march(31), at(1600), log)
  expect shown(tab, "#advice h2") == "30m will be lost after 31 March"
  if each(false, true) {
    tab.type("Stopped", "16:30")
    tab.press("enter")
    expect shown(tab, "#advice .lead") == "No hours are at risk"
    return
  }

  wait(80m)
  expect shown(tab, "#advice h2") == "50m will be lost after 31 March"
  wait(70m)
  expect shown(tab, "#advice h2") == "1h 45m will be lost after 31 March"
  expect balance(tab) == "+10h"
}
