import test_tabs { BrowserTab, css, in_row, open_tab, wait }
import ./pages { open_with, shown, store_log, stored_log, tile, use_real_browser }
import ./rules/fixtures { april, full_time_from, march, part_time }

with test_tabs

fn save_unheard_holiday(tab: BrowserTab) {
  var newer = full_time_from(march(1))
  newer.mark(march(3), :holiday, :holiday)
  store_log(tab, newer, is_heard: false)
}

test "changes can be undone and redone, and what's left is saved" {
  tab = open_with(full_time_from(march(1), opening: 700))
  expect tab.is_disabled("Undo")
  tab.click("Start now")
  tab.click("Book it")
  tab.press("ctrl+z")
  expect shown(tab, ".absence") == "" and tab.value("Started") == "09:00"
  tab.click("Undo")
  expect tab.value("Started") == "" and tab.is_disabled("Undo")
  tab.click("Redo")
  tab.reload()
  expect shown(tab, ".absence") == "" and tab.value("Started") == "09:00"
}

test "Undo goes back 50 changes and no further, and Redo has its keys" {
  set_time_limit(120s)
  tab = open_with(full_time_from(march(1)))
  for minute in 0..=50 {
    tab.type("Started", "07:{minute.zero_pad(2)}")
    tab.press("enter")
  }

  for _ in 0..50 { tab.click("Undo") }
  expect tab.value("Started") == "07:00" and tab.is_disabled("Undo")
  tab.press_in("Overview", "ctrl+shift+z")
  expect tab.value("Started") == "07:01"
}

test "an undo can't erase another tab's work" {
  (first, second) = (open_with(full_time_from(march(1), opening: 700)), open_tab("/"))
  first.click("Start now")
  second.click("Book it")
  expect first.is_disabled("Undo") and shown(first, ".absence") == "½ flex time off"
}

test "a second tab can't start a log over the one that the first has begun" {
  (first, second) = (open_tab("/"), open_tab("/"))
  expect second.is_visible("Start my log")
  for button in ["Start my log", "Start now"] { first.click(button) }
  expect not second.is_visible("Start my log") and second.value("Started") == "09:00"
}

test "a day that's saved in one tab keeps what another saved while its editor was open" {
  (first, second) = (open_with(full_time_from(march(1))), open_tab("/"))
  first.click(css(tile(march(2))))
  first.click("Paid leave")
  first.type("Repeat until (optional)", "2027-03-04")
  second.click(css(tile(march(3))))
  for button in ["Public holiday", "Save", "Start now"] { second.click(button) }
  first.click("Save")
  second.reload()
  expect shown(second, ".absence") == "Paid leave | Public holiday | Paid leave"
  expect second.value("Started") == "09:00"
}

test "a day's editor that was left open can't erase a stamp from another tab" {
  (first, second) = (open_with(full_time_from(march(1))), open_tab("/"))
  first.click(css(tile(march(1))))
  first.type("Note", "At home")
  second.click("Start now")
  first.click("Save")
  expect second.value("Started") == "09:00"
  expect shown(first, "dialog .alert").starts_with("Another tab has changed this day.")
  expect first.value("Note") == "At home"
}

test "a contract's editor that was left open can't bring back a change that has been moved" {
  var stored = full_time_from(march(1))
  stored.change_contract(april(1), part_time)
  (first, second) = (open_with(stored), open_tab("/"))
  for tab in [first, second] {
    tab.click("Settings")
    tab.click(in_row("From 1 April 2027", "Edit"))
  }

  second.type("In force from", "2027-05-01")
  for tab in [second, first] { tab.click("Save") }
  expect shown(second, "article h3") == "From 1 May 2027 | First contract"
  expect shown(first, "dialog .alert").starts_with("Another tab has changed this contract.")
}

test "an offer that's out of date can't turn paid leave into time off" {
  var stored = full_time_from(march(1), opening: 700)
  tab = open_with(stored)
  stored.mark(march(19), :leave, :leave)
  store_log(tab, stored, is_heard: false)
  tab.click("19 Mar (½)")
  expect shown(tab, ".absence") == "Paid leave"
  expect shown(tab, ".toast").starts_with("Another tab has changed that day.")
}

test "an offer that's out of date can't overdraw her, or cut her notice short" {
  (opening, notice, reason) = each(
    (239, 1, "Your balance can no longer pay for that."),
    (700, 12, "That day is now too soon."),
  )
  tab = open_with(full_time_from(march(1), opening: 700))
  var newer = full_time_from(march(1), opening: opening)
  newer.preferences.notice = notice
  store_log(tab, newer, is_heard: false)
  tab.click("12 Mar (½)")
  expect stored_log(tab) == newer
    and shown(tab, ".toast").starts_with("{reason} Nothing was booked.")
}

test "a tab that slept through another's save can't start a log over it" {
  tab = open_tab("/")
  save_unheard_holiday(tab)
  tab.click("Start my log")
  expect shown(tab, ".toast").starts_with("Another tab has started a log. Yours wasn’t saved.")
  tab.reload()
  expect shown(tab, ".absence") == "Public holiday"
}

test "a tab that slept through another's save can't undo or redo over it" {
  tab = open_with(full_time_from(march(1), opening: 700))
  for button in ["Start now", "Book it", "Undo"] { tab.click(button) }
  save_unheard_holiday(tab)
  tab.click(each("Undo", "Redo"))
  tab.reload()
  expect shown(tab, ".absence") == "Public holiday"
}

test "a tab that slept through another's save undoes only its own next change" {
  tab = open_with(full_time_from(march(1)))
  save_unheard_holiday(tab)
  for button in ["Start now", "Undo"] { tab.click(button) }
  tab.reload()
  expect shown(tab, ".absence") == "Public holiday" and tab.value("Started") == ""
}

test "she's told when the browser won't save" {
  tab = open_with(full_time_from(march(1)))
  tab.set_storage_full(true)
  tab.click("Start now")
  expect shown(tab, "[role=alert]").starts_with("Your changes couldn't be saved on this device.")

  // What couldn't be saved is kept, and goes with the next save that works.
  tab.set_storage_full(false)
  wait(1h)
  tab.click("Take a break")
  tab.reload()
  expect [tab.value("Started"), tab.value("Lunch from")] == ["09:00", "10:00"]
}

test "an undo can't bring the example into her own log" {
  tab = open_tab("/")
  for button in ["Try this example", "Book them all", "Leave the example", "Start my log"] {
    tab.click(button)
  }

  expect tab.is_disabled("Undo")
}

test "a double click does one thing" {
  tab = open_with(full_time_from(march(1), opening: 1800))
  use_real_browser(tab)
  tab.double_click("Start now")
  tab.double_click("26 Mar")
  expect tab.value("Stopped") == "" and shown(tab, ".absence") == "Flex time off"
}
