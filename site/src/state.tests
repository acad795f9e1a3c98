import test_tabs { BrowserTab, css, in_row, open_tab, wait }
import ./pages { erase_unheard, open_with, shown, store_log, stored_log, tile, use_real_browser }
import ./rules/fixtures { april, full_time, full_time_from, march, part_time, running, worked }

with test_tabs

test "changes can be undone and redone, and what's left is saved" {
  tab = open_with(full_time_from(march(1), opening: 700))
  expect tab.is_disabled("Undo")
  tab.click("Start now")
  tab.click("Book it")
  tab.press("ctrl+z")
  expect shown(tab, ".absence") == "" and tab.value("Started") == "09:00"
  tab.click("Undo")
  expect tab.value("Started") == "" and tab.is_disabled("Undo")
  tab.click("Redo")
  tab.reload()
  expect shown(tab, ".absence") == "" and tab.value("Started") == "09:00"
}

test "Undo goes back 50 changes and no further, and Redo has its keys" {
  set_time_limit(120s)
  tab = open_with(full_time_from(march(1)))
  for minute in 0..=50 {
    tab.type("Started", "07:{minute.zero_pad(2)}")
    tab.press("enter")
  }

  for _ in 0..50 { tab.click("Undo") }
  expect tab.value("Started") == "07:00" and tab.is_disabled("Undo")
  tab.press_in("Overview", "ctrl+shift+z")
  expect tab.value("Started") == "07:01"
}

test "an undo can't erase another tab's work" {
  (first, second) = (open_with(full_time_from(march(1), opening: 700)), open_tab("/"))
  first.click("Start now")
  second.click("Book it")
  expect first.is_disabled("Undo") and shown(first, ".absence") == "½ flex time off"
}

test "a second tab can't start a log over the one that the first has begun" {
  (first, second) = (open_tab("/"), open_tab("/"))
  expect second.is_visible("Start my log")
  for button in ["Start my log", "Start now"] { first.click(button) }
  expect not second.is_visible("Start my log") and second.value("Started") == "09:00"
}

test "a day that's saved in one tab keeps what another saved while its editor was open" {
  (first, second) = (open_with(full_time_from(march(1))), open_tab("/"))
  first.click(css(tile(march(2))))
  first.click("Paid leave")
  first.type("Repeat until (optional)", "2027-03-04")
  second.click(css(tile(march(3))))
  for button in ["Public holiday", "Save", "Start now"] { second.click(button) }
  first.click("Save")
  second.reload()
  expect shown(second, ".absence") == "Paid leave | Public holiday | Paid leave"
  expect second.value("Started") == "09:00"
}

test "a day's editor that was left open can't erase a stamp from another tab" {
  (first, second) = (open_with(full_time_from(march(1))), open_tab("/"))
  first.click(css(tile(march(1))))
  first.type("Note", "At home")
  second.click("Start now")
  first.click("Save")
  expect second.value("Started") == "09:00"
  expect shown(first, "dialog .alert").starts_with("Another tab has changed this day.")
  expect first.value("Note") == "At home"
}

test "a contract's editor that was left open can't bring back a change that has been moved" {
  var stored = full_time_from(march(1))
  stored.change_contract(april(1), part_time)
  (first, second) = (open_with(stored), open_tab("/"))
  for tab in [first, second] {
    tab.click("Settings")
    tab.click(in_row("From 1 April 2027", "Edit"))
  }

  second.type("In force from", "2027-05-01")
  for tab in [second, first] { tab.click("Save") }
  expect shown(second, "article h3") == "From 1 May 2027 | First contract"
  expect shown(first, "dialog .alert").starts_with("Another tab has changed this contract.")
}

test "an offer that's out of date can't turn paid leave into time off" {
  var stored = full_time_from(march(1), opening: 700)
  tab = open_with(stored)
  stored.mark(march(19), :leave, :leave)
  store_log(tab, stored, is_heard: false)
  tab.click("19 Mar (½)")
  expect shown(tab, ".absence") == "Paid leave"
  expect shown(tab, ".toast").starts_with("Another tab has changed that day.")
}

test "an offer that's out of date can't overdraw her, or cut her notice short" {
  (opening, notice, reason) = each(
    (239, 1, "Your balance can no longer pay for that."),
    (700, 12, "That day is now too soon."),
  )
  tab = open_with(full_time_from(march(1), opening: 700))
  var newer = full_time_from(march(1), opening: opening)
  newer.preferences.notice = notice
  store_log(tab, newer, is_heard: false)
  tab.click("12 Mar (½)")
  expect stored_log(tab) == newer
    and shown(tab, ".toast").starts_with("{reason} Nothing was booked.")
}

fn save_unheard_holiday(tab: BrowserTab) {
  var newer = full_time_from(march(1))
  newer.mark(march(3), :holiday, :holiday)
  store_log(tab, newer, is_heard: false)
}

test "a tab that slept through another's save can't start a log over it" {
  tab = open_tab("/")
  save_unheard_holiday(tab)
  tab.click("Start my log")
  expect shown(tab, ".toast").starts_with("Another tab has started a log. Yours wasn’t saved.")
  tab.reload()
  expect shown(tab, ".absence") == "Public holiday"
}

test "a tab that slept through another's save can't undo or redo over it" {
  tab = open_with(full_time_from(march(1), opening: 700))
  for button in ["Start now", "Book it", "Undo"] { tab.click(button) }
  save_unheard_holiday(tab)
  tab.click(each("Undo", "Redo"))
  tab.reload()
  expect shown(tab, ".absence") == "Public holiday"
}

test "a tab that slept through another's save undoes only its own next change" {
  tab = open_with(full_time_from(march(1)))
  save_unheard_holiday(tab)
  for button in ["Start now", "Undo"] { tab.click(button) }
  tab.reload()
  expect shown(tab, ".absence") == "Public holiday" and tab.value("Started") == ""
}

test "she's told when the browser won't save" {
  tab = open_with(full_time_from(march(1)))
  tab.set_storage_full(true)
  tab.click("Start now")
  expect shown(tab, "[role=alert]").starts_with("Your changes couldn't be saved on this device.")

  // What couldn't be saved is kept, and goes with the next save that works.
  tab.set_storage_full(false)
  wait(1h)
  tab.click("Take a break")
  tab.reload()
  expect [tab.value("Started"), tab.value("Lunch from")] == ["09:00", "10:00"]
}

test "an undo can't bring the example into her own log" {
  tab = open_tab("/")
  for button in ["Try this example", "Book them all", "Leave the example", "Start my log"] {
    tab.click(button)
  }

  expect tab.is_disabled("Undo")
}

test "a double click does one thing" {
  tab = open_with(full_time_from(march(1), opening: 1800))
  use_real_browser(tab)
  tab.double_click("Start now")
  tab.double_click("26 Mar")
  expect tab.value("Stopped") == "" and shown(tab, ".absence") == "Flex time off"
}

type Part = today | friday | first_contract | contract_change | starting_point | preferences

// Each way in which the page replaces a part of the log. The punch card saves as the focus moves.
table Form       | part: Part       | button: Str {
  punch_card     | :today           | "Add a break"
  day            | :today           | "Save"
  cleared_day    | :today           | "Clear day"
  offer          | :friday          | "19 Mar (½)"
  first_contract | :first_contract  | "Save"
  change         | :contract_change | "Save"
  removed_change | :contract_change | "Remove change"
  starting_point | :starting_point  | "Save starting point"
  preferences    | :preferences     | "Save extra and notice"
}

fn Form.fill_in(self, tab: BrowserTab) {
  match @part {
    :today if self == :punch_card => tab.type("Stopped", "17")
    :today => {
      tab.click(css(tile(march(1))))
      tab.type("Note", "At home")
    }
    :friday => {}
    :first_contract | :contract_change => {
      title = if self == :first_contract { "First contract" } else { "From 1 April 2027" }
      for target in ["Settings", in_row(title, "Edit")] { tab.click(target) }
      tab.type("Monday", "5")
    }
    :starting_point => {
      tab.click("Settings")
      tab.type("Count from", "2027-02-27")
    }
    :preferences => {
      tab.click("Settings")
      tab.type("Usual extra a day", "30m")
    }
  }
}

// What another tab may have saved meanwhile.
table Elsewhere    | part: Part {
  lunch            | :today
  sickness         | :today
  leave_on_friday  | :friday
  times_on_friday  | :friday
  first_limit      | :first_contract
  corrected_change | :contract_change
  moved_change     | :contract_change
  opening          | :starting_point
  notice           | :preferences
}

fn Elsewhere.apply(self, edit stored: Logbook) {
  match self {
    :lunch => stored.set_shift(march(1), running([700, 800, 900]))
    :sickness => stored.mark(march(1), :sick, :sick)
    :leave_on_friday => stored.mark(march(19), :leave, :work)
    :times_on_friday => stored.write(march(19), worked([800, 1700]))
    :first_limit => stored.first_contract.carryover_limit = 660
    :corrected_change => stored.change_contract(april(1), full_time)
    :moved_change => {
      stored.remove_contract_change(april(1))
      stored.change_contract(april(15), part_time)
    }
    :opening => stored.opening = 790
    :notice => stored.preferences.notice = 7
  }
}

test "a form is saved unless that would replace what she hasn't seen, and then she's told" {
  set_time_limit(120s)
  (form, elsewhere) = (each(Form.all), each(Elsewhere.all))
  is_clash = form.part == elsewhere.part

  // An offer has nothing typed in it, and its button goes once the tab hears of a clash.
  is_heard = not (form == :offer and is_clash) and each(false, true)
  var stored = full_time_from(march(1), opening: 780)
  stored.set_shift(march(1), running([700]))
  stored.change_contract(april(1), part_time)
  tab = open_with(stored)
  form.fill_in(tab)
  elsewhere.apply(edit stored)
  store_log(tab, stored, is_heard: is_heard)
  if tab.is_visible(form.button) { tab.press_in(form.button, "enter") }

  after = stored_log(tab) else panic("a log is stored")
  expect (after == stored) == is_clash
  refusal = if form == :punch_card and is_heard {
    "weren’t saved"
  } else {
    "Another tab has changed"
  }

  expect shown(tab, ".alert, .toast").contains(refusal) == is_clash
  if is_clash { expect tab.count(css(".alert, .toast")) == 1 }

  // The other tab's change is still there, so making it again does nothing.
  var again = copy after
  elsewhere.apply(edit again)
  expect again == after
}

test "what she types is never called saved, or dropped in silence, in a log that has been erased" {
  form = each(Form.all)
  var stored = full_time_from(march(1), opening: 780)
  stored.set_shift(march(1), running([700]))
  stored.change_contract(april(1), part_time)
  tab = open_with(stored)
  form.fill_in(tab)
  erase_unheard(tab)
  tab.press_in(form.button, "enter")
  expect stored_log(tab) is none
  expect shown(tab, ".toast") == "Another tab has erased your log, so nothing was saved. ×"
}
