import test_tabs { BrowserTab, css, in_row }
import ../pages { erase_unheard, open_with, shown, store_log, stored_log, tile }
import ../rules/fixtures { april, full_time, full_time_from, march, part_time, running, worked }
import ../rules/logbook { Logbook }

with test_tabs

type Part = today | friday | first_contract | contract_change | starting_point | preferences

// Each way in which the page replaces a part of the log. The punch card saves as the focus moves.
table Form       | part: Part       | button: Str {
  punch_card     | :today           | "Add a break"
  day            | :today           | "Save"
  cleared_day    | :today           | "Clear day"
  offer          | :friday          | "19 Mar (½)"
  first_contract | :first_contract  | "Save"
  change         | :contract_change | "Save"
  removed_change | :contract_change | "Remove change"
  starting_point | :starting_point  | "Save starting point"
  preferences    | :preferences     | "Save extra and notice"
}

// It has times for today, a saved change, and a surplus that earns an offer.
fn log_for_every_form() -> Logbook {
  var log = full_time_from(march(1), opening: 780)
  log.set_shift(march(1), running([700]))
  log.change_contract(april(1), part_time)
  log
}

fn Form.open_filled_in(self) -> BrowserTab {
  tab = open_with(log_for_every_form())
  match @part {
    :today if self == :punch_card => tab.type("Stopped", "17")
    :today => {
      tab.click(css(tile(march(1))))
      tab.type("Note", "At home")
    }
    :friday => {}
    :first_contract | :contract_change => {
      title = if self == :first_contract { "First contract" } else { "From 1 April 2027" }
      for target in ["Settings", in_row(title, "Edit")] { tab.click(target) }
      tab.type("Monday", "5")
    }
    :starting_point => {
      tab.click("Settings")
      tab.type("Count from", "2027-02-27")
    }
    :preferences => {
      tab.click("Settings")
      tab.type("Usual extra a day", "30m")
    }
  }

  tab
}

// What another tab may have saved meanwhile.
table Elsewhere    | part: Part {
  lunch            | :today
  sickness         | :today
  leave_on_friday  | :friday
  times_on_friday  | :friday
  first_limit      | :first_contract
  corrected_change | :contract_change
  moved_change     | :contract_change
  opening          | :starting_point
  notice           | :preferences
}

fn Elsewhere.apply(self, edit log: Logbook) {
  match self {
    :lunch => log.set_shift(march(1), running([700, 800, 900]))
    :sickness => log.mark(march(1), :sick, :sick)
    :leave_on_friday => log.mark(march(19), :leave, :work)
    :times_on_friday => log.write(march(19), worked([800, 1700]))
    :first_limit => log.first_contract.carryover_limit = 660
    :corrected_change => log.change_contract(april(1), full_time)
    :moved_change => {
      log.remove_contract_change(april(1))
      log.change_contract(april(15), part_time)
    }
    :opening => log.opening = 790
    :notice => log.preferences.notice = 7
  }
}

test "a form is saved unless that would replace what she hasn't seen, and then she's told" {
  set_time_limit(120s)
  (form, elsewhere) = (each(Form.all), each(Elsewhere.all))
  is_clash = form.part == elsewhere.part

  // An offer has nothing typed in it, and its button goes once the tab hears of a clash.
  is_heard = not (form == :offer and is_clash) and each(false, true)
  tab = form.open_filled_in()
  var log = log_for_every_form()
  elsewhere.apply(edit log)
  store_log(tab, log, is_heard: is_heard)
  if tab.is_visible(form.button) { tab.press_in(form.button, "enter") }

  after = stored_log(tab) else panic("a log is log")
  expect (after == log) == is_clash
  refusal = if form == :punch_card and is_heard {
    "weren’t saved"
  } else {
    "Another tab has changed"
  }

  expect shown(tab, ".alert, .toast").contains(refusal) == is_clash
  if is_clash { expect tab.count(css(".alert, .toast")) == 1 }

  // The other tab's change is still there, so making it again does nothing.
  var again = copy after
  elsewhere.apply(edit again)
  expect again == after
}

test "what she types is never called saved, or dropped in silence, in a log that has been erased" {
  form = each(Form.all)
  tab = form.open_filled_in()
  erase_unheard(tab)
  tab.press_in(form.button, "enter")
  expect stored_log(tab) is none
  expect shown(tab, ".toast") == "Another tab has erased your log, so nothing was saved. ×"
}
