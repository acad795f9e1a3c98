// Correcting a contract that the log already has: the first one, or a saved change.
import time { Date }
import ../dates
import ../rules/contract { Contract }
import ../rules/logbook { Logbook }
import ./draft { Draft }
import ./terms_form { TermsDraft }
import ./typed { Problem }

const changed_elsewhere = "Another tab has changed this contract. Cancel, and open it again."

pub data FirstContractDraft { opened: Contract, terms: TermsDraft }

pub fn FirstContractDraft.of(log: Logbook) -> FirstContractDraft {
  FirstContractDraft { opened: log.first_contract, terms: TermsDraft.of(log.first_contract) }
}

// Returns the last day on which these terms would apply, if a later change is saved.
pub fn FirstContractDraft.last_day(self, log: Logbook) -> Date? { eve_of_change(log, _ => true) }

pub FirstContractDraft is Draft {
  fn save(self, edit log: Logbook) fails Problem {
    claim succeeds == (old log.first_contract == @opened and @terms.to_contract() returns _)
    claim if fails { identical(log, old log) }
    claim if succeeds {
      identical(log, Logbook { ..old log, first_contract: @terms.to_contract() })
    }

    if log.first_contract != @opened { fail Problem { message: changed_elsewhere } }
    log.first_contract = @terms.to_contract()
  }
}

// A change as the log had it when its form was opened.
pub data SavedChange { from: Date, contract: Contract }

fn SavedChange.is_in(self, log: Logbook) -> Bool { log.contract_changes.get(@from) == @contract }

pub data ChangeDraft { opened: SavedChange, from: Date?, terms: TermsDraft }

pub fn ChangeDraft.of(log: Logbook, from: Date) -> ChangeDraft {
  contract = log.contract_on(from)
  ChangeDraft { opened: SavedChange { from, contract }, from, terms: TermsDraft.of(contract) }
}

pub fn ChangeDraft.last_day(self, log: Logbook) -> Date? {
  from = try @from
  eve_of_change(log, day => day > from and day != @opened.from)
}

pub ChangeDraft is Draft {
  fn save(self, edit log: Logbook) fails Problem {
    claim if fails { identical(log, old log) }

    // Her times, her absences, her starting point and her first contract are never touched.
    claim identical(log, Logbook { ..old log, contract_changes: log.contract_changes })

    // It never replaces terms that she hasn't seen, or brings back a change that has gone.
    spec is_current = (old log).contract_changes.get(@opened.from) == @opened.contract
    claim is_current or fails

    // Otherwise, terms that can be read are refused only for want of a free date within the log.
    claim if is_current and @terms.to_contract() returns _ {
      succeeds == (@from is some(day) and (day == @opened.from or is_free(day, old log)))
    }

    // No change gets a date before the log's first day, unless it already had it.
    claim every day: Date {
      if day < log.start and log.contract_changes.has(day) { (old log).contract_changes.has(day) }
    }

    // It gets the form's terms wherever it's moved to, and leaves its old day. The others stay.
    claim if succeeds and @from is some(day) {
      log.contract_changes.get(day) == @terms.to_contract()
    }

    claim if succeeds and @from is some(day) {
      every other: Date {
        kept = if other == @opened.from { none } else { (old log).contract_changes.get(other) }
        other == day or log.contract_changes.get(other) == kept
      }
    }

    // No day before both of its dates gets other terms.
    claim if @from is some(day) {
      every past: Date {
        if past < min(@opened.from, day) { log.contract_on(past) == (old log).contract_on(past) }
      }
    }

    if not @opened.is_in(log) { fail Problem { message: changed_elsewhere } }
    contract = @terms.to_contract()
    date = if @from == @opened.from { @opened.from } else { free_date(@from, log) }
    log.remove_contract_change(@opened.from)
    log.change_contract(date, contract)
  }
}

// Saving this removes the change, whatever its form's fields hold.
pub data RemovalDraft { opened: SavedChange }

pub RemovalDraft is Draft {
  fn save(self, edit log: Logbook) fails Problem {
    claim succeeds == ((old log).contract_changes.get(@opened.from) == @opened.contract)
    claim if fails { identical(log, old log) }
    claim identical(log, Logbook { ..old log, contract_changes: log.contract_changes })
    claim every date: Date {
      log.contract_changes.get(date)
        == if succeeds and date == @opened.from {
          none
        } else {
          (old log).contract_changes.get(date)
        }
    }

    if not @opened.is_in(log) { fail Problem { message: changed_elsewhere } }
    log.remove_contract_change(@opened.from)
  }
}

// Returns the date that she chose, if a change may be added or moved there.
pub fn free_date(chosen: Date?, log: Logbook) -> Date fails Problem {
  claim succeeds == (chosen is some(day) and is_free(day, log))
  claim if succeeds { chosen == result and is_free(result, log) }

  date = chosen else fail Problem { message: "Choose the day on which the change takes effect." }
  if date < log.start {
    fail Problem {
      message: "Your log begins on {dates.with_year(log.start)}. Choose that day or a later one.",
    }
  }

  if log.contract_changes.has(date) {
    fail Problem { message: "Another change takes effect on that day. Edit that one instead." }
  }

  date
}

pub spec fn is_free(date: Date, log: Logbook) -> Bool {
  date >= log.start and not log.contract_changes.has(date)
}

// Returns the day before the first change that `is_later`.
pub fn eve_of_change(log: Logbook, is_later: fn(Date) -> Bool) -> Date? {
  log.contract_changes.keys().filter(is_later).min()?.plus_days(-1)
}
