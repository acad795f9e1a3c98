// Adding a contract change. The terms that she edits stay, and the others follow the contract in
// force on its date.
import time { Date }
import ../rules/contract { Contract }
import ../rules/logbook { Logbook }
import ./contract_form { eve_of_change, free_date, is_free }
import ./draft { Draft }
import ./terms_form { Term, TermsDraft }
import ./typed { Problem }

// It replaces nothing, so unlike other drafts it doesn't keep what it was opened on.
pub data NewChangeDraft { from: Date?, terms: TermsDraft, edited: Set<Term> = Set() }

pub fn NewChangeDraft.of(log: Logbook, today: Date) -> NewChangeDraft {
  from = suggested_date(today, log.start)
  contract = if from is some(date) { log.contract_on(date) } else { log.first_contract }
  NewChangeDraft { from, terms: TermsDraft.of(contract) }
}

// Contracts mostly change at the start of a month.
fn suggested_date(today: Date, start: Date) -> Date? {
  claim if result is some(date) { date >= start }

  max(start, try today.with_day(1).plus_months(1))
}

pub fn NewChangeDraft.last_day(self, log: Logbook) -> Date? {
  from = try @from
  eve_of_change(log, day => day > from)
}

// Shows the terms `in_force`, apart from those that she has edited.
pub fn NewChangeDraft.follow(edit self, in_force: Contract) {
  var terms = TermsDraft.of(in_force)
  for term in @edited { term.copy_fields(@terms, edit terms) }
  @terms = terms
}

pub NewChangeDraft is Draft {
  fn save(self, edit log: Logbook) fails Problem {
    claim if fails { identical(log, old log) }

    // Her times, her absences, her starting point and her first contract are never touched.
    claim identical(log, Logbook { ..old log, contract_changes: log.contract_changes })

    // Terms that can be read are refused only for want of a free date within the log.
    claim if @terms.to_contract() returns _ {
      succeeds == (@from is some(day) and is_free(day, old log))
    }

    // No change gets a date before the log's first day, unless it already had it.
    claim every day: Date {
      if day < log.start and log.contract_changes.has(day) { (old log).contract_changes.has(day) }
    }

    // It gets the terms that she edited, and alters no other.
    claim if succeeds and @from is some(day) {
      log.contract_changes.get(day) is some(saved) and every term: Term {
        is_same(
          term,
          saved,
          if @edited.has(term) { @terms.to_contract() } else { (old log).contract_on(day) },
        )
      }
    }

    // The other changes stay as they were, and no earlier day gets other terms.
    claim if @from is some(day) {
      every other: Date {
        other == day or log.contract_changes.get(other) == (old log).contract_changes.get(other)
      }
    }

    claim if @from is some(day) {
      every past: Date {
        if past < day { log.contract_on(past) == (old log).contract_on(past) }
      }
    }

    form = @terms.to_contract()
    date = free_date(@from, log)

    // What she left alone comes from the log, since another tab may have changed it unheard.
    log.change_contract(date, with_edits(log.contract_on(date), form, @edited))
  }
}

fn with_edits(in_force: Contract, form: Contract, edited: Set<Term>) -> Contract {
  claim every term: Term {
    is_same(term, result, if edited.has(term) { form } else { in_force })
  }

  var contract = in_force
  for term in edited {
    invariant every each: Term {
      is_same(
        each,
        contract,
        if edited.has(each) and not _rest.has(each) { form } else { in_force },
      )
    }

    term.copy_value(form, edit contract)
  }

  contract
}

// The claims go by this, so it shares nothing with the code above.
spec fn is_same(term: Term, one: Contract, other: Contract) -> Bool {
  match term {
    :hours(weekday) => one.hours.get(weekday) == other.hours.get(weekday)
    :breaks => one.breaks == other.breaks
    :carryover_limit => one.carryover_limit == other.carryover_limit
    :daily_maximum => one.daily_maximum == other.daily_maximum
  }
}
