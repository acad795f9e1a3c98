import ../rules/fixtures { april, full_time, full_time_from, march, part_time }
import ./new_change_form { NewChangeDraft }

test "moving a change rewrites only the days between its two dates" {
  var log = full_time_from(march(1))
  var added = NewChangeDraft { from: march(15), terms: TermsDraft.of(part_time) }
  for weekday in 0..7 { added.edited.add(:hours(weekday)) }
  added.edited.add(:carryover_limit)
  mondays = [march(1), march(8), march(15), march(22)]
  added.save(edit log)
  expect mondays.map(date => log.owed_on(date)) == [480, 480, 360, 360]
  expect log.contract_on(march(15)) == part_time
  ChangeDraft { ..ChangeDraft.of(log, march(15)), from: march(8) }.save(edit log)
  expect mondays.map(date => log.owed_on(date)) == [480, 360, 360, 360]
  ChangeDraft { ..ChangeDraft.of(log, march(8)), from: march(22) }.save(edit log)
  expect mondays.map(date => log.owed_on(date)) == [480, 480, 480, 360]
}

test "a change needs a date that no other change has" {
  var log = full_time_from(march(1))
  log.change_contract(march(15), part_time)
  log.change_contract(april(1), full_time)
  terms = TermsDraft.of(full_time)
  expect NewChangeDraft { from: none, terms }.save(edit log) fails Problem { .. }
  moved = ChangeDraft { ..ChangeDraft.of(log, april(1)), from: march(15) }
  expect moved.save(edit log) fails Problem { .. }
  expect log.contract_changes.size == 2 and log.owed_on(march(15)) == 360
  ChangeDraft { ..ChangeDraft.of(log, march(15)), terms }.save(edit log)
  expect log.contract_changes.size == 2 and log.owed_on(march(15)) == 480
}
