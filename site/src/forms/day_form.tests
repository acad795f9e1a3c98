import ../rules/fixtures { full_time_from, march, worked }

test "a repeat passes over times, and keeps marked halves and notes" {
  var log = full_time_from(march(1))
  log.write(march(2), worked([800, 1600]))
  log.write(march(3), Entry { afternoon: :time_off })
  log.write(march(4), Entry { note: "Dentist" })
  draft = DayDraft.of(march(1), Entry {})
  DayDraft { ..draft, morning: :leave, note: "Skiing", repeat_until: march(7) }.save(edit log)
  expect march(1).through(march(8)).map(date => log.entry_on(date)) == [
    Entry { morning: :leave, afternoon: :leave, note: "Skiing" },
    worked([800, 1600]),
    Entry { morning: :leave, afternoon: :time_off },
    Entry { morning: :leave, afternoon: :leave, note: "Dentist" },
    Entry.whole_day(:leave),
    Entry {},
    Entry {},
    Entry {},
  ]
}

test "a field that's hidden isn't saved, and can't stop a save" {
  var log = full_time_from(march(1))
  draft = DayDraft.of(march(2), worked([800, 1600]))
  fresh = DayDraft { ..draft, opened: Entry {} }
  DayDraft { ..fresh, afternoon: :sick, repeat_until: each(march(1), march(9)) }.save(edit log)
  expect log.entries.values() == [worked([800, 1600])]
  DayDraft { ..draft, morning: :leave, times: ShiftDraft { start: "soon" } }.save(edit log)
  expect log.entries.values() == [Entry.whole_day(:leave)]
}

test "a split run gives a morning its morning, and an afternoon its afternoon" {
  var log = full_time_from(march(1))
  log.write(march(2), Entry { morning: :holiday, note: "Parade" })
  log.write(march(3), Entry { afternoon: :holiday })
  run = DayDraft.of(march(1), Entry { morning: :sick, afternoon: :time_off })
  DayDraft { ..run, opened: Entry {}, repeat_until: march(3) }.save(edit log)
  expect log.entry_on(march(2)) == Entry { morning: :holiday, afternoon: :time_off, note: "Parade" }
  expect log.entry_on(march(3)) == Entry { morning: :sick, afternoon: :holiday }
}

test "the later days that the editor counts are those that saving changes" (week: [Entry; 7]) {
  var log = full_time_from(march(1))
  for i, entry in week { log.write(march(2 + i), entry) }
  before = copy log
  draft = DayDraft { ..DayDraft.of(march(1), Entry {}), morning: :leave, repeat_until: march(8) }
  draft.save(edit log)
  expect draft.repeats(before)
    == march(2).through(march(31)).filter(date => log.entry_on(date) != before.entry_on(date))
}
