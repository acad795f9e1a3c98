import ../rules/fixtures { full_time_from, march, worked }

test "a repeat passes over times and half days, and keeps notes" {
  var log = full_time_from(march(1))
  log.write(march(2), worked([800, 1600]))
  log.write(march(3), Entry { afternoon: :time_off })
  log.write(march(4), Entry { note: "Dentist" })
  draft = DayDraft.of(march(1), Entry {})
  DayDraft { ..draft, morning: :leave, note: "Skiing", repeat_until: march(7) }.save(edit log)
  expect march(1).through(march(8)).map(date => log.entry_on(date)) == [
    Entry { morning: :leave, afternoon: :leave, note: "Skiing" },
    worked([800, 1600]),
    Entry { afternoon: :time_off },
    Entry { morning: :leave, afternoon: :leave, note: "Dentist" },
    Entry.whole_day(:leave),
    Entry {},
    Entry {},
    Entry {},
  ]
}

test "a field that's hidden isn't saved, and can't stop a save" {
  var log = full_time_from(march(1))
  draft = DayDraft.of(march(2), worked([800, 1600]))
  fresh = DayDraft { ..draft, opened: Entry {} }
  DayDraft { ..fresh, afternoon: :sick, repeat_until: each(march(1), march(9)) }.save(edit log)
  expect log.entries.values() == [worked([800, 1600])]
  DayDraft { ..draft, morning: :leave, times: ShiftDraft { start: "soon" } }.save(edit log)
  expect log.entries.values() == [Entry.whole_day(:leave)]
}
