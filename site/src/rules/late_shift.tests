import ./fixtures { at, full_time_from, march, running, worked }

test "only a shift of yesterday that's in the log, has begun and has no stop can be stopped" {
  (start, entry, today, expected) = each(
    (1, Entry { shift: running([1600]) }, 2, true),
    (1, Entry { shift: running([2430]) }, 2, true),
    (1, Entry { shift: running([2431]) }, 2, false),
    (1, Entry { shift: running([1600]) }, 3, false),
    (2, Entry { shift: running([1600]) }, 2, false),
    (1, worked([1600, 2600]), 2, false),
    (1, Entry {}, 2, false),
  )
  var log = full_time_from(march(start))
  log.write(march(1), entry)
  expect can_stop(log, march(today), at(30)) == expected
  if expected {
    expect stop(edit log, march(today), at(30)) succeeds
  } else {
    expect stop(edit log, march(today), at(30)) fails NothingToStop {}
  }
}
