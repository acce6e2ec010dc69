fn day(number: Int) -> Moment { Moment.epoch() + 24h * number }

fn stop_on(expected: Int) -> Stop {
  install = Map<Text, Int>.of_pairs([("math", 2)])
  Stop { expected_at: day(expected), overdue_at: day(50), install, remove: [] }
}

test "with no news, a title is in transit, then probably delivered, then overdue" {
  expect stop_on(10).progress(:awaited, none, none, day(10) - 1ms) == :in_transit
  expect stop_on(10).progress(:awaited, none, none, day(10)) == :probably_delivered
  expect stop_on(10).progress(:awaited, none, none, day(50) - 1ms) == :probably_delivered
  expect stop_on(10).progress(:awaited, none, none, day(50)) == :overdue
}

test "an inventory counts against a delivery only if it was taken after the drive came" {
  expect stop_on(10).progress(:awaited, day(9), none, day(30)) == :probably_delivered
  expect stop_on(10).progress(:awaited, day(11), none, day(30)) == :overdue

  // The courier was late, or early.
  expect stop_on(10).progress(:made(day(20)), day(11), none, day(30)) == :probably_delivered
  expect stop_on(10).progress(:made(day(3)), day(3), none, day(5)) == :overdue
  expect stop_on(10).progress(:made(day(3)), none, none, day(5)) == :probably_delivered
}

test "a stop that was skipped is overdue at once" {
  expect stop_on(10).progress(:skipped, none, none, day(1)) == :overdue
}

test "of several drives with one title, the most hopeful counts" {
  var deliveries = Deliveries()
  steps = [
    ("a", stop_on(1), Visit.skipped, "a"),
    ("b", stop_on(2), Visit.skipped, "b"),
    ("c", stop_on(20), Visit.awaited, "c"),
    ("d", stop_on(10), Visit.awaited, "d"),
    ("e", stop_on(15), Visit.awaited, "d"),
    ("f", stop_on(3), Visit.skipped, "d"),
    ("g", stop_on(4), Visit.awaited, "g"),
  ]
  for (trip, stop, visit, best) in steps {
    deliveries.add(trip, stop, visit, none, Reports(), day(5))
    expect deliveries.find("math", 2)?.trip == best
  }

  expect deliveries.find("math", 3) is none
}

test "a visit is dated by its inventory if that's from the trip, or else by the first check-in" {
  (packed_at, now) = (day(5), day(20))
  expect Visit.awaited.checked_in(day(7), packed_at, now) == :made(day(7))
  expect Visit.skipped.checked_in(day(each(4, 21)), packed_at, now) == :made(now)
  expect Visit.made(day(9)).checked_in(none, packed_at, now) == :made(day(9))
}

test "a stop that's expected in a report's own millisecond repairs nothing" {
  (offset, visit) = (each(0ms, 999us, 1ms), each(Visit.awaited, Visit.made(day(20))))
  stop = Stop { ..stop_on(10), expected_at: day(10) + offset }
  expect stop.can_repair(visit, day(10)) == (offset == 1ms)
}
