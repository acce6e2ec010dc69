fn day(number: Int) -> Moment { Moment.epoch() + 24h * number }

fn stop_on(expected: Int, visit: Visit = :awaited) -> Stop {
  install = Map<Text, Int>.of_pairs([("math", 2)])
  Stop { expected_at: day(expected), overdue_at: day(50), install, remove: [], visit }
}

test "with no news, a title is in transit, then probably delivered, then overdue" {
  expect stop_on(10).progress(none, day(10) - 1ms) == :in_transit
  expect stop_on(10).progress(none, day(10)) == :probably_delivered
  expect stop_on(10).progress(none, day(50) - 1ms) == :probably_delivered
  expect stop_on(10).progress(none, day(50)) == :overdue
}

test "an inventory counts against a delivery only if it was taken after the drive came" {
  expect stop_on(10).progress(day(9), day(30)) == :probably_delivered
  expect stop_on(10).progress(day(11), day(30)) == :overdue

  // The courier was late, or early.
  expect stop_on(10, :made(day(20))).progress(day(11), day(30)) == :probably_delivered
  expect stop_on(10, :made(day(3))).progress(day(3), day(5)) == :overdue
  expect stop_on(10, :made(day(3))).progress(none, day(5)) == :probably_delivered
}

test "a stop that was skipped is overdue at once" {
  expect stop_on(10, :skipped).progress(none, day(1)) == :overdue
}

test "of several drives with one title, the most hopeful counts" {
  var deliveries = Deliveries()
  steps = [
    ("a", stop_on(1, :skipped), "a"),
    ("b", stop_on(2, :skipped), "b"),
    ("c", stop_on(20), "c"),
    ("d", stop_on(10), "d"),
    ("e", stop_on(15), "d"),
    ("f", stop_on(3, :skipped), "d"),
    ("g", stop_on(4), "g"),
  ]
  for (trip, stop, best) in steps {
    deliveries.add(trip, stop, none, day(5))
    expect deliveries.find("math", 2)?.trip == best
  }

  expect deliveries.find("math", 3) is none
}

test "a visit is dated by its inventory if that's from the trip, or else by the first check-in" {
  (packed_at, now) = (day(5), day(20))
  expect Visit.awaited.reported(day(7), packed_at, now) == :made(day(7))
  expect Visit.skipped.reported(day(each(4, 21)), packed_at, now) == :made(now)
  expect Visit.made(day(9)).reported(none, packed_at, now) == :made(day(9))
}
