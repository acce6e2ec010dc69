// These tests break each rule in `State.rules` on purpose. The routes never do, so nothing else
// would notice if a rule were weakened or removed.

import ./delivery { Discard, Removal }

fn title(edition: Int, bytes: Int) -> Title {
  Title { name: "Math", edition, bytes, sha256: "0".repeat(64) }
}

fn sample() -> State {
  var state = State {}
  state.titles.put("math", title(2, 50))
  state.collections.put("grade-5", Collection { name: "Grade 5", titles: ["math"] })
  state.schools.put("tsengel", School { name: "Tsengel" })
  state.inventories.put("tsengel", inventory_at(10h))
  refuse(edit state, "tsengel", 20h)
  report_damage(edit state, 2, 5h)
  state.drives.put("red", Drive { capacity: 100 })
  state.drives.put("blue", Drive { capacity: 200 })

  // The blue drive has been made smaller since it came back.
  state.trips.put("t0", Trip { ..trip("blue", 300), checked_in_at: Moment.epoch() })
  state.trips.put("t1", trip("red", 100))
  state.stops.put(("tsengel", "t1"), stop([]))
  state
}

// It has edition 2 complete, and part of edition 3.
fn inventory_at(time: Duration) -> Inventory {
  var inventory = Inventory(Moment.epoch() + time)
  inventory.add("math", 2, true)
  inventory.add("math", 3, false)
  inventory
}

fn refuse(edit state: State, school: Text, time: Duration) {
  state.refused_times.put((school, Moment.epoch() + time), ())
}

fn report_damage(edit state: State, edition: Int, time: Duration) {
  state.damage_reports.put(("tsengel", "math", edition), Moment.epoch() + time)
}

fn trip(drive: Str, capacity: Int) -> Trip {
  load = packing.pack(capacity, [])
  Trip { drive, packed_at: Moment.epoch(), schools: [], load, left_out: [] }
}

// Each removal is an edition and its replacement.
fn stop(removals: [(Int, Int)]) -> Stop {
  remove = removals.map(((edition, replaced_by)) => Removal { title: "math", edition, replaced_by })
  Stop { expected_at: Moment.epoch(), overdue_at: Moment.epoch(), install: Map(), remove }
}

// Returns whether the rules allow this edit of the sample.
fn is_allowed(make_edit: fn(edit State)) -> Bool {
  before = sample()
  var after = copy before, tx = saved_state.fake_tx("saraa", Moment.epoch())
  make_edit(edit after)
  saved_state.run_rules(before, after, edit tx)
  tx.broken_rule is none
}

test "a published edition never changes" {
  expect is_allowed(state => state.titles.put("math", title(3, 60)))
  expect not is_allowed(state => state.titles.put("math", title(2, 60)))
  expect not is_allowed(state => state.titles.put("math", title(1, 50)))
  expect not is_allowed(state => state.titles.put("math", Title {
    ..title(2, 50),
    sha256: "1".repeat(64),
  }))

  expect not is_allowed(state => state.titles.remove("math"))
}

test "only a newer inventory replaces a school's inventory" {
  expect is_allowed(state => state.inventories.put("tsengel", inventory_at(11h)))
  expect not is_allowed(state => state.inventories.put("tsengel", inventory_at(9h)))
  expect not is_allowed(state => state.inventories.put("tsengel", Inventory(Moment.epoch() + 10h)))
  expect not is_allowed(state => state.inventories.remove("tsengel"))
}

test "a time that was refused stays refused" {
  expect is_allowed(state => refuse(edit state, "tsengel", each(10h, 20h, 21h)))
  expect not is_allowed(state => state.refused_times.remove(("tsengel", Moment.epoch() + 20h)))
}

test "no inventory is stored under a refused time" {
  expect is_allowed(state => state.inventories.put("tsengel", inventory_at(20h + each(-1ms, 1ms))))
  expect is_allowed(state => state.inventories.put("ulaanhus", inventory_at(20h)))
  expect not is_allowed(state => state.inventories.put("tsengel", inventory_at(20h)))
  expect not is_allowed(state => {
    refuse(edit state, "ulaanhus", 5h)
    state.inventories.put("ulaanhus", inventory_at(5h))
  })
}

test "a damage report is never dropped or backdated" {
  expect is_allowed(state => report_damage(edit state, each(2, 3), each(5h, 11h)))
  expect not is_allowed(state => report_damage(edit state, 2, 5h - 1ms))
  expect not is_allowed(state => state.damage_reports.remove(("tsengel", "math", 2)))
}

test "a load is packed for its own drive, and never changes" {
  expect is_allowed(state => state.trips.put("t2", trip("blue", 200)))
  expect not is_allowed(state => state.trips.put("t2", trip("blue", 201)))
  expect not is_allowed(state => state.trips.put("t1", trip("red", 200)))
  expect not is_allowed(state => state.trips.put("t1", trip("blue", 100)))
}

fn check_in(edit state: State, id: Str) {
  expect state.trips.update(id, trip => trip.checked_in_at = Moment.epoch())
}

test "a drive that's out keeps its capacity" {
  expect is_allowed(state => state.drives.put("blue", Drive { capacity: 1 }))
  expect not is_allowed(state => state.drives.put("red", Drive { capacity: each(99, 101) }))
  expect not is_allowed(state => state.drives.remove("red"))
  expect is_allowed(state => {
    check_in(edit state, "t1")
    state.drives.put("red", Drive { capacity: 99 })
  })
}

test "a trip that has checked in never goes out again" {
  expect not is_allowed(state => state.trips.put("t0", trip("blue", 300)))
}

test "an edition is removed only once a later one is complete" {
  expect is_allowed(state => state.stops.put(("tsengel", "t2"), stop([(1, 2)])))
  expect is_allowed(state => state.stops.put(("tsengel", "t1"), Stop {
    ..stop([]),
    overdue_at: Moment.epoch() + 1h,
  }))

  expect not is_allowed(state => state.stops.put(("tsengel", "t2"), stop([(2, 3)])))
  expect not is_allowed(state => state.stops.put(("tsengel", "t2"), stop([(2, 2)])))
  expect not is_allowed(state => state.stops.put(("ulaanhus", "t2"), stop([(1, 2)])))
  expect not is_allowed(state => state.stops.put(("tsengel", "t1"), stop([(2, 3)])))
  expect not is_allowed(state => {
    report_damage(edit state, 2, 10h)
    state.stops.put(("tsengel", "t2"), stop([(1, 2)]))
  })
}

fn discarding(edition: Int) -> Stop {
  Stop { ..stop([]), discard: [Discard { title: "math", edition }] }
}

test "only an incomplete file is discarded" {
  expect is_allowed(state => state.stops.put(("tsengel", "t2"), discarding(3)))
  expect not is_allowed(state => state.stops.put(("tsengel", "t2"), discarding(each(1, 2))))
  expect not is_allowed(state => state.stops.put(("ulaanhus", "t2"), discarding(3)))
  expect not is_allowed(state => state.stops.put(("tsengel", "t1"), discarding(2)))
}

test "no collection, school, drive or trip is deleted" {
  expect not is_allowed(state => state.collections.remove("grade-5"))
  expect not is_allowed(state => state.schools.remove("tsengel"))
  expect not is_allowed(state => state.drives.remove("blue"))
  expect not is_allowed(state => state.trips.remove("t0"))
}

test "the catalog has at most 5,000 titles" {
  expect is_allowed(state => for i in 1..5_000 { state.titles.put("{i}", title(1, 1)) })
  expect not is_allowed(state => for i in 1..5_001 { state.titles.put("{i}", title(1, 1)) })
}

fn add_requests(edit state: State, count: Int) {
  asked = TitleRequest { edition: 1, is_urgent: false, by_name: "Oyuna", at: Moment.epoch() }
  for i in 0..count { state.requests.put(("tsengel", "math", "{i}"), asked) }
}

test "a school has at most 10,000 requests" {
  expect is_allowed(state => add_requests(edit state, 10_000))
  expect not is_allowed(state => add_requests(edit state, 10_001))
}

test "any change to what a school needs or has been sent puts a plan out of date" {
  before = sample()
  var after = copy before
  after.drives.put("green", Drive { capacity: 1 })
  expect after.has_same_needs(before)

  match each(0..9) {
    0 => after.titles.put("math", title(3, 50))
    1 => after.collections.put("exams", Collection { name: "Exams", titles: [] })
    2 => after.schools.put("ulaanhus", School { name: "Ulaanhus" })
    3 => add_requests(edit after, 1)
    4 => after.stops.put(("tsengel", "t2"), stop([]))
    5 => after.visits.put(("tsengel", "t1"), :skipped)
    6 => report_damage(edit after, 2, 11h)
    7 => after.unrepaired.put("tsengel", Set())
    else => after.inventories.put("tsengel", inventory_at(11h))
  }

  expect not after.has_same_needs(before)
}
