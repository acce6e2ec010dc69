// How much of a school's disk is free, and how much of that has been promised.
import ./catalog { ByteCount, DiskBytes }
import ./delivery { Stop }
import ./inventory { Inventory }
import ./needs { Need }
import ./packing { Load }
import ./state { School, State }

// The size of each edition, by its title and number. Nothing limits how many there are, so their
// total may not fit in an Int.
pub type Promises = Map<(Text, Int), ByteCount>

// `installed` is the latest edition of each title that the school has a working copy of.
// `in_place` has the damaged copies that are whole, and so have the room for their replacements.
pub data Space {
  free_bytes: DiskBytes,
  reserve_bytes: DiskBytes,
  promised: Promises,
  in_place: Set<(Text, Int)>,
  installed: Map<Text, Int>,
}

// Whether this trip's stop installs the edition, which the school's inventory doesn't have
// complete, and wasn't checked in as skipped, or as made by the time of that inventory.
spec fn promises(state: State, school: Str, trip: Text, key: (Text, Int)) -> Bool {
  state.stops.row((school, trip)) is some(stop)
    and stop.install.get(key.0) == key.1
    and state.inventories.row(school) is some(stored)
    and stored.editions.get(key) != true
    and match state.visits.row((school, trip)) {
      some(:skipped) => false
      some(:made(visited)) => stored.taken_at < visited
      some(:awaited) | none => true
    }
}

// Whether these are just the promised editions, each at the size that a trip packed it with.
spec fn are_promises_to(promised: Promises, state: State, school: Str) -> Bool {
  (every trip: Text, key: (Text, Int) {
    if promises(state, school, trip, key) { promised.has(key) }
  })
    and every key, bytes in promised {
      any trip: Text {
        promises(state, school, trip, key) and packed_as(state, trip, key.0, bytes)
      }
    }
}

spec fn packed_as(state: State, trip: Text, title: Text, bytes: Int) -> Bool {
  state.trips.row(trip) is some(sent)
    and sent.load.contents.get(title) is some(packed)
    and packed.title.bytes == bytes
}

spec fn are_latest_in(installed: Map<Text, Int>, state: State, school: Str) -> Bool {
  (every title, edition in installed { state.has_working(school, (title, edition)) })
    and every key: (Text, Int) {
      if state.has_working(school, key) { installed.get(key.0) is some(latest) and latest >= key.1 }
    }
}

// Whether this is the school's space, or is none because the school has no limit.
pub spec fn is_space_of(found: Space?, state: State, id: Str, school: School) -> Bool {
  if found is some(space) {
    state.inventories.row(id) is some(stored)
      and stored.free_bytes == space.free_bytes
      and space.reserve_bytes == school.reserve_bytes
      and are_promises_to(space.promised, state, id)
      and are_latest_in(space.installed, state, id)
      and every key: (Text, Int) {
        space.in_place.has(key) == (state.is_damaged(id, key) and stored.editions.get(key) == true)
      }
  } else {
    not (state.inventories.row(id) is some(stored) and stored.free_bytes is not none)
  }
}

// Returns none if the school has no limit.
pub fn of_school(state: State, id: Str, school: School) -> Space? {
  claim is_space_of(result, state, id, school)

  // Getting the holdings copies the inventory, which a school with no limit can do without.
  free_bytes = try try state.inventories.read(id, it => it.free_bytes)
  held = try state.holdings(id)
  in_place =
    held.reports.keys().filter(((title, edition)) => held.stored.has_complete(title, edition))
  Space {
    free_bytes,
    reserve_bytes: school.reserve_bytes,
    promised: promises_to(state, id, held.stored),
    in_place: Set.of(in_place),
    installed: held.latest_working(),
  }
}

fn promises_to(state: State, school: Str, stored: Inventory) -> Promises {
  proved require identical(state.inventories.row(school), some(stored))
  claim are_promises_to(result, state, school)

  var promised = Promises()
  for row in state.stops.all().under(school) {
    invariant every key, bytes in promised {
      any trip: Text {
        promises(state, school, trip, key) and packed_as(state, trip, key.0, bytes)
      }
    }

    invariant every trip: Text, key: (Text, Int) {
      if promises(state, school, trip, key) and not _rest.rows_left().has((school, trip)) {
        promised.has(key)
      }
    }

    trip = row.key().1
    if state.visit(school, trip).is_accounted_for(stored.taken_at) { continue }
    state.trips.read(trip, sent => add_promises(edit promised, row.value(), sent.load, stored))
      else panic("trips are never removed")
  }

  promised
}

// The catalog only has the current edition's size, so each is taken from the load that carried it.
fn add_promises(edit promised: Promises, stop: Stop, load: Load, stored: Inventory) {
  claim every key: (Text, Int) {
    if stop.install.get(key.0) == key.1 and stored.editions.get(key) != true {
      load.contents.get(key.0) is some(packed) and promised.get(key) == packed.title.bytes
    } else {
      promised.get(key) == (old promised).get(key)
    }
  }

  for title, edition in stop.install {
    invariant every key: (Text, Int) {
      if stop.install.get(key.0) == key.1
          and stored.editions.get(key) != true
          and not _rest.has(key.0) {
        load.contents.get(key.0) is some(packed) and promised.get(key) == packed.title.bytes
      } else {
        promised.get(key) == (old promised).get(key)
      }
    }

    if not stored.has_complete(title, edition) {
      promised[(title, edition)] = load.contents[title].title.bytes
    }
  }
}

// Whether this edition already has its room, and so takes no more.
pub fn Space.has_place_for(self, need: Need) -> Bool {
  key = (need.id, need.title.edition)
  @promised.has(key) or @in_place.has(key)
}

// The claims say that apart from the code, so that they'd notice a mistake in it.
pub spec fn Space.is_promised_or_in_place(self, need: Need) -> Bool {
  @promised.has((need.id, need.title.edition)) or @in_place.has((need.id, need.title.edition))
}

fn Space.promised_bytes(self) -> i128 { @promised.values().sum(bytes => i128(bytes)) }

pub spec fn Space.room(self) -> Int { max(@free_bytes - @promised.values().sum(), 0) }

pub fn Space.room_bytes(self) -> DiskBytes {
  claim result == @room()

  Int(max(@free_bytes - @promised_bytes(), 0))
}

// How much more disk the school would need for all that it wants, and its reserve.
pub fn Space.short_bytes(self, all: [Need]) -> i128 {
  unpromised = all.sum(need => {
    if need.status is :confirmed or @has_place_for(need) { i128(0) } else { i128(need.title.bytes) }
  })

  max(@promised_bytes() + unpromised + @reserve_bytes - @free_bytes, 0)
}
