// The routes by which a returning drive checks in, with its visits and their inventories, and by
// which an inventory is sent without a trip.
import error
import json { Json }
import server/http { Request, Response }
import server/verbs { Verbs }
import ./access { CourierOrLibrarian }
import ./catalog { DiskBytes }
import ./delivery { Visit }
import ./inventory { Inventory, Verdict }
import ./names { Id }
import ./state { database, State, Trip }
import ./titles { is_published }

pub fn add_routes(edit router: http.Router<Text>) {
  router.with(http.Options { max_body: 16 << 20, cpu: 10s }, group => {
    group.write("POST /trips/:id/check-in", check_in_drive)
    group.write("POST /schools/:school/inventory", hand_in_inventory)
  })
}

// A school may hold files of its own, so `title` needn't be one of our ids.
data Item is Json { title: Text, edition: Int, complete: Bool }
type Items = List<Item> where it.size <= 20_000, "must have at most 20,000 items"
data InventoryInput is Json { taken_at: Moment, items: Items, free_bytes: DiskBytes? }

// A change's time is in whole milliseconds, so a finer one could seem to be in its future.
fn InventoryInput.time(self) -> Moment { Moment.from_ms(@taken_at.ms()) }

// The claims about refused times call `time` too, so they wouldn't notice a mistake in it.
pub proof fn times_match_by_the_millisecond() {
  claim every a: InventoryInput {
    every b: InventoryInput {
      (a.time() == b.time()) == (a.taken_at.ms() == b.taken_at.ms())
    }
  }
}

data VisitInput is Json { school: Id, inventory: InventoryInput? }
type Visits = List<VisitInput> where it.size <= 100, "must have at most 100 visits"
data CheckInInput is Json { visits: Visits }

// `unknown_items` counts the items that were ignored because the catalog doesn't have them.
data InventoryResult is Json { school: Text, result: Verdict, unknown_items: Int }
data CheckInView is Json { inventories: List<InventoryResult>, skipped: List<Text> }

fn check_in_drive(
  caller: CourierOrLibrarian,
  request: Request,
  id: Str,
  input: CheckInInput,
) -> Response {
  database.write(request, caller.caller, (state, tx) => {
    http.json_of(200, record(edit state, id, input.visits, tx.now))
  })
}

// This records no visit, since nothing says that a drive was there.
fn hand_in_inventory(
  caller: CourierOrLibrarian,
  request: Request,
  school: Id,
  input: InventoryInput,
) -> Response {
  database.write(request, caller.caller, (state, tx) => {
    if not state.schools.has(school) { fail error.not_found() }
    http.json_of(200, receive(edit state, school, input, tx.now))
  })
}

// Whether `kept` has just the published editions among these items, and calls one complete exactly
// when every item for it does.
spec fn has_items(kept: Inventory, items: [Item], state: State) -> Bool {
  every key: (Text, Int) {
    kept.editions.has(key)
        == (is_published(state, key.0, key.1)
          and any item in items { item.title == key.0 and item.edition == key.1 })
      and if kept.editions.get(key) is some(is_complete) {
        is_complete == every item in items {
          if item.title == key.0 and item.edition == key.1 { item.complete }
        }
      }
  }
}

// Whether `kept` is the inventory that was sent, under its own time to the millisecond.
spec fn is_copy_of(kept: Inventory, sent: InventoryInput, state: State) -> Bool {
  0ms <= sent.taken_at - kept.taken_at < 1ms
    and kept.free_bytes == sent.free_bytes
    and has_items(kept, sent.items, state)
}

spec fn is_refused(state: State, school: Text, time: Moment) -> Bool {
  state.refused_times.row((school, time)) is not none
}

spec fn was_made(state: State, school: Text, trip: Str) -> Bool {
  state.visits.row((school, trip)) is some(:made(_))
}

// A trip may be checked in again, as when a drive that was given up for lost turns up.
fn record(edit state: State, id: Str, visits: [VisitInput], now: Moment) -> CheckInView {
  claim succeeds
    == (old state.trips.has(id) and every visit in visits { old state.schools.has(visit.school) })

  // A school's inventory is left alone, or becomes one that was sent for that school and isn't from
  // the future.
  claim every school: Text {
    identical(state.inventories.row(school), (old state).inventories.row(school))
      or (state.inventories.row(school) is some(kept)
        and kept.taken_at <= now
        and any visit in visits {
          visit.school == school and visit.inventory is some(sent) and is_copy_of(kept, sent, state)
        })
  }

  // Nor does it become one whose time has been refused.
  claim every school: Text {
    identical(state.inventories.row(school), (old state).inventories.row(school))
      or (state.inventories.row(school) is some(kept)
        and not is_refused(state, school, kept.taken_at))
  }

  // It ends up at least as new as each one that was sent, unless that's dated in the future or its
  // time has been refused before.
  claim if succeeds {
    every visit in visits {
      if visit.inventory is some(sent)
          and sent.time() <= now
          and not is_refused(old state, visit.school, sent.time()) {
        state.inventories.row(visit.school) is some(kept) and sent.taken_at - kept.taken_at < 1ms
      }
    }
  }

  // Each time that's in the future is refused from now on.
  claim if succeeds {
    every visit in visits {
      if visit.inventory is some(sent) and sent.time() > now {
        is_refused(state, visit.school, sent.time())
      }
    }
  }

  // No refusal is forgotten, and no other time is newly refused, for that school or any other.
  claim every key: (Text, Moment) {
    if is_refused(old state, key.0, key.1) {
      is_refused(state, key.0, key.1)
    } else if is_refused(state, key.0, key.1) {
      key.1 > now and any visit in visits {
        visit.school == key.0 and visit.inventory is some(sent) and sent.time() == key.1
      }
    }
  }

  // The drive is free. A stop on its route is made if this check-in or an earlier one lists it, and
  // is otherwise skipped, so that its titles are sent again.
  claim if succeeds {
    state.trips.row(id) is some(ended)
      and ended.checked_in_at is not none
      and every school in ended.schools {
        if was_made(old state, school, id) or any visit in visits { visit.school == school } {
          was_made(state, school, id)
        } else {
          state.visits.row((school, id)) is some(:skipped)
        }
      }
  }

  trip = error.found(state.trips.get(id))
  var inventories = List<InventoryResult>()
  for at, visit in visits {
    invariant every school in trip.schools {
      was_made(state, school, id)
        == (was_made(old state, school, id) or any done in visits[..at] { done.school == school })
    }

    if not state.schools.has(visit.school) { fail names.unknown("visits[{at}].school") }
    var taken_at: Moment? = none
    if visit.inventory is some(sent) {
      answer = receive(edit state, visit.school, sent, now)
      if answer.result is not :dated_in_future { taken_at = sent.time() }
      inventories.push(answer)
    }

    // A school that's off the route has no stop, and only its inventory matters.
    if trip.schools.has(visit.school) {
      known = state.visit(visit.school, id)
      made = known.checked_in(taken_at, trip.packed_at, now)
      state.store_visit(visit.school, id, made)
    }
  }

  skipped = close(edit state, id, trip, now)
  CheckInView { inventories, skipped }
}

// Stores the inventory if it's the school's newest, or remembers its time if that's in the future.
fn receive(edit state: State, school: Str, sent: InventoryInput, now: Moment) -> InventoryResult {
  // A time that gets this answer is remembered, and gets it again whatever the clock says.
  claim (result.result is :dated_in_future)
    == (sent.time() > now or is_refused(old state, school, sent.time()))
  claim every key: (Text, Moment) {
    is_refused(state, key.0, key.1)
      == (is_refused(old state, key.0, key.1)
        or (key.0 == school and key.1 == sent.time() and key.1 > now))
  }

  // Any other is accepted if it's newer than the stored one, and nothing else changes.
  claim (result.result is :not_newer)
    == (result.result is not :dated_in_future
      and (old state).inventories.row(school) is some(was)
      and was.taken_at >= sent.time())
  claim state.differs_only_by_inventories(old state)

  claim every other: Text {
    other == school
      or (identical(state.inventories.row(other), (old state).inventories.row(other))
        and identical(state.unrepaired.row(other), (old state).unrepaired.row(other)))
  }

  // That its time isn't refused follows from the rest, and is said to help `record`'s proof.
  claim if result.result is :accepted {
    state.inventories.row(school) is some(kept)
      and is_copy_of(kept, sent, state)
      and kept.taken_at <= now
      and not is_refused(state, school, kept.taken_at)
  } else {
    state.differs_only_by_refusals(old state)
  }

  // A damage report is ended by an inventory that's accepted and answers it, and no other. One that
  // has ended stays so.
  claim every key: (Text, Int) {
    state.is_damaged(school, key)
      == ((old state).is_damaged(school, key)
        and not (result.result is :accepted and state.is_report_answered(school, key)))
  }

  // These two follow from the claims above, and are only here to spare `record`'s proof a long
  // search. No school's inventory goes back, and only a refused time leaves this one older than
  // what was sent.
  claim every other: Text {
    if (old state).inventories.row(other) is some(was) {
      state.inventories.row(other) is some(kept) and kept.taken_at >= was.taken_at
    }
  }

  claim if sent.time() <= now and not is_refused(old state, school, sent.time()) {
    state.inventories.row(school) is some(kept) and sent.taken_at - kept.taken_at < 1ms
  }

  (taken, unknown_items) = read_inventory(sent, state)
  stored_at = state.inventories.get(school)?.taken_at
  was_refused = state.refused_times.has((school, taken.taken_at))
  verdict = inventory.judge(taken.taken_at, stored_at, was_refused, now)
  match verdict {
    :accepted => state.store_inventory(school, taken)
    :not_newer => {}
    :dated_in_future => state.refused_times.put((school, taken.taken_at), ())
  }

  InventoryResult { school, result: verdict, unknown_items }
}

// Returns the inventory to store, and how many items it leaves out. An edition that was never
// published can't be vouched for, so it mustn't replace a real one.
fn read_inventory(sent: InventoryInput, state: State) -> (Inventory, Int) {
  claim is_copy_of(result.0, sent, state)

  var taken = Inventory(sent.time(), sent.free_bytes), unknown_items = 0
  for item in sent.items {
    if is_in_catalog(item, state) {
      taken.add(item.title, item.edition, item.complete)
    } else {
      unknown_items += 1
    }
  }

  (taken, unknown_items)
}

fn is_in_catalog(item: Item, state: State) -> Bool {
  Item { title, edition, .. } = item
  is_in_range = state.titles.read(title, current => 1 <= edition <= current.edition)
  is_skipped = state.histories.read(title, it => edition > it.first and not it.later.has(edition))
  is_in_range == true and is_skipped != true
}

// Frees the drive. Returns the schools on its route that no check-in has said that it visited.
fn close(edit state: State, id: Str, trip: Trip, now: Moment) -> List<Text> {
  proved require identical(state.trips.row(id), some(trip))
  claim state.trips.row(id) is some(ended)
    and ended.checked_in_at is not none
    and ended.schools == trip.schools
  claim every school in trip.schools {
    if was_made(old state, school, id) {
      was_made(state, school, id)
    } else {
      state.visits.row((school, id)) is some(:skipped)
    }
  }

  if trip.checked_in_at is none { state.trips.put(id, Trip { ..trip, checked_in_at: now }) }

  skipped = trip.schools.filter(school => state.visit(school, id) is not :made(_))
  prove every school in trip.schools { skipped.has(school) == not was_made(old state, school, id) }
  for at, school in skipped {
    invariant every other: Text {
      state.visits.row((other, id))
        == if skipped[..at].has(other) {
          some(Visit.skipped)
        } else {
          (old state).visits.row((other, id))
        }
    }

    state.skip_visit(school, id)
  }

  skipped
}
