// The route by which a returning drive reports its visits and hands over their inventories.
import error
import json { Json }
import server/http { Request, Response }
import server/verbs { Verbs }
import ./access { CourierOrLibrarian }
import ./inventory { Inventory, Verdict }
import ./names { Id }
import ./state { database, State, Trip }

pub fn add_routes(edit router: http.Router<Text>) {
  router.with(http.Options { max_body: 16 << 20, cpu: 10s }, group => {
    group.write("POST /trips/:id/check-in", report)
  })
}

// A school may hold files of its own, so `title` needn't be one of our ids.
data Item is Json { title: Text, edition: Int, complete: Bool }
type Items = List<Item> where it.size <= 20_000, "must have at most 20,000 items"
data InventoryInput is Json { taken_at: Moment, items: Items }

// A change's time is in whole milliseconds, so a finer one could seem to be in its future.
fn InventoryInput.time(self) -> Moment { Moment.from_ms(@taken_at.ms()) }

data VisitInput is Json { school: Id, inventory: InventoryInput? }
type Visits = List<VisitInput> where it.size <= 100, "must have at most 100 visits"
data CheckInInput is Json { visits: Visits }

// `unknown_items` counts the items that were ignored because the catalog doesn't have them.
data InventoryResult is Json { school: Text, result: Verdict, unknown_items: Int }
data CheckInView is Json { inventories: List<InventoryResult>, skipped: List<Text> }

// A trip may be checked in again, as when a drive that was given up for lost turns up.
fn report(caller: CourierOrLibrarian, request: Request, id: Str, input: CheckInInput) -> Response {
  database.write(request, caller.caller, (state, tx) => {
    trip = error.found(state.trips.get(id))
    var inventories = List<InventoryResult>()
    for at, visit in input.visits {
      if not state.schools.has(visit.school) { fail names.unknown("visits[{at}].school") }
      if visit.inventory is some(sent) {
        inventories.push(receive(edit state, visit.school, sent, tx.now))
      }

      // A school that's off the route has no stop, and only its inventory matters.
      if trip.schools.has(visit.school) {
        known = state.visit(visit.school, id)
        made = known.reported(visit.inventory?.time(), trip.packed_at, tx.now)
        state.visits.put((visit.school, id), made)
      }
    }

    skipped = close(edit state, id, trip, tx.now)
    http.json_of(200, CheckInView { inventories, skipped })
  })
}

// Stores the inventory if it's the school's newest.
fn receive(edit state: State, school: Str, sent: InventoryInput, now: Moment) -> InventoryResult {
  // An edition that was never published can't be vouched for, so it mustn't replace a real one.
  var taken = Inventory { taken_at: sent.time() }, unknown_items = 0
  for item in sent.items {
    if state.titles.read(item.title, title => 1 <= item.edition <= title.edition) == true {
      taken.add(item.title, item.edition, item.complete)
    } else {
      unknown_items += 1
    }
  }

  verdict = inventory.judge(taken.taken_at, state.inventories.get(school)?.taken_at, now)
  if verdict is :accepted { state.inventories.put(school, taken) }
  InventoryResult { school, result: verdict, unknown_items }
}

// Frees the drive. Returns the schools on its route that no check-in has said that it visited.
fn close(edit state: State, id: Str, trip: Trip, now: Moment) -> List<Text> {
  if trip.checked_in_at is none { state.trips.put(id, Trip { ..trip, checked_in_at: now }) }

  skipped = trip.schools.filter(school => state.visit(school, id) is not :made(_))
  for school in skipped { state.visits.put((school, id), :skipped) }
  skipped
}
