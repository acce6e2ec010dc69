// What each school should have, and where each of those titles stands.
import ./catalog { Title }
import ./delivery { Deliveries, Delivery }
import ./inventory { Inventory }
import ./state { School, State }

// `waiting` means that no drive has been packed with it for this school.
pub type Status = waiting | overdue | in_transit | probably_delivered | confirmed

// A title that's assigned to a school, or that someone has requested for it.
pub data Need { id: Text, title: Title, is_urgent: Bool, status: Status, delivery: Delivery? }

// Returns the school's needs, in the order of their ids.
pub fn of_school(state: State, id: Str, school: School, now: Moment) -> List<Need> {
  inventory = state.inventories.get(id)
  deliveries = deliveries_to(state, id, inventory?.taken_at, now)
  wanted = wanted_titles(state, id, school, inventory)
  wanted.keys().sorted().map(title_id => {
    title = state.titles.get(title_id) else panic("titles are never removed")
    need(title_id, title, wanted[title_id], inventory, deliveries.find(title_id, title.edition))
  })
}

// Whether `chosen` is the most hopeful of the stops at this school that install this edition, or is
// none because there's no such stop.
spec fn is_best_delivery(
  chosen: Delivery?,
  state: State,
  school: Str,
  key: (Text, Int),
  seen_at: Moment?,
  now: Moment,
) -> Bool {
  (if chosen is some(best) {
    state.stops.row((school, best.trip)) is some(stop)
      and stop.install.get(key.0) == key.1
      and best.is_of(stop, state.visit(school, best.trip), seen_at, now)
  })
    and every trip: Text {
      if state.stops.row((school, trip)) is some(stop) and stop.install.get(key.0) == key.1 {
        chosen is some(best)
          and best.is_as_hopeful_as(
            stop.progress(state.visit(school, trip), seen_at, now),
            stop.expected_at,
          )
      }
    }
}

fn deliveries_to(state: State, school: Str, seen_at: Moment?, now: Moment) -> Deliveries {
  claim every key: (Text, Int) {
    is_best_delivery(result.best.get(key), state, school, key, seen_at, now)
  }

  var deliveries = Deliveries()
  for row in state.stops.all().under(school) {
    invariant every key, best in deliveries.best {
      state.stops.row((school, best.trip)) is some(stop)
        and stop.install.get(key.0) == key.1
        and best.is_of(stop, state.visit(school, best.trip), seen_at, now)
    }

    invariant every trip: Text, key: (Text, Int) {
      if state.stops.row((school, trip)) is some(stop)
          and stop.install.get(key.0) == key.1
          and not _rest.rows_left().has((school, trip)) {
        deliveries.best.get(key) is some(best)
          and best.is_as_hopeful_as(
            stop.progress(state.visit(school, trip), seen_at, now),
            stop.expected_at,
          )
      }
    }

    trip = row.key().1
    deliveries.add(trip, row.value(), state.visit(school, trip), seen_at, now)
  }

  deliveries
}

// Returns whether each title that the school should have is urgent.
fn wanted_titles(state: State, id: Str, school: School, inventory: Inventory?) -> Map<Text, Bool> {
  var wanted = Map<Text, Bool>()
  for collection_id, assignment in school.assignments {
    collection = state.collections.get(collection_id) else panic("collections are never removed")
    for title in collection.titles { want(edit wanted, title, assignment.is_urgent) }
  }

  // A request stops being urgent once it's been met, or every later edition would jump the queue.
  installed = inventory?.latest_complete() else Map()
  for row in state.requests.all().under(id) {
    (title, asked) = (row.key().1, row.value())
    is_met = installed.get(title) is some(edition) and edition >= asked.edition
    want(edit wanted, title, asked.is_urgent and not is_met)
  }

  wanted
}

fn want(edit wanted: Map<Text, Bool>, title: Str, is_urgent: Bool) {
  edit was_urgent = wanted.get_or_insert(title, false)
  was_urgent = was_urgent or is_urgent
}

fn need(
  id: Text,
  title: Title,
  is_urgent: Bool,
  inventory: Inventory?,
  delivery: Delivery?,
) -> Need {
  claim (result.status is :confirmed)
    == (inventory is some(seen) and seen.editions.get((id, title.edition)) == true)

  if inventory is some(seen) and seen.has_complete(id, title.edition) {
    return Need { id, title, is_urgent, status: :confirmed, delivery: none }
  }

  status: Status = match delivery?.progress {
    none => :waiting
    some(:overdue) => :overdue
    some(:in_transit) => :in_transit
    some(:probably_delivered) => :probably_delivered
  }

  Need { id, title, is_urgent, status, delivery }
}
