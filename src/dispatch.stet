// Loads a drive for a route that has been planned, and stores the trip.
import ./catalog { ByteCount }
import ./delivery { Discard }
import ./demand
import ./instructions
import ./legs { Leg }
import ./packing { Load }
import ./state { State, Trip }

// Whether the school's stop on this trip installs what it needs of the load, and is overdue 30 days
// after the route's last stop.
spec fn has_stop(state: State, id: Str, leg: Leg, load: Load, last_stop_at: Moment) -> Bool {
  state.stops.row((leg.school, id)) is some(stop)
    and instructions.installs_needs(stop, leg, load)
    and stop.expected_at == leg.expected_at
    and stop.overdue_at == last_stop_at + 24h * 30
}

// Whether each new stop discards just the editions that have no space there, and that the school's
// inventory lists as incomplete.
spec fn has_right_discards(state: State, before: State) -> Bool {
  every key: (Text, Text), file: Discard {
    if before.stops.row(key) is none and state.stops.row(key) is some(stop) {
      stop.discard.has(file)
        == (before.inventories.row(key.0) is some(stored)
          and stored.editions.get((file.title, file.edition)) == false
          and any listed in stop.no_space {
            listed.title == file.title and listed.edition == file.edition
          })
    }
  }
}

spec fn has_safe_removals(state: State, before: State) -> Bool {
  every key: (Text, Text) {
    identical(state.stops.row(key), before.stops.row(key))
      or (before.stops.row(key) is none
        and state.stops.row(key) is some(stop)
        and every removal in stop.remove {
          removal.edition < removal.replaced_by
            and before.has_working(key.0, (removal.title, removal.replaced_by))
        })
  }
}

// Packs the drive for the route, and stores the trip and its stops.
pub fn save(
  edit state: State,
  id: Str,
  drive: Str,
  capacity: ByteCount,
  route: [Leg],
  now: Moment,
) -> Trip {
  require not route.is_empty()
  claim identical(state.trips.row(id), some(result))
  claim result.drive == drive and result.packed_at == now and result.checked_in_at is none
  claim result.load.capacity == capacity
  claim result.schools == route.map(leg => leg.school)
  claim every leg in route {
    has_stop(state, id, leg, result.load, route[route.size - 1].expected_at)
  }

  // Only what a stop chose is packed. What's left out wouldn't fit even without the less pressing
  // titles.
  claim every _, packed in result.load.contents { demand.is_demanded(packed, route) }
  claim every left in result.left_out {
    demand.is_demanded(left, route)
      and not result.load.contents.has(left.id)
      and packing.bytes_ahead(result.load.contents, left) + left.title.bytes > capacity
  }

  // A school that chose a title is told to install it, or else it's listed as left out. If it's
  // urgent there, that's only because other urgent titles leave no room for it.
  claim every leg in route {
    every need in leg.needs {
      if leg.chooses(need) {
        (state.stops.row((leg.school, id)) is some(stop) and stop.install.has(need.id))
          or any left in result.left_out {
            left.id == need.id
              and if need.is_urgent {
                packing.urgent_bytes(result.load.contents) + left.title.bytes > capacity
              }
          }
      }
    }
  }

  // No edition is to be removed unless the school has a working copy of a later one.
  claim has_safe_removals(state, old state)

  // No partial file is left to keep its own retry out.
  claim has_right_discards(state, old state)

  candidates = demand.candidates(route)
  load = packing.pack(capacity, candidates)

  last_stop_at = route[route.size - 1].expected_at
  for at, leg in route {
    invariant every done in route[..at] { has_stop(state, id, done, load, last_stop_at) }
    invariant has_safe_removals(state, old state)
    invariant has_right_discards(state, old state)

    stop = instructions.stop_for(leg, load, state.holdings(leg.school), last_stop_at)
    state.stops.insert((leg.school, id), stop)
  }

  trip = Trip {
    drive,
    packed_at: now,
    schools: route.map(leg => leg.school),
    left_out: candidates.filter(candidate => not load.contents.has(candidate.id)),
    load,
  }

  state.trips.insert(id, trip)
  trip
}
