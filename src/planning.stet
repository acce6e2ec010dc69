// Checks a trip's route, and works out what each school on it needs and has room for.
part planning_proofs

import error
import json { Json }
import ./catalog { ByteCount }
import ./delivery { Stop }
import ./demand
import ./instructions { installs_needs }
import ./legs { Leg }
import ./names { Id }
import ./needs { Need }
import ./packing { Load }
import ./rationing { group_of, keeps_to_disk, must_find_room }
import ./space { Space }
import ./state { State }

// A title isn't sent again while it's in transit, so a mistyped number mustn't hold it for years.
pub type Days = Int where 0 <= it <= 180

pub data StopInput is Json { school: Id, in_days: Days }
pub type Route = List<StopInput> where 1 <= it.size <= 30, "must have 1 to 30 stops"
pub data TripInput is Json { drive: Id, route: Route }

spec fn is_leg_for(leg: Leg, stop: StopInput, state: State, capacity: Int, now: Moment) -> Bool {
  leg.school == stop.school
    and leg.expected_at == now + 24h * stop.in_days
    and state.schools.row(stop.school) is some(school)
    and needs.are_needs_of(leg.needs, state, stop.school, school, now)
    and any disk: Space? {
      space.is_space_of(disk, state, stop.school, school) and keeps_to_disk(leg, disk, capacity)
    }
}

// Whether the schools are known, each is there once, and the days never go back.
spec fn is_valid_route(state: State, stops: [StopInput]) -> Bool {
  every j in 0..stops.size {
    state.schools.row(stops[j].school) is not none and every i in 0..j {
      stops[i].school != stops[j].school and stops[i].in_days <= stops[j].in_days
    }
  }
}

fn check_route(state: State, stops: [StopInput]) {
  claim succeeds == is_valid_route(state, stops)

  for at, stop in stops {
    if not state.schools.has(stop.school) { fail names.unknown("route[{at}].school") }
    if stops[..at].any(earlier => earlier.school == stop.school) {
      fail error.with_field(error.bad_request("is on the route already"), "route[{at}].school")
    }

    if at > 0 and stop.in_days < stops[at - 1].in_days {
      fail error.with_field(
        error.bad_request("is sooner than the stop before"),
        "route[{at}].in_days",
      )
    }
  }
}

fn leg_for(state: State, stop: StopInput, capacity: ByteCount, now: Moment) -> Leg {
  claim is_leg_for(result, stop, state, capacity, now)

  school = state.schools.get(stop.school) else panic("the route has been checked")
  all = needs.of_school(state, stop.school, school, now)
  disk = space.of_school(state, stop.school, school)
  rationing.choose(stop.school, now + 24h * stop.in_days, all, disk, capacity)
}

// A route's legs, with the revision of the needs and the size of the drive that they're for.
pub data Plan { revision: Int, capacity: ByteCount, route: List<Leg> }

pub fn plan(state: State, input: TripInput, now: Moment) -> Plan {
  claim succeeds == (is_valid_route(state, input.route) and state.drives.has(input.drive))
  claim if succeeds {
    state.drives.row(input.drive)?.capacity == result.capacity
      and result.route.size == input.route.size
      and every i in 0..input.route.size {
        is_leg_for(result.route[i], input.route[i], state, result.capacity, now)
      }
  }

  check_route(state, input.route)
  capacity = state.drives.get(input.drive)?.capacity else fail names.unknown("drive")
  route = input.route.map(stop => leg_for(state, stop, capacity, now))
  Plan { revision: state.needs_revision, capacity, route }
}

// A plan from before the needs changed might miss an urgent request, or take the same titles as a
// drive that has just left. The stops' choices depend on the drive's size too.
pub fn Plan.is_current(self, state: State, capacity: ByteCount) -> Bool {
  @revision == state.needs_revision and @capacity == capacity
}
