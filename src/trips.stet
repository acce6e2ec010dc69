// The routes that pack a drive for a route, and show what it carries and what to do at each stop.
import error
import json { Json }
import server/http { Request, Response }
import server/verbs { Verbs }
import ./access { CourierOrLibrarian, Librarian }
import ./catalog { ByteCount }
import ./delivery { Discard, Stop }
import ./demand
import ./instructions
import ./legs { Leg }
import ./names { Id }
import ./needs
import ./packing { Load }
import ./paging { Page, Wanted }
import ./rationing { keeps_to_disk }
import ./space { Space }
import ./state { database, State, Trip }
import ./trip_views { Instructions, TripSummary, TripView }

pub fn add_routes(edit router: http.Router<Text>) {
  router.read("GET /trips", list)
  router.read("GET /trips/:id", show)
  router.read("GET /trips/:id/stops/:school", show_stop)

  // If the largest route has to be planned again, the request holds both plans.
  router.with(
    http.Options { cpu: 10s, memory: 512 << 20 },
    group => group.write("POST /trips", pack),
  )
}

// The newest is first.
fn list(_: CourierOrLibrarian, request: Request, wanted: Wanted) -> Page<TripSummary> {
  database.read(request, state => {
    rows = state.trips.all().reversed()
    paging.reply(rows.page(wanted.from, wanted.limit, (id, trip) => trip_views.summary(id, trip)))
  })
}

fn show(_: CourierOrLibrarian, request: Request, id: Str) -> TripView {
  database.read(request, state => trip_views.whole(state, id, error.found(state.trips.get(id))))
}

fn show_stop(_: CourierOrLibrarian, request: Request, id: Str, school: Id) -> Instructions {
  database.read(request, state => {
    trip = error.found(state.trips.get(id))
    stop = error.found(state.stops.get((school, id)))
    trip_views.instructions(state, id, trip, school, stop)
  })
}

// A title isn't sent again while it's in transit, so a mistyped number mustn't hold it for years.
type Days = Int where 0 <= it <= 180

data StopInput is Json { school: Id, in_days: Days }
type Route = List<StopInput> where 1 <= it.size <= 30, "must have 1 to 30 stops"
data TripInput is Json { drive: Id, route: Route }

fn pack(caller: Librarian, request: Request, input: TripInput) -> Response {
  // Finding the schools' needs can take a second, so it's done before the change, which would hold
  // up other writes.
  now = Clock.now()
  draft = database.read(request, state => plan(state, input, now))

  database.write(request, caller, (state, tx) => {
    drive = state.drives.get(input.drive) else fail names.unknown("drive")
    state.check_drive_is_home(input.drive)

    // If the needs have changed since, look again, or the drive might miss an urgent request, or
    // take the same titles as another that has just left. The stops' choices depend on its size
    // too.
    is_current = state.needs_revision == draft.revision and drive.capacity == draft.capacity
    route = if is_current { draft.route } else { plan(state, input, tx.now).route }

    id = tx.new_id()
    trip = save(edit state, id, input.drive, drive.capacity, route, tx.now)
    http.json_of(201, trip_views.whole(state, id, trip))
  })
}

// Whether the school's stop on this trip installs what it needs of the load, and is overdue 30 days
// after the route's last stop.
spec fn has_stop(state: State, id: Str, leg: Leg, load: Load, last_stop_at: Moment) -> Bool {
  state.stops.row((leg.school, id)) is some(stop)
    and instructions.installs_needs(stop, leg, load)
    and stop.expected_at == leg.expected_at
    and stop.overdue_at == last_stop_at + 24h * 30
}

// Whether each new stop discards just the editions that have no space there, and that the school's
// inventory lists as incomplete.
spec fn has_right_discards(state: State, before: State) -> Bool {
  every key: (Text, Text), file: Discard {
    if before.stops.row(key) is none and state.stops.row(key) is some(stop) {
      stop.discard.has(file)
        == (before.inventories.row(key.0) is some(stored)
          and stored.editions.get((file.title, file.edition)) == false
          and any listed in stop.no_space {
            listed.title == file.title and listed.edition == file.edition
          })
    }
  }
}

spec fn has_safe_removals(state: State, before: State) -> Bool {
  every key: (Text, Text) {
    identical(state.stops.row(key), before.stops.row(key))
      or (before.stops.row(key) is none
        and state.stops.row(key) is some(stop)
        and every removal in stop.remove {
          removal.edition < removal.replaced_by
            and before.has_working(key.0, (removal.title, removal.replaced_by))
        })
  }
}

// Packs the drive for the route, and stores the trip and its stops.
fn save(
  edit state: State,
  id: Str,
  drive: Str,
  capacity: ByteCount,
  route: [Leg],
  now: Moment,
) -> Trip {
  require not route.is_empty()
  claim identical(state.trips.row(id), some(result))
  claim result.drive == drive and result.packed_at == now and result.checked_in_at is none
  claim result.load.capacity == capacity
  claim result.schools == route.map(leg => leg.school)
  claim every leg in route {
    has_stop(state, id, leg, result.load, route[route.size - 1].expected_at)
  }

  // Only what a stop chose is packed. What's left out wouldn't fit even without the less pressing
  // titles.
  claim every _, packed in result.load.contents { demand.is_demanded(packed, route) }
  claim every left in result.left_out {
    demand.is_demanded(left, route)
      and not result.load.contents.has(left.id)
      and packing.bytes_ahead(result.load.contents, left) + left.title.bytes > capacity
  }

  // A school that chose a title is told to install it, or else it's listed as left out. If it's
  // urgent there, that's only because other urgent titles leave no room for it.
  claim every leg in route {
    every need in leg.needs {
      if leg.chooses(need) {
        (state.stops.row((leg.school, id)) is some(stop) and stop.install.has(need.id))
          or any left in result.left_out {
            left.id == need.id
              and if need.is_urgent {
                packing.urgent_bytes(result.load.contents) + left.title.bytes > capacity
              }
          }
      }
    }
  }

  // No edition is to be removed unless the school has a working copy of a later one.
  claim has_safe_removals(state, old state)

  // No partial file is left to keep its own retry out.
  claim has_right_discards(state, old state)

  candidates = demand.candidates(route)
  load = packing.pack(capacity, candidates)

  last_stop_at = route[route.size - 1].expected_at
  for at, leg in route {
    invariant every done in route[..at] { has_stop(state, id, done, load, last_stop_at) }
    invariant has_safe_removals(state, old state)
    invariant has_right_discards(state, old state)

    stop = instructions.stop_for(leg, load, state.holdings(leg.school), last_stop_at)
    state.stops.insert((leg.school, id), stop)
  }

  trip = Trip {
    drive,
    packed_at: now,
    schools: route.map(leg => leg.school),
    left_out: candidates.filter(candidate => not load.contents.has(candidate.id)),
    load,
  }

  state.trips.insert(id, trip)
  trip
}

spec fn is_leg_for(leg: Leg, stop: StopInput, state: State, capacity: Int, now: Moment) -> Bool {
  leg.school == stop.school
    and leg.expected_at == now + 24h * stop.in_days
    and state.schools.row(stop.school) is some(school)
    and needs.are_needs_of(leg.needs, state, stop.school, school, now)
    and any disk: Space? {
      space.is_space_of(disk, state, stop.school, school) and keeps_to_disk(leg, disk, capacity)
    }
}

// Whether the schools are known, each is there once, and the days never go back.
spec fn is_valid_route(state: State, stops: [StopInput]) -> Bool {
  every j in 0..stops.size {
    state.schools.row(stops[j].school) is not none and every i in 0..j {
      stops[i].school != stops[j].school and stops[i].in_days <= stops[j].in_days
    }
  }
}

fn check_route(state: State, stops: [StopInput]) {
  claim succeeds == is_valid_route(state, stops)

  for at, stop in stops {
    if not state.schools.has(stop.school) { fail names.unknown("route[{at}].school") }
    if stops[..at].any(earlier => earlier.school == stop.school) {
      fail error.with_field(error.bad_request("is on the route already"), "route[{at}].school")
    }

    if at > 0 and stop.in_days < stops[at - 1].in_days {
      fail error.with_field(
        error.bad_request("is sooner than the stop before"),
        "route[{at}].in_days",
      )
    }
  }
}

fn leg_for(state: State, stop: StopInput, capacity: ByteCount, now: Moment) -> Leg {
  claim is_leg_for(result, stop, state, capacity, now)

  school = state.schools.get(stop.school) else panic("the route has been checked")
  all = needs.of_school(state, stop.school, school, now)
  disk = space.of_school(state, stop.school, school)
  rationing.choose(stop.school, now + 24h * stop.in_days, all, disk, capacity)
}

// A route's legs, with the revision of the needs and the size of the drive that they're for.
data Plan { revision: Int, capacity: ByteCount, route: List<Leg> }

fn plan(state: State, input: TripInput, now: Moment) -> Plan {
  claim succeeds == (is_valid_route(state, input.route) and state.drives.has(input.drive))
  claim if succeeds {
    state.drives.row(input.drive)?.capacity == result.capacity
      and result.route.size == input.route.size
      and every i in 0..input.route.size {
        is_leg_for(result.route[i], input.route[i], state, result.capacity, now)
      }
  }

  check_route(state, input.route)
  capacity = state.drives.get(input.drive)?.capacity else fail names.unknown("drive")
  route = input.route.map(stop => leg_for(state, stop, capacity, now))
  Plan { revision: state.needs_revision, capacity, route }
}

// Given what `plan` and `save` claim, no stop overfills its school's disk or misspends its reserve.
pub proof fn stops_fit_their_disks(
  state: State,
  stops: [StopInput],
  route: [Leg],
  load: Load,
  at: Int,
  saved: Stop,
  now: Moment,
) {
  require route.size == stops.size and 0 <= at < route.size
  require every i in 0..route.size { is_leg_for(route[i], stops[i], state, load.capacity, now) }
  require every _, packed in load.contents { demand.is_demanded(packed, route) }
  require instructions.installs_needs(saved, route[at], load)
  claim state.schools.row(route[at].school) is some(school) and any disk: Space? {
    space.is_space_of(disk, state, route[at].school, school)
      and if disk is some(limited) { instructions.fits_on_disk(saved, route[at], limited) }
  }

  leg = route[at]
  school = state.schools.row(leg.school) else return
  prove every id, packed in load.contents { state.titles.row(id) == packed.title }
  prove every need in leg.needs {
    if need.status is :in_transit | :probably_delivered {
      needs.is_awaited(state, leg.school, need.id, need.title.edition, now)
    }
  }

  prove every limited: Space {
    if space.is_space_of(limited, state, leg.school, school)
        and keeps_to_disk(leg, limited, load.capacity) {
      instructions.fits_on_disk(saved, leg, limited)
    }
  } by {
    instructions.installs_fit(saved, leg, limited, load)
  }
}

// A school that wants a damaged title chooses it, unless a repair may yet turn out to have brought
// it, or it has no space and no whole copy to replace. `save` claims that what's chosen is
// installed, or is listed as left out.
pub proof fn damaged_copies_are_chosen(
  state: State,
  stop: StopInput,
  leg: Leg,
  capacity: Int,
  title: Text,
  edition: Int,
  now: Moment,
) {
  require is_leg_for(leg, stop, state, capacity, now)
  require state.schools.row(leg.school) is some(school)
    and needs.is_wanted(state, leg.school, school, title)
  require state.titles.row(title)?.edition == edition
    and state.is_damaged(leg.school, (title, edition))
  claim (any need in leg.needs { need.id == title and leg.chooses(need) })
    or (leg.no_space.has(title)
      and state.inventories.row(leg.school) is some(stored)
      and stored.editions.get((title, edition)) != true)
    or needs.is_awaited(state, leg.school, title, edition, now)
}
