// The routes that pack a drive for a route, and show what it carries and what to do at each stop.
import error
import json { Json }
import server/http { Request, Response }
import server/verbs { Verbs }
import ./access { CourierOrLibrarian, Librarian }
import ./names { Id }
import ./needs
import ./packing
import ./paging { Page, Wanted }
import ./planning { Leg }
import ./state { database, State, Trip }
import ./trip_views { Instructions, TripSummary, TripView }

pub fn add_routes(edit router: http.Router<Text>) {
  router.read("GET /trips", list)
  router.read("GET /trips/:id", show)
  router.read("GET /trips/:id/stops/:school", instructions)
  router.with(http.Options { cpu: 10s }, group => group.write("POST /trips", pack))
}

// The newest is first.
fn list(_: CourierOrLibrarian, request: Request, wanted: Wanted) -> Page<TripSummary> {
  database.read(request, state => {
    rows = state.trips.all().reversed()
    paging.reply(rows.page(wanted.from, wanted.limit, (id, trip) => trip_views.summary(id, trip)))
  })
}

fn show(_: CourierOrLibrarian, request: Request, id: Str) -> TripView {
  database.read(request, state => trip_views.whole(state, id, error.found(state.trips.get(id))))
}

fn instructions(_: CourierOrLibrarian, request: Request, id: Str, school: Id) -> Instructions {
  database.read(request, state => {
    trip = error.found(state.trips.get(id))
    trip_views.instructions(id, trip, school, error.found(state.stops.get((school, id))))
  })
}

// A title isn't sent again while it's in transit, so a mistyped number mustn't hold it for years.
type Days = Int where 0 <= it <= 180

data StopInput is Json { school: Id, in_days: Days }
type Route = List<StopInput> where 1 <= it.size <= 30, "must have 1 to 30 stops"
data TripInput is Json { drive: Id, route: Route }

fn pack(caller: Librarian, request: Request, input: TripInput) -> Response {
  // Finding the schools' needs can take a second, so it's done before the change, which would hold
  // up other writes.
  now = Clock.now()
  (revision, draft) =
    database.read(request, state => (state.delivery_revision, legs(state, input.route, now)))

  database.write(request, caller, (state, tx) => {
    drive = state.drives.get(input.drive) else fail names.unknown("drive")
    state.check_drive_is_home(input.drive)

    // If another drive has left or come back since, look again, or both might take the same titles.
    route = if state.delivery_revision == revision {
      draft
    } else {
      legs(state, input.route, tx.now)
    }

    candidates = planning.candidates(route)
    load = packing.pack(drive.capacity, candidates)

    id = tx.new_id()
    last_stop_at = route[route.size - 1].expected_at
    for leg in route {
      stop = planning.stop_for(leg, load, state.inventories.get(leg.school), last_stop_at)
      state.stops.insert((leg.school, id), stop)
    }

    trip = Trip {
      drive: input.drive,
      packed_at: tx.now,
      schools: route.map(leg => leg.school),
      left_out: candidates.filter(candidate => not load.contents.has(candidate.id)),
      load,
    }

    state.trips.insert(id, trip)
    http.json_of(201, trip_views.whole(state, id, trip))
  })
}

fn legs(state: State, stops: [StopInput], now: Moment) -> List<Leg> {
  var route = List<Leg>()
  for at, stop in stops {
    school = state.schools.get(stop.school) else fail names.unknown("route[{at}].school")
    if stops[..at].any(earlier => earlier.school == stop.school) {
      fail error.with_field(error.bad_request("is on the route already"), "route[{at}].school")
    }

    if at > 0 and stop.in_days < stops[at - 1].in_days {
      fail error.with_field(
        error.bad_request("is sooner than the stop before"),
        "route[{at}].in_days",
      )
    }

    route.push(Leg {
      school: stop.school,
      expected_at: now + 24h * stop.in_days,
      needs: needs.of_school(state, stop.school, school, now),
    })
  }

  route
}
