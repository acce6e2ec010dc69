// The routes that pack a drive for a route, and show what it carries and what to do at each stop.
import error
import server/http { Request, Response }
import server/verbs { Verbs }
import ./access { CourierOrLibrarian, Librarian }
import ./dispatch
import ./names { Id }
import ./paging { Page, Wanted }
import ./planning { TripInput, plan }
import ./state { database }
import ./trip_views { Instructions, TripSummary, TripView }

pub fn add_routes(edit router: http.Router<Text>) {
  router.read("GET /trips", list)
  router.read("GET /trips/:id", show)
  router.read("GET /trips/:id/stops/:school", show_stop)

  // If the largest route has to be planned again, the request holds both plans.
  router.with(
    http.Options { cpu: 10s, memory: 512 << 20 },
    group => group.write("POST /trips", pack),
  )
}

// The newest is first.
fn list(_: CourierOrLibrarian, request: Request, wanted: Wanted) -> Page<TripSummary> {
  database.read(request, state => {
    rows = state.trips.all().reversed()
    paging.reply(rows.page(wanted.from, wanted.limit, (id, trip) => trip_views.summary(id, trip)))
  })
}

fn show(_: CourierOrLibrarian, request: Request, id: Str) -> TripView {
  database.read(request, state => trip_views.whole(state, id, error.found(state.trips.get(id))))
}

fn show_stop(_: CourierOrLibrarian, request: Request, id: Str, school: Id) -> Instructions {
  database.read(request, state => {
    trip = error.found(state.trips.get(id))
    stop = error.found(state.stops.get((school, id)))
    trip_views.instructions(state, id, trip, school, stop)
  })
}

fn pack(caller: Librarian, request: Request, input: TripInput) -> Response {
  // Finding the schools' needs can take a second, so it's done before the change, which would hold
  // up other writes.
  now = Clock.now()
  draft = database.read(request, state => plan(state, input, now))

  database.write(request, caller, (state, tx) => {
    drive = state.drives.get(input.drive) else fail names.unknown("drive")
    state.check_drive_is_home(input.drive)

    is_current = draft.is_current(state, drive.capacity)
    route = if is_current { draft.route } else { plan(state, input, tx.now).route }

    id = tx.new_id()
    trip = dispatch.save(edit state, id, input.drive, drive.capacity, route, tx.now)
    http.json_of(201, trip_views.whole(state, id, trip))
  })
}
