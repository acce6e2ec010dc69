// The routes for the drives that couriers carry.
import error
import json { Json }
import server/http { Request, Response }
import server/verbs { Verbs }
import ./access { CourierOrLibrarian, Librarian }
import ./catalog { ByteCount }
import ./names { Id }
import ./paging { Page, Wanted }
import ./state { database, Drive, State }

pub fn add_routes(edit router: http.Router<Text>) {
  router.read("GET /drives", list)
  router.read("GET /drives/:id", show)
  router.write("PUT /drives/:id", save)
}

data DriveInput is Json { capacity: ByteCount }

// `trip` is the one that it's out on.
data DriveView is Json { id: Text, capacity: Int, trip: Text? }

fn view(state: State, id: Str, drive: Drive) -> DriveView {
  DriveView { id, capacity: drive.capacity, trip: state.open_trip(id) }
}

fn list(_: CourierOrLibrarian, request: Request, wanted: Wanted) -> Page<DriveView> {
  database.read(request, state => {
    paging.reply(
      state.drives.all().page(wanted.from, wanted.limit, (id, row) => view(state, id, row))
    )
  })
}

fn show(_: CourierOrLibrarian, request: Request, id: Id) -> DriveView {
  database.read(request, state => view(state, id, error.found(state.drives.get(id))))
}

// Adds a drive, or corrects its capacity.
fn save(caller: Librarian, request: Request, id: Id, input: DriveInput) -> Response {
  database.write(request, caller, (state, _) => {
    drive = Drive { capacity: input.capacity }
    if state.drives.get(id) != drive { state.check_drive_is_home(id) }
    state.drives.put(id, drive)
    http.json_of(200, view(state, id, drive))
  })
}
