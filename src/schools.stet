// The routes for schools, and for the collections that librarians assign to them.
import error
import json { Json }
import server/http { Request, Response, SignedIn }
import server/verbs { Verbs }
import ./access { CourierOrLibrarian, Librarian }
import ./catalog { DiskBytes }
import ./names { Id, Name }
import ./paging { Page, Wanted }
import ./state { database, Assignment, School }

pub fn add_routes(edit router: http.Router<Text>) {
  router.read("GET /schools", list)
  router.read("GET /schools/:school", show)
  router.write("PUT /schools/:school", save)
  router.write("PUT /schools/:school/collections/:collection", assign)
  router.write("DELETE /schools/:school/collections/:collection", unassign)
}

data SchoolInput is Json { name: Name, reserve_bytes: DiskBytes? }
data AssignmentInput is Json { urgent: Bool = false }
data AssignmentView is Json { collection: Text, urgent: Bool }

data SchoolView is Json {
  id: Text,
  name: Text,
  reserve_bytes: Int,
  collections: List<AssignmentView>,
}

fn view(id: Str, school: School) -> SchoolView {
  collections = school.assignments.map((collection, assignment) => {
    AssignmentView { collection, urgent: assignment.is_urgent }
  })

  SchoolView { id, name: school.name, reserve_bytes: school.reserve_bytes, collections }
}

fn list(_: CourierOrLibrarian, request: Request, wanted: Wanted) -> Page<SchoolView> {
  database.read(request, state => {
    paging.reply(state.schools.all().page(wanted.from, wanted.limit, (id, row) => view(id, row)))
  })
}

fn show(caller: SignedIn<Text>, request: Request, school: Id) -> SchoolView {
  database.read(request, state => view(school, access.school_to_read(state, caller, school)))
}

// Adds a school, or changes its name or its reserve.
fn save(caller: Librarian, request: Request, school: Id, input: SchoolInput) -> Response {
  database.write(request, caller, (state, _) => {
    var row = state.schools.get(school) else School { name: input.name }
    row.name = input.name
    if input.reserve_bytes is some(reserve_bytes) { row.reserve_bytes = reserve_bytes }
    state.schools.put(school, row)
    http.json_of(200, view(school, row))
  })
}

fn assign(
  caller: Librarian,
  request: Request,
  school: Id,
  collection: Id,
  input: AssignmentInput,
) -> Response {
  database.write(request, caller, (state, _) => {
    var row = error.found(state.schools.get(school))
    if not state.collections.has(collection) { fail error.not_found() }
    row.assignments[collection] = Assignment { is_urgent: input.urgent }
    state.schools.put(school, row)
    http.json_of(200, view(school, row))
  })
}

// The collection's titles are no longer sent. Those that the school has stay there.
fn unassign(caller: Librarian, request: Request, school: Id, collection: Id) -> Response {
  database.write(request, caller, (state, _) => {
    var row = error.found(state.schools.get(school))
    if not row.assignments.has(collection) { fail error.not_found() }
    row.assignments.retain((id, _) => id != collection)
    state.schools.put(school, row)
    http.empty(204)
  })
}
