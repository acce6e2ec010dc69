// The routes by which librarians give couriers and teachers a way in, and take it away.
import codec
import error
import json { Json }
import server/auth
import server/http { Request, Response }
import server/verbs { Verbs }
import ./access { Librarian }
import ./names { Id, Name }
import ./paging { Page, Wanted }
import ./state { database, AccessKey, Holder }

pub fn add_routes(edit router: http.Router<Text>) {
  router.read("GET /keys", list)
  router.write("POST /keys", issue)
  router.write("DELETE /keys/:id", revoke)
}

type Role = courier | teacher
data KeyInput is Json { name: Name, role: Role, school: Id? }
data KeyView is Json { id: Text, name: Text, role: Role, school: Text? }

fn view(id: Str, key: AccessKey) -> KeyView {
  match key.holder {
    :courier => KeyView { id, name: key.name, role: :courier, school: none }
    :teacher(school) => KeyView { id, name: key.name, role: :teacher, school }
  }
}

fn list(_: Librarian, request: Request, wanted: Wanted) -> Page<KeyView> {
  database.read(request, state => {
    paging.reply(state.keys.all().page(wanted.from, wanted.limit, (id, key) => view(id, key)))
  })
}

// The reply is the only place where the token is ever shown.
fn issue(caller: Librarian, request: Request, input: KeyInput) -> Response {
  holder: Holder = match (input.role, input.school) {
    (:courier, none) => :courier
    (:teacher, some(school)) => :teacher(school)
    else => fail error.with_field(
      error.bad_request("is for a teacher's key alone, which needs it"),
      "school",
    )
  }

  token = auth.new_token()
  database.write(request, caller, (state, tx) => {
    if holder is :teacher(school) and not state.schools.has(school) { fail names.unknown("school") }
    id = tx.new_id()
    key = AccessKey { name: input.name, holder, hash: codec.hex(token.hash) }
    state.keys.insert(id, key)
    http.json_of(201, view(id, key)).with_token("token", token)
  })
}

fn revoke(caller: Librarian, request: Request, id: Str) -> Response {
  database.write(request, caller, (state, _) => {
    if not state.keys.has(id) { fail error.not_found() }
    state.keys.remove(id)
    http.empty(204)
  })
}
