// The routes for teachers' requests. A request stands until it's withdrawn, so the school is also
// sent the title's later editions.
import error
import json { Json }
import server/http { Request, Response, SignedIn }
import server/verbs { Verbs }
import ./access
import ./names { Id }
import ./paging { Page, Wanted }
import ./state { database, TitleRequest }

pub fn add_routes(edit router: http.Router<Text>) {
  router.read("GET /schools/:school/requests", list)
  router.write("PUT /schools/:school/requests/:title", submit)
  router.write("DELETE /schools/:school/requests/:title", withdraw)
}

data RequestInput is Json { urgent: Bool = false }
data RequestView is Json { title: Text, urgent: Bool, requested_by: Text, requested_at: Moment }

fn view(title: Str, asked: TitleRequest) -> RequestView {
  RequestView {
    title,
    urgent: asked.is_urgent,
    requested_by: asked.by_name,
    requested_at: asked.at,
  }
}

fn list(caller: SignedIn<Text>, request: Request, school: Id, wanted: Wanted) -> Page<RequestView> {
  database.read(request, state => {
    _ = access.school_to_read(state, caller, school)
    rows = state.requests.all().under(school)
    paging.reply(rows.page(wanted.from, wanted.limit, ((_, title, _), asked) => view(title, asked)))
  })
}

// Each person has their own request, so one teacher can't lower the urgency of another's.
fn submit(
  caller: SignedIn<Text>,
  request: Request,
  school: Id,
  title: Id,
  input: RequestInput,
) -> Response {
  database.write(request, caller, (state, tx) => {
    by_name = access.requester_name(state, caller, school)
    edition = error.found(state.titles.get(title)).edition
    asked = TitleRequest { edition, is_urgent: input.urgent, by_name, at: tx.now }
    state.requests.put((school, title, caller.id), asked)
    http.json_of(200, view(title, asked))
  })
}

fn withdraw(caller: SignedIn<Text>, request: Request, school: Id, title: Id) -> Response {
  database.write(request, caller, (state, _) => {
    _ = access.requester_name(state, caller, school)
    keys = state.requests.all()
      .under((school, title))
      .keys()
      .filter(((_, _, requester)) => access.may_withdraw(caller, requester))
    if keys.is_empty() { fail error.not_found() }
    for key in keys { state.requests.remove(key) }
    http.empty(204)
  })
}
