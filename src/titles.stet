// The routes for the catalog of titles.
import error
import json { Json }
import server/http { Request, Response, SignedIn }
import server/verbs { Verbs }
import ./access { Librarian }
import ./catalog { ByteCount, Checksum, Edition, Title }
import ./names { Id, Name }
import ./paging { Page, Wanted }
import ./state { database }

pub fn add_routes(edit router: http.Router<Text>) {
  router.read("GET /titles", list)
  router.read("GET /titles/:id", show)
  router.write("PUT /titles/:id", publish)
}

data TitleInput is Json { name: Name, edition: Edition, bytes: ByteCount, sha256: Checksum }
data TitleView is Json { id: Text, name: Text, edition: Int, bytes: Int, sha256: Text }

fn view(id: Str, title: Title) -> TitleView {
  Title { name, edition, bytes, sha256 } = title
  TitleView { id, name, edition, bytes, sha256 }
}

fn list(_: SignedIn<Text>, request: Request, wanted: Wanted) -> Page<TitleView> {
  database.read(request, state => {
    paging.reply(state.titles.all().page(wanted.from, wanted.limit, (id, title) => view(id, title)))
  })
}

fn show(_: SignedIn<Text>, request: Request, id: Id) -> TitleView {
  database.read(request, state => view(id, error.found(state.titles.get(id))))
}

// Adds a title, renames it or publishes a later edition.
fn publish(caller: Librarian, request: Request, id: Id, input: TitleInput) -> Response {
  TitleInput { name, edition, bytes, sha256 } = input
  title = Title { name, edition, bytes, sha256 }
  database.write(request, caller, (state, _) => {
    if state.titles.get(id) is some(current) and not current.may_become(title) {
      fail error.conflict(
        "edition {current.edition} is published, so another file needs a higher number",
        code: "edition_published",
      )
    }

    state.titles.put(id, title)
    http.json_of(200, view(id, title))
  })
}
