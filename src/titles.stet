// The routes for the catalog of titles.
import error
import json { Json }
import server/http { Request, Response }
import server/verbs { Verbs }
import ./access { Librarian }
import ./catalog { ByteCount, Checksum, Edition, Title }
import ./names { Id, Name }
import ./state { database }

pub fn add_routes(edit router: http.Router<Text>) { router.write("PUT /titles/:id", publish) }

data TitleInput is Json { name: Name, edition: Edition, bytes: ByteCount, sha256: Checksum }
data TitleView is Json { id: Text, name: Text, edition: Int, bytes: Int, sha256: Text }

fn view(id: Str, title: Title) -> TitleView {
  Title { name, edition, bytes, sha256 } = title
  TitleView { id, name, edition, bytes, sha256 }
}

// Adds a title, renames it or publishes a later edition.
fn publish(caller: Librarian, request: Request, id: Id, input: TitleInput) -> Response {
  TitleInput { name, edition, bytes, sha256 } = input
  title = Title { name, edition, bytes, sha256 }
  database.write(request, caller, (state, _) => {
    if state.titles.get(id) is some(current) and not current.may_become(title) {
      fail error.conflict(
        "edition {current.edition} is published, so another file needs a higher number",
        code: "edition_published",
      )
    }

    state.titles.put(id, title)
    http.json_of(200, view(id, title))
  })
}
