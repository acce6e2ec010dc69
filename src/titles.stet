// The routes for the catalog of titles.
import error
import json { Json }
import server/http { Request, Response, SignedIn }
import server/verbs { Verbs }
import ./access { Librarian }
import ./catalog { ByteCount, Checksum, Edition, History, Title }
import ./names { Id, Name }
import ./paging { Page, Wanted }
import ./state { database, State }

pub fn add_routes(edit router: http.Router<Text>) {
  router.read("GET /titles", list)
  router.read("GET /titles/:id", show)
  router.write("PUT /titles/:id", publish)
}

data TitleInput is Json { name: Name, edition: Edition, bytes: ByteCount, sha256: Checksum }
data TitleView is Json { id: Text, name: Text, edition: Int, bytes: Int, sha256: Text }

fn view(id: Str, title: Title) -> TitleView {
  Title { name, edition, bytes, sha256 } = title
  TitleView { id, name, edition, bytes, sha256 }
}

fn list(_: SignedIn<Text>, request: Request, wanted: Wanted) -> Page<TitleView> {
  database.read(request, state => {
    paging.reply(state.titles.all().page(wanted.from, wanted.limit, (id, title) => view(id, title)))
  })
}

fn show(_: SignedIn<Text>, request: Request, id: Id) -> TitleView {
  database.read(request, state => view(id, error.found(state.titles.get(id))))
}

// Adds a title, renames it or publishes a later edition.
fn publish(caller: Librarian, request: Request, id: Id, input: TitleInput) -> Response {
  TitleInput { name, edition, bytes, sha256 } = input
  title = Title { name, edition, bytes, sha256 }
  database.write(request, caller, (state, _) => {
    save(edit state, id, title)
    http.json_of(200, view(id, title))
  })
}

// Whether the title has had this edition. Any from before it entered the catalog counts too, since
// schools already hold those.
pub spec fn is_published(state: State, title: Text, edition: Int) -> Bool {
  state.titles.row(title) is some(current)
    and 1 <= edition <= current.edition
    and if state.histories.row(title) is some(history) {
      edition <= history.first or history.later.has(edition)
    }
}

// Whether the title's history, if it has one, ends at its current edition.
spec fn has_sound_history(state: State, title: Text) -> Bool {
  if state.histories.row(title) is some(history) {
    state.titles.row(title) is some(current)
      and history.first < current.edition
      and history.later.has(current.edition)
      and every edition: Int {
        if history.later.has(edition) { edition <= current.edition }
      }
  }
}

fn save(edit state: State, id: Text, title: Title) {
  // Nothing else writes a history, so it's always sound.
  claim if has_sound_history(old state, id) { has_sound_history(state, id) }

  // A later edition vouches for its own number, and not for any that it skips.
  claim if succeeds and old state.titles.has(id) and has_sound_history(old state, id) {
    every edition: Int {
      is_published(state, id, edition)
        == (is_published(old state, id, edition) or edition == title.edition)
    }
  }

  if state.titles.get(id) is some(current) {
    if not current.may_become(title) {
      fail error.conflict(
        "edition {current.edition} is published, so another file needs a higher number",
        code: "edition_published",
      )
    }

    if title.edition > current.edition {
      var history = state.histories.get(id) else History { first: current.edition }
      history.later.add(title.edition)
      state.histories.put(id, history)
    }
  }

  state.titles.put(id, title)
}
