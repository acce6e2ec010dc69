// The routes for collections, which are named sets of titles.
import error
import json { Json }
import server/http { Request, Response, SignedIn }
import server/verbs { Verbs }
import ./access { Librarian }
import ./catalog { Collection }
import ./names { Id, Name }
import ./paging { Page, Wanted }
import ./state { database }

pub fn add_routes(edit router: http.Router<Text>) {
  router.read("GET /collections", list)
  router.read("GET /collections/:id", show)
  router.with(
    http.Options { max_body: 1 << 20 },
    group => group.write("PUT /collections/:id", save),
  )
}

data CollectionInput is Json { name: Name, titles: List<Id> }
data CollectionView is Json { id: Text, name: Text, titles: List<Text> }
data CollectionSummary is Json { id: Text, name: Text, title_count: Int }

fn view(id: Str, collection: Collection) -> CollectionView {
  CollectionView { id, name: collection.name, titles: collection.titles }
}

fn list(_: SignedIn<Text>, request: Request, wanted: Wanted) -> Page<CollectionSummary> {
  database.read(request, state => {
    paging.reply(state.collections.all().page(wanted.from, wanted.limit, (id, collection) => {
      CollectionSummary { id, name: collection.name, title_count: collection.titles.size }
    }))
  })
}

fn show(_: SignedIn<Text>, request: Request, id: Id) -> CollectionView {
  database.read(request, state => view(id, error.found(state.collections.get(id))))
}

// Adds a collection, or replaces its name and titles.
fn save(caller: Librarian, request: Request, id: Id, input: CollectionInput) -> Response {
  database.write(request, caller, (state, _) => {
    var titles = Set<Text>()
    for at, title in input.titles {
      if not state.titles.has(title) { fail names.unknown("titles[{at}]") }
      titles.add(title)
    }

    collection = Collection { name: input.name, titles: titles.keys() }
    state.collections.put(id, collection)
    http.json_of(200, view(id, collection))
  })
}
