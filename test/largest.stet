// Runs the built server at its limits: a full catalog with the longest ids, and the longest route,
// whose schools each have every collection and the largest inventory. Then it kills the server, and
// checks that the trip is really on the disk. Last, it packs for schools whose disks are full,
// for one that has reported every title damaged, and for one that has only partial files.
import error
import exec
import json { Json }
import settings
import tasks
import web

const token = "token-of-the-librarian-for-tests"
const title_count = 5_000
const collection_count = 100
const stop_count = 30
const item_count = 20_000
const last_edition = 1_000_000_000
const catalog_bytes = 1_000_000_000_000_000

data StopJson is Json { school: Text, in_days: Int }
data ItemJson is Json { title: Text, edition: Int, complete: Bool }
data InventoryJson is Json { taken_at: Moment, items: List<ItemJson>, free_bytes: Int }
data VisitJson is Json { school: Text, inventory: InventoryJson? }

// Starts the server, and waits until it says that it's ready.
fn start() -> exec.Child {
  program = settings.program("PROGRAM") else panic("PROGRAM isn't set")
  options = exec.Start {
    output: :pipe,
    error: :inherit,
    overrides: exec.any_environment(),
    env: [exec.Variable { name: "LIBRARIAN_TOKENS", value: "saraa:{token}" }],
  }

  :started(server) = exec.start(program, options) else panic("the server didn't start")
  if Exec.stream(server, :output)?.next() is none { panic("the server didn't start") }
  server
}

fn long_id(number: Int) -> Text { number.zero_pad(64) }

fn put(api: web.Client, path: Url, body: Str) {
  _ = api.request(path, web.Request { method: "PUT", body: :bytes("application/json", body) })
}

fn timed(what: Str, call: fn() -> json.Tree fails error.Error) -> json.Tree {
  began = Clock.monotonic()
  reply = call()
  Console.print("{what}: {Clock.monotonic() - began}")
  reply
}

fn check(what: Str, found: Int, expected: Int) {
  if found != expected { panic("{what}: found {found}, but expected {expected}") }
}

fn set_up(api: web.Client) {
  title = json.object()
    .put("name", "ө".repeat(200))
    .put("edition", last_edition)
    .put("bytes", 200_000_000_000)
    .put("sha256", "0".repeat(64))
    .finish()
  _ = tasks.map_index(title_count, i => put(api, "/titles/{long_id(i)}", title))

  collection =
    json.object().put("name", "All").put("titles", List.filled_by(title_count, long_id)).finish()
  for i in 0..collection_count { put(api, "/collections/{long_id(i)}", collection) }

  _ = tasks.map_index(stop_count, school => {
    put(api, "/schools/{long_id(school)}", `{"name":"School"}`)
    for i in 0..collection_count {
      put(api, "/schools/{long_id(school)}/collections/{long_id(i)}", `{}`)
    }
  })

  put(api, "/drives/red", `{"capacity":1000000000000000}`)
}

fn pack(api: web.Client) -> json.Tree {
  route = List.filled_by(stop_count, i => StopJson { school: long_id(i), in_days: i })
  body = json.object().put("drive", "red").put("route", route).finish()
  timed("pack", () => api.post_json<json.Tree>("/trips", body))
}

// A request that arrives meanwhile has the route planned again, inside the change that saves it.
fn pack_during_request(api: web.Client) -> json.Tree {
  (trip, _) = tasks.all(() => pack(api), () => request_soon(api))
  trip
}

fn request_soon(api: web.Client) {
  _ = tasks.sleep(200ms)
  put(api, "/schools/{long_id(0)}/requests/{long_id(1)}", `{"urgent":true}`)
}

// It has old editions of one title, which makes for the most removals.
fn largest_inventory(free_bytes: Int) -> InventoryJson {
  items = List.filled_by(item_count, i => {
    ItemJson { title: long_id(0), edition: last_edition - 1 - i, complete: true }
  })

  InventoryJson { taken_at: Clock.now(), items, free_bytes }
}

// This takes several check-ins of nearly 16 MiB. Each school has just enough room for the catalog.
fn check_in(api: web.Client, trip: Str) {
  inventory = largest_inventory(catalog_bytes)
  for first in 0..stop_count by 7 {
    count = min(7, stop_count - first)
    visits = List.filled_by(count, i => VisitJson { school: long_id(first + i), inventory })
    body = json.object().put("visits", visits).finish()
    _ = timed("check in", () => api.post_json<json.Tree>("/trips/{trip}/check-in", body))
  }
}

fn send_inventory(api: web.Client, school: Int, inventory: InventoryJson) -> json.Tree {
  api.post_json<json.Tree>("/schools/{long_id(school)}/inventory", json.encode(inventory))
}

// One school still fills the drive, and no title has space at the others. That's the largest trip
// that can be saved, since a title takes more bytes in `no_space` than in `install`.
fn pack_for_full_disks(api: web.Client) {
  stray = ItemJson { title: "x".repeat(790), edition: 1, complete: true }
  strays = InventoryJson {
    taken_at: Clock.now(),
    items: List.filled(item_count, stray),
    free_bytes: 0,
  }

  answer = timed("inventory of nearly 16 MiB", () => send_inventory(api, 1, strays))
  check("unknown items", answer.at("unknown_items").int(), item_count)

  for school in 1..stop_count { _ = send_inventory(api, school, largest_inventory(0)) }
  trip = pack_during_request(api)
  check("titles packed", trip.at("contents").items().count(), title_count)
  id = trip.at("id").text()
  told = timed("instructions", () => api.get_json<json.Tree>("/trips/{id}/stops/{long_id(1)}"))
  check("no space", told.at("no_space").items().count(), title_count)
  check("removals", told.at("remove").items().count(), item_count - 1)
  check_in(api, id)
}

// The school has the last four editions of each title. Two are removed, and the third has to stay.
fn pack_for_damaged_copies(api: web.Client) {
  items = List.filled_by(item_count, i => {
    ItemJson { title: long_id(i / 4), edition: last_edition - i % 4, complete: true }
  })

  inventory = InventoryJson { taken_at: Clock.now(), items, free_bytes: catalog_bytes }
  _ = send_inventory(api, 0, inventory)
  _ = tasks.map_index(title_count, i => {
    api.post_json<json.Tree>("/schools/{long_id(0)}/damaged/{long_id(i)}", `{}`)
  })

  status = timed("status", () => api.get_json<json.Tree>("/schools/{long_id(0)}/status"))
  damaged = status.at("titles").items().filter(it => it.at("damaged").bool())
  check("damaged", damaged.size, title_count)
  id = pack_during_request(api).at("id").text()
  told = timed("instructions", () => api.get_json<json.Tree>("/trips/{id}/stops/{long_id(0)}"))
  check("installs", told.at("install").items().count(), title_count)
  check("removals", told.at("remove").items().count(), 2 * title_count)

  repaired = InventoryJson { ..inventory, taken_at: Clock.now() }
  _ = timed("inventory with reports", () => send_inventory(api, 0, repaired))
  check("confirmed with no visit", count_confirmed(api), 0)
  visits = List.filled(100, VisitJson { school: long_id(0), inventory: none })
  path: Url = "/trips/{id}/check-in"
  _ = timed(
    "100 visits with reports",
    () => api.post_json<json.Tree>(path, json.object().put("visits", visits).finish()),
  )
  _ = send_inventory(api, 0, InventoryJson { ..inventory, taken_at: Clock.now() })
  check("confirmed after the repair", count_confirmed(api), title_count)
}

fn count_confirmed(api: web.Client) -> Int {
  api.get_json<json.Tree>("/schools/{long_id(0)}/status").at("counts").at("confirmed").int()
}

// One school will do, since each discard takes the place of a removal, which is larger.
fn pack_for_partial_files(api: web.Client) {
  var inventory = largest_inventory(0)
  for i in 0..title_count {
    inventory.items[i] = ItemJson { title: long_id(i), edition: last_edition, complete: false }
  }

  _ = send_inventory(api, 1, inventory)
  id = pack(api).at("id").text()
  told = timed("instructions", () => api.get_json<json.Tree>("/trips/{id}/stops/{long_id(1)}"))
  check("discards", told.at("discard").items().count(), title_count)
}

fn main() {
  url = settings.url("URL") else panic("URL isn't set")
  api = web.Client { site: web.site(url), auth: web.bearer_from_secret(token, url), timeout: 60s }
  var server = start()
  set_up(api)
  check_in(api, pack(api).at("id").text())

  trip = pack_during_request(api)
  check("titles packed", trip.at("contents").items().count(), title_count)
  check("bytes packed", trip.at("used_bytes").int(), 1_000_000_000_000_000)
  overview = timed("overview", () => api.get_json<json.Tree>("/status"))
  check("schools", overview.at("items").items().count(), stop_count)

  _ = exec.stop(server, :kill, 0s)
  server = start()
  (id, last) = (trip.at("id").text(), long_id(stop_count - 1))
  told = timed("instructions", () => api.get_json<json.Tree>("/trips/{id}/stops/{last}"))
  check("installs", told.at("install").items().count(), title_count)
  check("removals", told.at("remove").items().count(), item_count - 1)
  status = timed("status", () => api.get_json<json.Tree>("/schools/{last}/status"))
  check("in transit", status.at("counts").at("in_transit").int(), title_count)
  check("room", status.at("room_bytes").int(), 0)
  check_in(api, id)
  pack_for_full_disks(api)
  pack_for_damaged_copies(api)
  pack_for_partial_files(api)

  if exec.stop(server, :term, 20s) is not :exited(0) { panic("the server didn't stop cleanly") }
}
