// Helpers for the tests that run the real server on a simulated network, disk and clock.
import json
import server/scenarios { Reply, TestClient, as_user, wait }
import ./main

const librarian_token = "token-of-the-librarian-for-tests"

pub fn with_server(scene: fn()) { with_server_on([], scene) }

// The disk starts with these files.
pub fn with_server_on(files: [(Str, [u8])], scene: fn()) {
  scenarios.run(
    main.main,
    settings: ["LIBRARIAN_TOKENS=saraa:{librarian_token}"],
    files: files,
    scene,
  )
}

pub fn librarian() -> TestClient {
  as_user("saraa").with_header("authorization", "Bearer {librarian_token}")
}

fn key_holder(name: Str, key_json: Str) -> TestClient {
  token = librarian().post("/keys", key_json).text_at("token")
  as_user(name).with_header("authorization", "Bearer {token}")
}

pub fn courier(name: Str) -> TestClient {
  key_holder(name, json.object().put("name", name).put("role", "courier").finish())
}

pub fn teacher(name: Str, school: Str) -> TestClient {
  key_holder(
    name,
    json.object().put("name", name).put("role", "teacher").put("school", school).finish(),
  )
}

pub fn title_json(name: Str, edition: Int, bytes: Int) -> Text {
  json.object()
    .put("name", name)
    .put("edition", edition)
    .put("bytes", bytes)
    .put("sha256", edition.hex(64))
    .finish()
}

pub fn expect_refusal(reply: Reply, status: Int, code: Str) {
  expect reply.status() == status and reply.text_at("error") == code
}

pub fn publish(title: Str, edition: Int, bytes: Int) {
  expect librarian().put("/titles/{title}", title_json(title, edition, bytes)).status() == 200
}

pub fn add_collection(id: Str, titles: List<Text>) {
  body = json.object().put("name", id).put("titles", titles).finish()
  expect librarian().put("/collections/{id}", body).status() == 200
}

pub fn add_school(id: Str) {
  expect librarian().put("/schools/{id}", json.object().put("name", id).finish()).status() == 200
}

pub fn set_reserve(school: Str, bytes: Int) {
  body = json.object().put("name", school).put("reserve_bytes", bytes).finish()
  expect librarian().put("/schools/{school}", body).int_at("reserve_bytes") == bytes
}

fn urgency_json(is_urgent: Bool) -> Text { json.object().put("urgent", is_urgent).finish() }

pub fn assign(school: Str, collection: Str, is_urgent: Bool = false) {
  body = urgency_json(is_urgent)
  expect librarian().put("/schools/{school}/collections/{collection}", body).status() == 200
}

pub fn request(school: Str, title: Str, is_urgent: Bool) {
  body = urgency_json(is_urgent)
  expect librarian().put("/schools/{school}/requests/{title}", body).status() == 200
}

// Adds a school, and assigns it a collection of these titles.
pub fn want(school: Str, titles: List<Text>) {
  add_school(school)
  add_collection(school, titles)
  assign(school, school)
}

pub fn add_drive(id: Str, capacity: Int) {
  body = json.object().put("capacity", capacity).finish()
  expect librarian().put("/drives/{id}", body).status() == 200
}

// Runs a scene with some titles and drives, and the schools "a" and "b", which want nothing yet.
pub fn with_catalog(scene: fn()) {
  with_server(() => {
    for (title, bytes) in [("bio", 30), ("chem", 20), ("dict", 10), ("zoo", 50), ("huge", 150)] {
      publish(title, 1, bytes)
    }

    for drive in ["red", "blue", "green"] { add_drive(drive, 100) }
    add_drive("small", 30)
    for school in ["a", "b"] { add_school(school) }
    scene()
  })
}

data StopJson is json.Json { school: Text, in_days: Int }

// A route lists each school, and in how many days the drive gets there.
pub fn trip_json(drive: Str, route: [(Str, Int)]) -> Text {
  stops = route.map(((school, in_days)) => StopJson { school, in_days })
  json.object().put("drive", drive).put("route", stops).finish()
}

pub fn try_to_send(drive: Str, route: [(Str, Int)]) -> Reply {
  librarian().post("/trips", trip_json(drive, route))
}

pub fn send(drive: Str, route: [(Str, Int)]) -> Reply {
  trip = try_to_send(drive, route)
  expect trip.status() == 201
  trip
}

// Packs a drive for "a" alone, which it reaches today.
pub fn pack(drive: Str) -> Reply { send(drive, [("a", 0)]) }

// Returns the trip that a drive is out on.
pub fn trip_of(drive: Str) -> Reply {
  librarian().get("/trips/{librarian().get("/drives/{drive}").text_at("trip")}")
}

pub fn stop_path(trip: Reply, school: Str) -> Text { "/trips/{trip.text_at("id")}/stops/{school}" }

pub fn instructions(trip: Reply, school: Str = "a") -> Reply {
  librarian().get(stop_path(trip, school))
}

// Returns the `title` of each item in one of a reply's lists.
pub fn titles_in(reply: Reply, list: Str) -> List<Text> {
  List.filled_by(reply.int_at("{list}.size"), i => reply.text_at("{list}.{i}.title"))
}

pub fn status_of(school: Str, title: Str) -> Text {
  reply = librarian().get("/schools/{school}/status")
  at = titles_in(reply, "titles").find(title) else panic("the school doesn't need that title")
  reply.text_at("titles.{at}.status")
}

data ItemJson is json.Json { title: Text, edition: Int, complete: Bool }

data InventoryJson is json.Json { taken_at: Text, items: List<ItemJson>, free_bytes: Int? }

// Each item is a title, an edition and whether it's complete.
fn inventory_of(taken_at: Moment, items: [(Str, Int, Bool)], free_bytes: Int?) -> InventoryJson {
  listed = items.map(((title, edition, complete)) => ItemJson { title, edition, complete })
  InventoryJson { taken_at: "{taken_at}", items: listed, free_bytes }
}

// A visit's JSON.
pub fn visit(
  school: Str,
  taken_at: Moment,
  items: [(Str, Int, Bool)],
  free_bytes: Int? = none,
) -> Text {
  inventory = inventory_of(taken_at, items, free_bytes)
  json.object().put("school", school).put("inventory", inventory).finish()
}

pub fn visit_without_inventory(school: Str) -> Text { json.object().put("school", school).finish() }

pub fn try_to_send_inventory(
  school: Str,
  taken_at: Moment,
  items: [(Str, Int, Bool)],
  free_bytes: Int? = none,
) -> Reply {
  body = json.encode(inventory_of(taken_at, items, free_bytes))
  librarian().post("/schools/{school}/inventory", body)
}

// Sends an inventory without a trip, and returns its result.
pub fn send_inventory(
  school: Str,
  taken_at: Moment,
  items: [(Str, Int, Bool)],
  free_bytes: Int? = none,
) -> Text {
  try_to_send_inventory(school, taken_at, items, free_bytes).text_at("result")
}

// Has a new inventory accepted, at a time that's apart from the steps before and after it.
pub fn take_inventory(school: Str, free_bytes: Int?, items: [(Str, Int, Bool)] = []) {
  wait(1s)
  expect send_inventory(school, Clock.now(), items, free_bytes) == "accepted"
  wait(1s)
}

data DiskJson is json.Json { school: Text, free_bytes: Int?, room_bytes: Int?, short_bytes: Int? }
data OverviewJson is json.Json { items: List<DiskJson> }

// Returns a school's free, room and short bytes, on which both status routes have to agree.
pub fn disk_of(school: Str) -> (Int, Int, Int)? {
  reply = librarian().get("/schools/{school}/status")
  shown = json.decode<DiskJson>(reply.body)
  expect json.decode<OverviewJson>(librarian().get("/status").body).items.has(shown)
  if not reply.contains("_bytes") { return none }
  (reply.int_at("free_bytes"), reply.int_at("room_bytes"), reply.int_at("short_bytes"))
}

pub fn try_to_check_in(trip: Reply, visits: List<Text>) -> Reply {
  librarian().post("/trips/{trip.text_at("id")}/check-in", `{"visits":[` + visits.join(",") + `]}`)
}

pub fn check_in(trip: Reply, visits: List<Text>) -> Reply {
  reply = try_to_check_in(trip, visits)
  expect reply.status() == 200
  reply
}

pub fn try_to_report(by: TestClient, school: Str = "a", title: Str = "bio") -> Reply {
  by.post("/schools/{school}/damaged/{title}", `{}`)
}
