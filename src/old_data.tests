// test/before_disks is a data folder from the last build that didn't plan for disks. School "a" has
// chem, and has requested bio, and zoo urgently. The red drive is taking both of those to it.
import server/scenarios
import ./scenes { disk_of, librarian, titles_in }

with scenarios

const marker: [u8] = embed "../test/before_disks/state.0"
const journal: [u8] = embed "../test/before_disks/state.1"
const journal_end: [u8] = embed "../test/before_disks/state.end"

fn with_old_data(scene: fn()) {
  files: List<(Str, [u8])> = [
    ("data/state.0", marker),
    ("data/state.1", journal),
    ("data/state.end", journal_end),
  ]
  scenes.with_server_on(files, scene)
}

test "an old trip keeps its order, has nothing without space, and makes promises" {
  with_old_data(() => {
    expect librarian().get("/schools/a").int_at("reserve_bytes") == 0
    expect disk_of("a") is none and scenes.status_of("a", "chem") == "confirmed"

    path = "/trips/{librarian().get("/drives/red").text_at("trip")}"
    expect librarian().get(path).int_at("stops.0.no_space") == 0
    told = librarian().get("{path}/stops/a")
    expect told.json_at("no_space") == "[]" and titles_in(told, "install") == ["bio", "zoo"]

    scenes.report("a", 85)
    expect disk_of("a") == (85, 5, 15)
  })
}

test "old data has no damage reports, and a copy in its inventory can be reported" {
  with_old_data(() => {
    expect not librarian().get("/schools/a/status").contains("damaged")
    expect librarian().post("/schools/a/damaged/chem", `{}`).status() == 200
    expect scenes.status_of("a", "chem") == "waiting"
  })
}
