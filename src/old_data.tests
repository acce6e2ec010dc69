import server/scenarios
import ./scenes { disk_of, instructions, librarian, pack, titles_in, trip_of }

with scenarios

// test/before_disks is a data folder from the last build that didn't plan for disks. School "a" has
// chem, and has requested bio, and zoo urgently. The red drive is taking both of those to it.
const before_disks = embed "../test/before_disks/"

// test/before_repairs is from the last build in which any later inventory ended a report. School
// "a" has bio, whose report ended that way, and chem, whose report stands. It has part of zoo, and
// the red drive's stop has no space for chem or zoo.
const before_repairs = embed "../test/before_repairs/"

fn with_old_data(folder: [(Str, [u8])], scene: fn()) {
  paths = folder.map(((name, _)) => "data/{name}")
  var files = List<(Str, [u8])>()
  for at, path in paths { files.push((path, folder[at].1)) }
  scenes.with_server_on(files, scene)
}

test "an old trip keeps its order, has nothing without space, and makes promises" {
  with_old_data(before_disks, () => {
    expect librarian().get("/schools/a").int_at("reserve_bytes") == 0
    expect disk_of("a") is none and scenes.status_of("a", "chem") == "confirmed"

    red = trip_of("red")
    expect red.int_at("stops.0.no_space") == 0
    told = instructions(red)
    expect told.json_at("no_space") == "[]" and titles_in(told, "install") == ["bio", "zoo"]

    scenes.take_inventory("a", 85)
    expect disk_of("a") == (85, 5, 15)
  })
}

test "old data has no damage reports, and a copy in its inventory can be reported" {
  with_old_data(before_disks, () => {
    expect not librarian().get("/schools/a/status").contains("damaged")
    expect scenes.try_to_report(librarian(), "a", "chem").status() == 200
    expect scenes.status_of("a", "chem") == "waiting"
  })
}

test "an old report that had ended stays so, and one that stood waits for its repair" {
  with_old_data(before_repairs, () => {
    items: List<(Str, Int, Bool)> = [("bio", 1, true), ("chem", 1, true)]
    for _ in 0..3 {
      expect scenes.status_of("a", "bio") == "confirmed"
      expect scenes.status_of("a", "chem") == "waiting"
      scenes.take_inventory("a", none, items)
    }

    scenes.add_drive("blue", 100)
    blue = pack("blue")
    _ = scenes.check_in(blue, [scenes.visit("a", Clock.now(), items)])
    for title in ["bio", "chem"] { expect scenes.status_of("a", title) == "confirmed" }
  })
}

test "an old trip discards nothing, and the next one does" {
  with_old_data(before_repairs, () => {
    red = instructions(trip_of("red"))
    expect titles_in(red, "no_space") == ["chem", "zoo"] and red.json_at("discard") == "[]"

    scenes.add_drive("blue", 100)
    blue = instructions(pack("blue"))
    expect titles_in(blue, "install") == ["chem"] and titles_in(blue, "discard") == ["zoo"]
  })
}
