import server/scenarios { day, kill, start, wait }
import ./scenes {
  check_in, disk_of, librarian, pack, publish, send, send_inventory, status_of, take_inventory,
  visit, visit_without_inventory, want, with_catalog,
}

with scenarios

test "only the stored inventory gives a school's free space" {
  with_catalog(() => {
    expect disk_of("a") is none
    take_inventory("a", 65)
    expect send_inventory("a", Clock.now() - day, [], 500) == "not_newer"
    expect send_inventory("a", Clock.now() + day, [], 500) == "dated_in_future"
    for bytes in ["-1", "1.5", "1000000000000001"] {
      body = "\{\"taken_at\":\"{Clock.now()}\",\"items\":[],\"free_bytes\":{bytes}}"
      expect librarian().post("/schools/a/inventory", body).status() == 400
    }

    expect disk_of("a") == (65, 65, 0)
    for bytes in [0, 1_000_000_000_000_000] {
      take_inventory("a", bytes)
      expect disk_of("a") == (bytes, bytes, 0)
    }

    take_inventory("a", none)
    expect disk_of("a") is none
  })
}

test "a school is short of all that it wants and hasn't confirmed, whatever the filter" {
  with_catalog(() => {
    want("a", ["bio", "chem", "dict"])
    scenes.set_reserve("a", 7)
    take_inventory("a", 25, [("dict", 1, true), ("bio", 1, false)])
    expect disk_of("a") == (25, 25, 32)
    expect librarian().get("/schools/a/status?status=confirmed").int_at("short_bytes") == 32
  })
}

test "an edition is promised once, at its own size, even if it's no longer current or wanted" {
  with_catalog(() => {
    scenes.request("a", "zoo", is_urgent: true)
    for (drive, days) in [("red", 5), ("blue", 1)] {
      expect send(drive, [("a", days)]).int_at("stops.0.installs") == 1
    }

    take_inventory("a", 60, [("zoo", 1, false)])
    expect disk_of("a") == (60, 10, 0)
    publish("zoo", 2, 15)
    expect disk_of("a") == (60, 10, 5)
    expect librarian().delete("/schools/a/requests/zoo").status() == 204
    take_inventory("a", 40)
    expect disk_of("a") == (40, 0, 10)
    take_inventory("a", 40, [("zoo", 1, true)])
    expect disk_of("a") == (40, 40, 0)
  })
}

test "a promise outlasts time, and any inventory that's from before its checked-in visit" {
  with_catalog(() => {
    want("a", ["zoo"])
    red = pack("red")
    wait(day * 400)
    take_inventory("a", 60)
    expect status_of("a", "zoo") == "overdue" and disk_of("a") == (60, 10, 0)

    _ = check_in(red, [])
    expect disk_of("a") == (60, 60, 0)

    // The drive turns up after all.
    wait(day)
    visited = Clock.now() - 1h
    expect send_inventory("a", visited - 1ms, [], 61) == "accepted"
    _ = check_in(red, [visit_without_inventory("a")])
    kill()
    start([])
    expect disk_of("a") == (61, 11, 0)

    _ = check_in(red, [visit("a", visited, [], 62)])
    expect disk_of("a") == (62, 62, 0)
  })
}
