import tasks
import server/scenarios { Reply, day, kill, start, wait }
import ./scenes {
  add_collection, add_drive, assign, courier, expect_refusal, instructions, librarian, publish,
  request, send, status_of, stop_path, titles_in, try_to_send, want, with_server,
}

with scenarios

test "a drive takes the urgent title and then the shared one, once, and says what's left out" {
  with_server(() => {
    for (title, bytes) in [("atlas", 30), ("exam", 40), ("films", 101), ("math", 50)] {
      publish(title, 1, bytes)
    }

    want("tsengel", ["atlas", "math", "films"])
    want("ulaanhus", ["math"])
    expect librarian().put("/schools/ulaanhus/requests/exam", `{"urgent":true}`).status() == 200
    add_drive("red", 100)

    trip = send("red", [("tsengel", 2), ("ulaanhus", 5)])
    expect titles_in(trip, "contents") == ["exam", "math"] and trip.int_at("used_bytes") == 90
    expect titles_in(trip, "left_out") == ["atlas", "films"]
    expect trip.text_at("left_out.0.reason") == "no_room"
    expect trip.text_at("left_out.1.reason") == "larger_than_drive"

    bat = courier("bat")
    expect bat.get("/trips/{trip.text_at("id")}").body == trip.body
    expect titles_in(bat.get(stop_path(trip, "tsengel")), "install") == ["math"]
    expect titles_in(bat.get(stop_path(trip, "ulaanhus")), "install") == ["exam", "math"]
    expect bat.get(stop_path(trip, "elsewhere")).status() == 404
    expect bat.get("/trips").text_at("items.0.id") == bat.get("/drives/red").text_at("trip")
  })
}

test "each stop installs its own urgent titles first, and each part by id" {
  scenes.with_catalog(() => {
    add_drive("red", 110)
    for school in ["a", "b"] { want(school, ["zoo", "dict", "chem", "bio"]) }
    for title in ["zoo", "chem"] { request("a", title, is_urgent: true) }
    trip = send("red", [("a", 0), ("b", 0)])
    kill()
    start([])
    expect titles_in(instructions(trip, "a"), "install") == ["chem", "zoo", "bio", "dict"]
    expect titles_in(instructions(trip, "b"), "install") == ["bio", "chem", "dict", "zoo"]
  })
}

test "a stop installs, deletes, checks its clock and then takes an inventory" {
  with_server(() => {
    want("tsengel", [])
    add_drive("red", 100)
    told = instructions(send("red", [("tsengel", 2)]), "tsengel")
    expect told.int_at("steps.size") == 5
    expect told.text_at("steps.0")
      == "Install each file in `install` unless the copy here matches its sha256, first deleting a bad copy of that same edition, and check it afterwards."
    expect told.text_at("steps.1").starts_with("Delete each edition in `remove`")
    expect told.text_at("steps.2")
      == "Delete each file in `discard`, but only if it's still incomplete here."
    expect told.text_at("steps.3")
      == "Check this server's date and time, and correct them if they're wrong."
    expect told.text_at("steps.4")
      == "Take an inventory last, with the disk's free space, and save it on the drive."
  })
}

test "if a drive is never heard of again, its title is sent again when it's overdue" {
  with_server(() => {
    publish("math", 1, 50)
    want("tsengel", ["math"])
    for drive in ["red", "green", "blue"] { add_drive(drive, 100) }
    _ = send("red", [("tsengel", 2)])
    expect status_of("tsengel", "math") == "in_transit"

    wait(day * 31)
    expect status_of("tsengel", "math") == "probably_delivered"
    expect titles_in(send("green", [("tsengel", 1)]), "contents").is_empty()

    wait(day)
    expect status_of("tsengel", "math") == "overdue"
    expect titles_in(send("blue", [("tsengel", 1)]), "contents") == ["math"]
    expect librarian().get("/trips").text_at("items.0.drive") == "blue"
  })
}

test "a title that always fails to install is sent every time, and keeps another off the drive" {
  scenes.with_catalog(() => {
    request("a", "bio", is_urgent: true)
    request("a", "chem", is_urgent: false)
    for _ in 0..3 {
      small = scenes.pack("small")
      expect titles_in(small, "contents") == ["bio"] and titles_in(small, "left_out") == ["chem"]
      expect small.text_at("left_out.0.reason") == "no_room"
      wait(1s)
      _ = scenes.check_in(small, [scenes.visit("a", Clock.now(), [("bio", 1, false)])])
      wait(1s)
    }
  })
}

test "a drive that's out can't be packed again or made smaller" {
  with_server(() => {
    want("tsengel", [])
    add_drive("red", 100)
    _ = send("red", [("tsengel", 2)])
    expect_refusal(try_to_send("red", [("tsengel", 2)]), 409, "drive_is_out")
    expect_refusal(librarian().put("/drives/red", `{"capacity":1}`), 409, "drive_is_out")
    add_drive("red", 100)
  })
}

test "a route has known schools, once each and in order, within half a year" {
  with_server(() => {
    for school in ["a", "b"] { want(school, []) }
    add_drive("red", 100)
    expect try_to_send("blue", [("a", 1)]).text_at("field") == "drive"
    expect try_to_send("red", []).text_at("field") == "route"
    expect try_to_send("red", [("a", 1), ("c", 2)]).text_at("field") == "route[1].school"
    expect try_to_send("red", [("a", 1), ("a", 2)]).text_at("field") == "route[1].school"
    expect try_to_send("red", [("a", 2), ("b", 1)]).text_at("field") == "route[1].in_days"
    expect try_to_send("red", [("a", 181)]).text_at("field") == "route[0].in_days"
    _ = send("red", [("a", 180), ("b", 180)])
  })
}

test "when drives are packed at once, each leaves once, and only one takes the title" {
  with_server(() => {
    publish("math", 1, 50)
    want("tsengel", ["math"])
    drives: List<Text> = ["red", "red", "blue"]
    for drive in drives { add_drive(drive, 100) }
    replies =
      simulate(only: [], () => tasks.map_index(3, i => try_to_send(drives[i], [("tsengel", 2)])))
    expect replies.map(reply => reply.status()).sorted() == [201, 201, 409]
    expect replies.count(reply => reply.status() == 201 and reply.int_at("contents.size") == 1) == 1
  })
}

// Makes a change while the red drive is being packed. Returns the trip if it was saved after the
// change, and so has to reflect it.
fn pack_during(make_change: concurrent fn()) -> Reply? {
  (trip, trips_seen) = simulate(only: [], () => {
    tasks.all(() => send("red", [("tsengel", 2)]), () => count_trips_after(make_change))
  })

  if trips_seen == 0 { trip } else { none }
}

fn count_trips_after(make_change: fn()) -> Int {
  make_change()
  librarian().get("/trips").int_at("items.size")
}

type Way = request | assignment | collection

test "a title that becomes urgent while a drive is being packed doesn't lose its place" {
  way = each(Way.all)
  with_server(() => {
    for title in ["atlas", "exam"] { publish(title, 1, 60) }
    want("tsengel", ["atlas"])
    add_collection("exams", ["exam"])
    add_collection("pressing", [])
    assign("tsengel", "pressing", is_urgent: true)
    add_drive("red", 100)

    later = pack_during(() => match way {
      :request => request("tsengel", "exam", is_urgent: true)
      :assignment => assign("tsengel", "exams", is_urgent: true)
      :collection => add_collection("pressing", ["exam"])
    })

    if later is some(trip) { expect titles_in(trip, "contents") == ["exam"] }
  })
}

test "an edition that's published while a drive is being packed is the one that it takes" {
  with_server(() => {
    publish("math", 1, 50)
    want("tsengel", ["math"])
    add_drive("red", 100)
    if pack_during(() => publish("math", 2, 50)) is some(trip) {
      expect trip.int_at("contents.0.edition") == 2
    }
  })
}

test "a copy that's reported damaged while a drive is being packed goes on that drive" {
  scenes.with_catalog(() => {
    want("tsengel", ["bio"])
    scenes.take_inventory("tsengel", none, [("bio", 1, true)])
    later = pack_during(() => _ = scenes.try_to_report(librarian(), "tsengel"))
    if later is some(trip) { expect titles_in(trip, "contents") == ["bio"] }
  })
}

type Squeeze = inventory | reserve

test "a disk that gets fuller while a drive is being packed isn't overfilled" {
  squeeze = each(Squeeze.all)
  scenes.with_catalog(() => {
    want("tsengel", ["dict", "zoo"])
    scenes.take_inventory("tsengel", 60)
    taken_at = Clock.now()
    later = pack_during(() => match squeeze {
      :inventory => expect scenes.send_inventory("tsengel", taken_at, [], 59) == "accepted"
      :reserve => scenes.set_reserve("tsengel", 1)
    })

    if later is some(trip) { expect titles_in(trip, "contents") == ["dict"] }
  })
}

test "a title isn't let off taking room because of a capacity that has just been raised" {
  scenes.with_catalog(() => {
    want("tsengel", ["huge"])
    scenes.take_inventory("tsengel", 149)
    later = pack_during(() => _ = librarian().put("/drives/red", `{"capacity":150}`))
    if later is some(trip) {
      expect trip.int_at("stops.0.installs") == 0 and trip.int_at("stops.0.no_space") == 1
    }
  })
}

test "when drives are packed at once, they don't both take a school's room" {
  scenes.with_catalog(() => {
    // Alone, the small drive would take bio, since zoo is too large for it, and red would take zoo.
    want("a", ["bio"])
    request("a", "zoo", is_urgent: true)
    scenes.take_inventory("a", 60)
    drives = ["small", "red"]
    trips = simulate(only: [], () => tasks.map_index(2, i => send(drives[i], [("a", 2)])))
    expect trips.sum(trip => trip.int_at("stops.0.installs")) == 1
  })
}
