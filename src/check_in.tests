import server/scenarios { Reply, day, kill, start, wait }
import ./scenes {
  add_drive, check_in, expect_refusal, instructions, librarian, pack, publish, send, send_inventory,
  status_of, titles_in, try_to_check_in, visit, visit_without_inventory, want, with_server,
}

with scenarios

// Two schools want edition 2 of one title, and there are two drives.
fn with_schools(scene: fn()) {
  with_server(() => {
    publish("math", 2, 50)
    for school in ["tsengel", "ulaanhus"] { want(school, ["math"]) }
    for drive in ["red", "blue"] { add_drive(drive, 100) }
    scene()
  })
}

test "an old edition is removed only on the trip after its replacement is confirmed" {
  with_schools(() => {
    first = send("red", [("tsengel", 1)])
    wait(day)
    _ = check_in(first, [visit("tsengel", Clock.now(), [("math", 1, true), ("math", 2, false)])])
    expect status_of("tsengel", "math") == "overdue"

    second = send("red", [("tsengel", 1)])
    expect titles_in(instructions(second, "tsengel"), "install") == ["math"]
    expect titles_in(instructions(second, "tsengel"), "remove").is_empty()
    wait(day)
    _ = check_in(second, [visit("tsengel", Clock.now(), [("math", 1, true), ("math", 2, true)])])
    expect status_of("tsengel", "math") == "confirmed"

    last = instructions(send("red", [("tsengel", 1)]), "tsengel")
    expect titles_in(last, "install").is_empty()
    expect last.json_at("remove") == `[{"title":"math","edition":1,"replaced_by":2}]`

    publish("math", 3, 50)
    expect status_of("tsengel", "math") == "waiting"
  })
}

test "a removal is held back while the newest inventory shows its replacement broken" {
  with_schools(() => {
    (fast, slow) = (send("red", [("tsengel", 1)]), send("blue", [("tsengel", 2)]))
    wait(day * 9)
    items: List<(Str, Int, Bool)> = [("math", 1, true), ("math", 2, true)]
    _ = check_in(fast, [visit("tsengel", Clock.now() - day * 8, items)])
    next = send("red", [("tsengel", 5)])
    removal = `[{"title":"math","edition":1,"replaced_by":2}]`
    expect instructions(next, "tsengel").json_at("remove") == removal

    broken: List<(Str, Int, Bool)> =
      each([("math", 1, true), ("math", 2, false)], [("math", 1, true)])
    _ = check_in(slow, [visit("tsengel", Clock.now() - day * 7, broken)])
    expect instructions(next, "tsengel").json_at("remove") == "[]"

    _ = check_in(slow, [visit("tsengel", Clock.now(), items)])
    expect instructions(next, "tsengel").json_at("remove") == removal
  })
}

test "a slow drive's older inventory doesn't replace a newer one" {
  with_schools(() => {
    (slow, fast) = (send("red", [("tsengel", 1)]), send("blue", [("tsengel", 2)]))
    wait(day * 20)
    _ = check_in(fast, [visit("tsengel", Clock.now() - day * 18, [("math", 2, true)])])
    late = check_in(slow, [visit("tsengel", Clock.now() - day * 19, [])])
    expect late.text_at("inventories.0.result") == "not_newer"
    expect status_of("tsengel", "math") == "confirmed"
  })
}

test "of two inventories in one check-in, the later is kept, under the time that it was taken" {
  with_schools(() => {
    trip = send("red", [("tsengel", 1)])
    wait(day * 9)
    taken_at = Moment.from_ms(Clock.now().ms()) - day * 5
    visits: List<Text> = [
      visit("tsengel", taken_at - 1ms, [("math", 2, true)]),
      visit("tsengel", taken_at, [("math", 2, false)]),
    ]
    _ = check_in(trip, each(visits, visits.reversed()))
    expect librarian().get("/schools/tsengel/status").text_at("inventory_taken_at") == "{taken_at}"
    expect status_of("tsengel", "math") == "overdue"
  })
}

test "a title that a newer inventory no longer has is sent again" {
  with_schools(() => {
    for is_there in [true, false] {
      trip = send("red", [("tsengel", 1)])
      wait(day)
      _ = check_in(trip, [visit("tsengel", Clock.now(), [("math", 2, is_there)])])
    }

    expect titles_in(send("red", [("tsengel", 1)]), "contents") == ["math"]
  })
}

test "an inventory from the future is refused, and the rest of the check-in counts" {
  with_schools(() => {
    trip = send("red", [("tsengel", 1), ("ulaanhus", 2)])
    wait(day * 2)
    reply = check_in(trip, [
      visit("tsengel", Clock.now() + day * 3650, [("math", 2, true)]),
      visit("ulaanhus", Clock.now(), [("math", 2, true)]),
    ])
    expect reply.text_at("inventories.0.result") == "dated_in_future"
    expect status_of("tsengel", "math") == "probably_delivered"
    expect status_of("ulaanhus", "math") == "confirmed"
  })
}

test "an inventory from this very millisecond isn't from the future" {
  with_schools(() => {
    trip = send("red", [("tsengel", 1)])
    taken_at = Moment.from_ms(Clock.now().ms()) + 999us
    _ = check_in(trip, [visit("tsengel", taken_at, [("math", 2, true)])])
    expect status_of("tsengel", "math") == "confirmed"
  })
}

test "a skipped school is overdue, and one visited without an inventory probably has the title" {
  with_schools(() => {
    trip = send("red", [("tsengel", 5), ("ulaanhus", 6)])
    expect check_in(trip, [visit_without_inventory("tsengel")]).json_at("skipped") == `["ulaanhus"]`
    expect status_of("tsengel", "math") == "probably_delivered"
    expect status_of("ulaanhus", "math") == "overdue"
  })
}

test "a lost drive that turns up still counts, and doesn't end its successor's trip" {
  with_schools(() => {
    lost = send("red", [("tsengel", 1)])
    wait(day * 2)
    _ = check_in(lost, [])
    next = send("red", [("tsengel", 1)])
    _ = check_in(lost, [visit("tsengel", Clock.now() - day, [("math", 2, true)])])
    expect status_of("tsengel", "math") == "confirmed"
    expect librarian().get("/drives/red").text_at("trip") == next.text_at("id")
    expect check_in(lost, []).int_at("skipped.size") == 0
  })
}

test "a detour's inventory counts, but its unpublished editions replace nothing" {
  with_schools(() => {
    items: List<(Str, Int, Bool)> = [("math", 2, true), ("math", 3, true), ("Наадам.mp4", 1, true)]
    reply = check_in(send("red", [("tsengel", 1)]), [visit("ulaanhus", Clock.now(), items)])
    expect reply.int_at("inventories.0.unknown_items") == 2
    expect status_of("ulaanhus", "math") == "confirmed"
    expect send("red", [("ulaanhus", 1)]).int_at("stops.0.removals") == 0
  })
}

test "an edition whose number the catalog skipped replaces nothing" {
  with_schools(() => {
    publish("math", 4, 50)
    items: List<(Str, Int, Bool)> = [("math", 2, true), ("math", 3, true)]
    reply = check_in(send("red", [("tsengel", 1)]), [visit("tsengel", Clock.now(), items)])
    expect instructions(send("red", [("tsengel", 1)]), "tsengel").json_at("remove") == "[]"
    expect reply.int_at("inventories.0.unknown_items") == 1
  })
}

test "every edition that was published still counts once it's superseded, even after a crash" {
  with_schools(() => {
    for edition in [4, 4, 6] { publish("math", edition, 50) }
    kill()
    start([])

    items = List<(Str, Int, Bool)>.filled_by(5, i => ("math", i + 1, true))
    _ = check_in(send("red", [("tsengel", 1)]), [visit("tsengel", Clock.now(), items)])
    expect instructions(send("red", [("tsengel", 1)]), "tsengel").json_at("remove")
      == `[{"title":"math","edition":1,"replaced_by":4},{"title":"math","edition":2,"replaced_by":4}]`
  })
}

test "a check-in that names an unknown school saves nothing" {
  with_schools(() => {
    trip = send("red", [("tsengel", 1)])
    visits: List<Text> = [
      visit("tsengel", Clock.now(), [("math", 2, true)]),
      visit_without_inventory("x"),
    ]
    expect_refusal(try_to_check_in(trip, visits), 400, "unknown_id")
    expect status_of("tsengel", "math") == "in_transit"
    expect librarian().post("/trips/x/check-in", `{"visits":[]}`).status() == 404
  })
}

const both_editions: List<(Str, Int, Bool)> = [("math", 1, true), ("math", 2, true)]

// Gives the scene the red and blue trips to school "a", and a time that's two seconds ahead.
fn with_fast_clock(scene: fn(Reply, Reply, Moment)) {
  with_server(() => {
    publish("math", 2, 50)
    want("a", ["math"])
    scenes.add_school("b")
    for drive in ["red", "blue"] { add_drive(drive, 100) }
    (red, blue) = (pack("red"), pack("blue"))
    scene(red, blue, Moment.from_ms(Clock.now().ms()) + 2s)
  })
}

fn result_of(trip: Reply, school: Str, taken_at: Moment, items: [(Str, Int, Bool)]) -> Text {
  check_in(trip, [visit(school, taken_at, items)]).text_at("inventories.0.result")
}

test "a time that was refused stays refused for its school, on any trip and after a restart" {
  with_fast_clock((red, blue, ahead) => {
    expect result_of(red, "a", ahead, both_editions) == "dated_in_future"
    wait(1s)
    true_time = ahead - 1500ms
    expect result_of(blue, "a", true_time, [("math", 1, true), ("math", 2, false)]) == "accepted"

    wait(2s)
    expect result_of(red, "a", ahead, both_editions) == "dated_in_future"
    expect librarian().get("/schools/a/status").text_at("inventory_taken_at") == "{true_time}"
    expect status_of("a", "math") == "overdue"
    third = pack("red")
    expect titles_in(third, "contents") == ["math"]
    expect instructions(third).json_at("remove") == "[]"

    kill()
    start([])
    expect result_of(third, "a", ahead + 400us, []) == "dated_in_future"

    expect result_of(third, "b", ahead, both_editions) == "accepted"
    expect result_of(third, "a", ahead + 1ms, both_editions) == "accepted"
    expect status_of("a", "math") == "confirmed"
    expect result_of(third, "a", ahead, both_editions) == "dated_in_future"
  })
}

test "a time that was refused doesn't date a visit, even once it has passed" {
  with_fast_clock((red, blue, ahead) => {
    expect result_of(blue, "a", ahead, both_editions) == "dated_in_future"
    wait(3s)
    expect result_of(red, "a", ahead, both_editions) == "dated_in_future"
    expect result_of(blue, "a", ahead + 500ms, [("math", 1, true)]) == "accepted"
    expect status_of("a", "math") == "probably_delivered"
  })
}

test "a check-in that's rejected as a whole refuses no time" {
  with_fast_clock((red, _, ahead) => {
    visits: List<Text> = [visit("a", ahead, both_editions), visit_without_inventory("x")]
    expect_refusal(try_to_check_in(red, visits), 400, "unknown_id")
    wait(3s)
    expect result_of(red, "a", ahead, both_editions) == "accepted"
  })
}

test "the earliest and the latest times are judged the same after a restart" {
  with_fast_clock((red, _, _) => {
    (earliest, latest) = ("-016298-09-08T13:14:56.576999Z", "+020237-04-25T10:45:03.423487Z")
    visits = [earliest, latest].map(time => {
      `{"school":"a","inventory":{"items":[],"taken_at":"` + time + `"}}`
    })

    for first_result in ["accepted", "not_newer"] {
      reply = check_in(red, visits)
      expect reply.text_at("inventories.0.result") == first_result
      expect reply.text_at("inventories.1.result") == "dated_in_future"
      kill()
      start([])
    }
  })
}

test "a courier or a librarian sends a known school's inventory without a trip" {
  with_schools(() => {
    body = `{"taken_at":"2027-01-01T00:00:00Z","items":[`
      + `{"title":"math","edition":2,"complete":true},{"title":"x","edition":1,"complete":true}]}`
    path = "/schools/tsengel/inventory"
    expect scenes.teacher("oyuna", "tsengel").post(path, body).status() == 403
    expect librarian().post("/schools/x/inventory", body).status() == 404
    expect status_of("tsengel", "math") == "waiting"

    reply = scenes.courier("bat").post(path, body)
    expect reply.status() == 200
    expect reply.body == `{"school":"tsengel","result":"accepted","unknown_items":1}`
    expect status_of("tsengel", "math") == "confirmed"
    expect librarian().post(path, body).text_at("result") == "not_newer"
  })
}

test "an inventory without a trip records no visit" {
  with_schools(() => {
    path = "/trips/{send("red", [("tsengel", 5)]).text_at("id")}"
    before = librarian().get(path)
    wait(day)
    expect send_inventory("tsengel", Clock.now(), []) == "accepted"
    expect librarian().get(path).body == before.body
    expect status_of("tsengel", "math") == "in_transit"
  })
}

test "a time that's refused by either route is refused by both" {
  with_fast_clock((red, _, ahead) => {
    expect send_inventory("a", ahead, both_editions) == "dated_in_future"
    expect result_of(red, "a", ahead + 1ms, both_editions) == "dated_in_future"
    wait(3s)
    for time in [ahead, ahead + 1ms] {
      expect send_inventory("a", time, both_editions) == "dated_in_future"
      expect result_of(red, "a", time, both_editions) == "dated_in_future"
    }

    expect send_inventory("a", ahead + 2ms, both_editions) == "accepted"
  })
}

// The school "a" has requested bio, which is at edition 1.
fn with_request(scene: fn()) {
  scenes.with_catalog(() => {
    scenes.request("a", "bio", is_urgent: false)
    scene()
  })
}

test "an inventory that was sent by mistake stays until one with a later time comes" {
  with_request(() => {
    publish("bio", 2, 30)
    taken_at = Clock.now()
    wait(1s)
    expect send_inventory("a", taken_at, [("bio", 1, true), ("bio", 2, true)]) == "accepted"
    expect send_inventory("a", taken_at, [("bio", 1, true)]) == "not_newer"
    expect status_of("a", "bio") == "confirmed"

    expect send_inventory("a", taken_at + 1ms, [("bio", 1, true)]) == "accepted"
    expect status_of("a", "bio") == "waiting"
    red = instructions(pack("red"))
    expect titles_in(red, "install") == ["bio"] and red.int_at("install.0.edition") == 2
    expect red.json_at("remove") == "[]"
  })
}

test "an edition's number is enough, even in an inventory from before it was published" {
  with_request(() => {
    taken_at = Clock.now()
    wait(1s)
    publish("bio", 2, 30)
    reply = scenes.try_to_send_inventory("a", taken_at, [("bio", 1, true), ("bio", 2, true)])
    expect reply.text_at("result") == "accepted" and reply.int_at("unknown_items") == 0
    expect status_of("a", "bio") == "confirmed"

    red = instructions(pack("red"))
    expect red.json_at("install") == "[]"
    expect red.json_at("remove") == `[{"title":"bio","edition":1,"replaced_by":2}]`
  })
}

test "one malformed item rejects a whole check-in" {
  with_request(() => {
    red = send("red", [("a", 0), ("b", 0)])
    wait(1s)
    malformed = `{"school":"b","inventory":{"taken_at":"`
      + "{Clock.now()}"
      + `","items":[`
      + `{"title":"bio","edition":1,"complete":true},{"title":"notes","complete":true}]}}`
    reply = try_to_check_in(red, [visit("a", Clock.now(), [("bio", 1, true)]), malformed])
    expect reply.status() == 400
    expect reply.text_at("field") == "visits[1].inventory.items[1].edition"

    expect not librarian().get("/schools/a/status").contains("inventory_taken_at")
    expect status_of("a", "bio") == "probably_delivered"
    expect librarian().get("/drives/red").text_at("trip") == red.text_at("id")
  })
}
