import tasks
import server/scenarios { Reply, TestClient, day, kill, move_clock, start, wait }
import ./scenes {
  check_in, courier, disk_of, expect_refusal, instructions, librarian, pack, publish, request, send,
  send_inventory, status_of, take_inventory, teacher, titles_in, trip_of, try_to_report, visit,
  visit_without_inventory,
}

with scenarios

const just_bio: List<(Str, Int, Bool)> = [("bio", 1, true)]
const both: List<(Str, Int, Bool)> = [("bio", 1, true), ("bio", 2, true)]

// The schools "a" and "b" have each requested bio, and had it an hour ago. The scene is given a's
// teacher.
fn with_copies(free_bytes: Int? = none, scene: fn(TestClient)) {
  scenes.with_catalog(() => {
    for school in ["a", "b"] {
      request(school, "bio", is_urgent: false)
      expect send_inventory(school, Clock.now() - 1h, just_bio, free_bytes) == "accepted"
    }

    scene(teacher("oyuna", "a"))
  })
}

// Reports a's copy of bio, and expects that to be about this edition. Returns the report's time,
// which is apart from the next step.
fn report_bio(by: TestClient, edition: Int = 1) -> Moment {
  reply = try_to_report(by)
  expect reply.status() == 200 and reply.int_at("edition") == edition
  wait(1s)
  json.decode<ReportView>(reply.body).reported_at
}

// Whether bio is shown as damaged. If it isn't, the field has to be omitted.
fn is_shown_damaged(school: Str = "a") -> Bool {
  shown = librarian().get("/schools/{school}/status")
  if not shown.contains("damaged") { return false }
  expect shown.text_at("titles.0.title") == "bio" and shown.json_at("titles.0.damaged") == "true"
  true
}

fn is_bio_urgent() -> Bool {
  librarian().get("/schools/a/status").json_at("titles.0.urgent") == "true"
}

// Checks in with a new inventory from "a", at a time that's apart from the steps around it.
fn come_back(trip: Reply, items: [(Str, Int, Bool)], free_bytes: Int? = none) {
  wait(1s)
  _ = check_in(trip, [visit("a", Clock.now(), items, free_bytes)])
  wait(1s)
}

// Making a report.

test "a teacher or a librarian reports a school's copy, and no other school's" {
  is_teacher = each(true, false)
  with_copies(scene: oyuna => {
    began = Clock.now()
    reply = try_to_report(if is_teacher { oyuna } else { librarian() })
    reported_at = json.decode_strict<ReportView>(reply.body).reported_at
    expect reply.status() == 200 and began - 1ms < reported_at <= Clock.now()
    expect reply.text_at("school") == "a" and reply.text_at("title") == "bio"
    expect reply.int_at("edition") == 1

    kill()
    start([])
    expect is_shown_damaged("a") and not is_shown_damaged("b")
  })
}

test "a report that's refused changes no status" {
  with_copies(scene: oyuna => {
    before = librarian().get("/schools/a/status").body
    expect_refusal(try_to_report(oyuna, "a", "chem"), 409, "not_installed")
    expect try_to_report(librarian(), "a", "poems").status() == 404
    expect try_to_report(librarian(), "c").status() == 404
    expect try_to_report(courier("bat")).status() == 403
    expect try_to_report(teacher("naran", "b")).status() == 404
    expect oyuna.post("/schools/a/damaged/bio", `{"edition":1}`).status() == 400
    expect librarian().get("/schools/a/status").body == before
  })
}

test "with no delivery, a copy that no inventory has complete can't be reported" {
  scenes.with_catalog(() => {
    expect_refusal(try_to_report(librarian()), 409, "not_installed")
    take_inventory("a", none, [("bio", 1, false)])
    expect_refusal(try_to_report(librarian()), 409, "not_installed")
  })
}

test "a report doesn't request the title" {
  with_copies(scene: oyuna => {
    expect librarian().delete("/schools/a/requests/bio").status() == 204
    _ = report_bio(oyuna)
    expect oyuna.get("/schools/a/status").json_at("titles") == "[]"
    expect pack("red").json_at("contents") == "[]"
  })
}

test "reporting again renews the report's time" {
  with_copies(scene: oyuna => {
    first = report_bio(oyuna)
    wait(1h)
    expect report_bio(oyuna) >= first + 1h
    expect send_inventory("a", first + 30m, just_bio) == "accepted"
    expect is_shown_damaged() and status_of("a", "bio") == "waiting"
  })
}

test "setting the server's clock back doesn't let an older inventory end a report" {
  with_copies(scene: oyuna => {
    move_clock(-2h)
    _ = report_bio(oyuna)
    expect is_shown_damaged()

    move_clock(2h)
    renewed = report_bio(oyuna)
    move_clock(-20m)
    expect report_bio(oyuna) == renewed
    move_clock(20m)
    expect send_inventory("a", renewed - 10m, just_bio) == "accepted"
    expect is_shown_damaged()
  })
}

// Which edition a report is about.

test "a copy can be reported after a new edition is published, and then replaces no older one" {
  with_copies(scene: oyuna => {
    publish("bio", 2, 30)
    take_inventory("a", none, both)
    publish("bio", 3, 30)
    _ = report_bio(oyuna, edition: 2)
    expect status_of("a", "bio") == "waiting" and not is_shown_damaged()

    red = pack("red")
    expect instructions(red).int_at("install.0.edition") == 3
      and instructions(red).json_at("remove") == "[]"
    come_back(red, both + [("bio", 3, true)])
    expect instructions(pack("blue")).json_at("remove")
      == `[{"title":"bio","edition":1,"replaced_by":3},{"title":"bio","edition":2,"replaced_by":3}]`
  })
}

test "a copy that arrives broken can be reported, and keeps the room that it was promised" {
  has_inventory = each(true, false)
  scenes.with_catalog(() => {
    oyuna = teacher("oyuna", "a")
    request("a", "bio", is_urgent: false)
    if has_inventory { take_inventory("a", 40) }
    expect_refusal(try_to_report(oyuna), 409, "not_installed")

    _ = pack("red")
    for _ in 0..2 { _ = report_bio(oyuna) }
    disk = if has_inventory { some((40, 10, 0)) } else { none }
    expect status_of("a", "bio") == "overdue" and is_shown_damaged() and disk_of("a") == disk
    blue = pack("blue")
    expect titles_in(instructions(blue), "install") == ["bio"] and disk_of("a") == disk
    come_back(blue, just_bio)
    expect status_of("a", "bio") == "confirmed"
  })
}

test "a report is about a delivery's edition only while that's probably delivered" {
  (days, edition) = each((4, 1), (5, 2), (34, 2), (35, 1))
  with_copies(scene: oyuna => {
    publish("bio", 2, 30)
    _ = send("red", [("a", 5)])
    publish("bio", 3, 30)
    wait(day * days)
    _ = report_bio(oyuna, edition)
  })
}

test "a report lands on a later edition that's probably delivered, and the one before still works" {
  with_copies(scene: oyuna => {
    publish("bio", 2, 30)
    take_inventory("a", none, both)
    publish("bio", 3, 30)
    _ = pack("red")
    _ = report_bio(oyuna, edition: 3)
    expect status_of("a", "bio") == "overdue" and is_shown_damaged()

    blue = instructions(pack("blue"))
    expect titles_in(blue, "install") == ["bio"] and blue.int_at("install.0.edition") == 3
    expect blue.json_at("remove") == `[{"title":"bio","edition":1,"replaced_by":2}]`
  })
}

// Sending the title again.

test "the next drive brings a damaged title, to the school that reported it" {
  with_copies(scene: oyuna => {
    _ = report_bio(oyuna)
    expect status_of("a", "bio") == "waiting" and status_of("b", "bio") == "confirmed"

    red = send("red", [("a", 0), ("b", 0)])
    expect titles_in(red, "contents") == ["bio"]
      and titles_in(instructions(red), "install") == ["bio"]
    expect instructions(red, "b").json_at("install") == "[]"
    expect status_of("a", "bio") == "probably_delivered" and is_shown_damaged()
    kill()
    start([])
    expect status_of("a", "bio") == "probably_delivered" and is_shown_damaged()

    _ = check_in(red, [visit("a", Clock.now(), just_bio)])
    expect status_of("a", "bio") == "confirmed" and not is_shown_damaged()
  })
}

test "a damaged title is sent again if its drive is called off" {
  with_copies(scene: oyuna => {
    _ = report_bio(oyuna)
    _ = check_in(pack("red"), [])
    expect status_of("a", "bio") == "overdue" and is_shown_damaged()

    blue = pack("blue")
    expect titles_in(blue, "contents") == ["bio"]
    _ = check_in(blue, [visit("a", Clock.now(), [])])
    expect status_of("a", "bio") == "overdue" and not is_shown_damaged()
  })
}

test "a copy that a drive brought is overdue once it's reported" {
  has_inventory = each(true, false)
  with_copies(scene: oyuna => {
    _ = report_bio(oyuna)
    red = pack("red")
    wait(1h)
    _ = check_in(red, [
      if has_inventory { visit("a", Clock.now(), just_bio) } else { visit_without_inventory("a") },
    ])
    _ = report_bio(oyuna)
    expect status_of("a", "bio") == "overdue" and titles_in(pack("blue"), "contents") == ["bio"]
  })
}

test "a stop that was expected before a report doesn't hold back its repair" {
  with_copies(scene: oyuna => {
    take_inventory("a", none)
    red = send("red", [("a", 0), ("b", 180)])
    take_inventory("a", none, just_bio)
    _ = report_bio(oyuna)
    _ = check_in(red, [visit_without_inventory("a")])
    expect status_of("a", "bio") == "overdue" and is_shown_damaged()
    take_inventory("a", none, just_bio)
    expect status_of("a", "bio") == "overdue" and is_shown_damaged()
    expect titles_in(pack("blue"), "contents") == ["bio"]
  })
}

test "reporting again gives up on a drive that has been, and not on one that's on its way" {
  with_copies(scene: oyuna => {
    _ = report_bio(oyuna)
    _ = check_in(pack("red"), [visit_without_inventory("a")])
    expect status_of("a", "bio") == "probably_delivered"
    _ = report_bio(oyuna)
    expect status_of("a", "bio") == "overdue"

    expect titles_in(send("blue", [("a", 5)]), "contents") == ["bio"]
    _ = report_bio(oyuna)
    expect status_of("a", "bio") == "in_transit" and pack("green").json_at("contents") == "[]"
  })
}

test "an urgent request is urgent again once its copy is reported" {
  with_copies(scene: oyuna => {
    request("a", "chem", is_urgent: false)
    request("a", "bio", is_urgent: true)
    expect status_of("a", "bio") == "confirmed" and not is_bio_urgent()

    _ = report_bio(oyuna)
    expect is_bio_urgent()
    small = pack("small")
    expect titles_in(small, "contents") == ["bio"] and titles_in(small, "left_out") == ["chem"]
  })
}

test "a new edition isn't damaged, and is sent in place of the one that is" {
  with_copies(scene: oyuna => {
    _ = report_bio(oyuna)
    publish("bio", 2, 30)
    expect status_of("a", "bio") == "waiting" and not is_shown_damaged()
    _ = report_bio(oyuna)
    expect pack("red").int_at("contents.0.edition") == 2

    expect status_of("a", "bio") == "probably_delivered"
    _ = report_bio(oyuna, edition: 2)
    expect pack("blue").int_at("contents.0.edition") == 2
  })
}

test "after a new edition, the damaged one still meets no request and has no claim on the reserve" {
  with_copies(30, oyuna => {
    scenes.set_reserve("a", 1)
    request("a", "bio", is_urgent: true)
    _ = report_bio(oyuna)
    publish("bio", 2, 30)
    expect is_bio_urgent()

    request("a", "bio", is_urgent: false)
    expect titles_in(instructions(pack("red")), "no_space") == ["bio"]
  })
}

// Removals while a report stands.

test "no edition is removed for one that's reported damaged, even by a drive that's packed" {
  with_copies(scene: oyuna => {
    removal = `[{"title":"bio","edition":1,"replaced_by":2}]`
    publish("bio", 2, 30)
    take_inventory("a", none, both)
    red = pack("red")
    expect instructions(red).json_at("remove") == removal

    _ = report_bio(oyuna, edition: 2)
    blue = pack("blue")
    expect titles_in(instructions(blue), "install") == ["bio"]
      and blue.int_at("stops.0.removals") == 0
    for trip in [red, blue] { expect instructions(trip).json_at("remove") == "[]" }

    _ = check_in(blue, [visit("a", Clock.now(), both)])
    for trip in [red, pack("green")] { expect instructions(trip).json_at("remove") == removal }
  })
}

test "a trip still counts a removal that a report holds back" {
  with_copies(scene: oyuna => {
    publish("bio", 2, 30)
    take_inventory("a", none, both)
    red = pack("red")
    _ = report_bio(oyuna, edition: 2)
    expect instructions(red).json_at("remove") == "[]"
    expect trip_of("red").int_at("stops.0.removals") == 1
  })
}

test "an edition that works still replaces those before it, if a later one is damaged" {
  with_copies(scene: oyuna => {
    for edition in 2..=3 { publish("bio", edition, 30) }
    take_inventory("a", none, [("bio", 1, true), ("bio", 2, true), ("bio", 3, true)])
    _ = report_bio(oyuna, edition: 3)
    expect instructions(pack("red")).json_at("remove")
      == `[{"title":"bio","edition":1,"replaced_by":2}]`
  })
}

// Room for a bad copy's replacement.

test "a damaged title takes no room" {
  with_copies(45, oyuna => {
    _ = report_bio(oyuna)
    expect titles_in(pack("red"), "contents") == ["bio"] and disk_of("a") == (45, 45, 0)
    request("a", "chem", is_urgent: false)
    expect disk_of("a") == (45, 45, 0)

    blue = pack("blue")
    expect titles_in(blue, "contents") == ["chem"]
      and instructions(blue).json_at("no_space") == "[]"
  })
}

test "a damaged title needn't leave the reserve, if the stored inventory has it complete" {
  is_complete = each(true, false)
  with_copies(scene: oyuna => {
    scenes.set_reserve("a", 5)
    expect send_inventory("a", report_bio(oyuna) - 30m, [("bio", 1, is_complete)], 0) == "accepted"
    expect is_shown_damaged() and disk_of("a") == (0, 0, if is_complete { 5 } else { 35 })
    expect titles_in(instructions(pack("red")), if is_complete { "install" } else { "no_space" })
      == ["bio"]
  })
}

test "a reported copy is replaced in place, on a disk with no room for a second" {
  with_copies(29, oyuna => {
    request("a", "chem", is_urgent: false)
    _ = report_bio(oyuna)
    red = instructions(pack("red"))
    expect titles_in(red, "install") == ["bio", "chem"] and red.json_at("no_space") == "[]"
    expect disk_of("a") == (29, 9, 0) and red.json_at("discard") == "[]"
  })
}

test "a partial file that leaves no room for its retry is discarded" {
  with_copies(scene: _ => {
    take_inventory("a", 40)
    come_back(pack("red"), [("bio", 1, false)], 15)
    blue = pack("blue")
    expect instructions(blue).json_at("install") == "[]"
      and instructions(blue).json_at("remove") == "[]"
    expect titles_in(instructions(blue), "no_space") == ["bio"] and disk_of("a") == (15, 15, 15)
    kill()
    start([])
    expect instructions(blue).json_at("discard") == `[{"title":"bio","edition":1}]`

    come_back(blue, [], 40)
    green = instructions(pack("green"))
    expect titles_in(green, "install") == ["bio"] and green.json_at("discard") == "[]"
  })
}

test "only partial files without space are discarded, and none while it's listed as complete" {
  with_copies(scene: oyuna => {
    scenes.want("a", ["zoo", "huge", "dict", "chem"])
    publish("chem", 2, 20)
    partial = ["zoo", "huge", "dict", "chem", "bio"].map(title => (title, 1, false))
    take_inventory("a", 10, partial)
    red = pack("red")
    expect titles_in(instructions(red), "no_space") == ["bio", "chem", "zoo"]
    expect titles_in(instructions(red), "discard") == ["bio", "zoo"]

    take_inventory("a", 10, [("bio", 1, true), ("chem", 2, false)])
    expect titles_in(instructions(red), "discard") == ["zoo"]
    _ = report_bio(oyuna)
    expect titles_in(instructions(red), "discard") == ["zoo"]
    take_inventory("a", 10, partial)
    expect titles_in(instructions(red), "discard") == ["bio", "zoo"]
  })
}

// What ends a report.

test "an inventory that shows the copy incomplete ends a report if it's a millisecond later" {
  is_complete = each(true, false)
  items: List<(Str, Int, Bool)> = [("bio", 1, is_complete)]
  with_copies(scene: oyuna => {
    reported_at = report_bio(oyuna)
    for (offset, answer) in [(-30m, "accepted"), (day, "dated_in_future"), (999us, "accepted")] {
      expect send_inventory("a", reported_at + offset, items) == answer
      expect is_shown_damaged() and status_of("a", "bio") == "waiting"
    }

    expect send_inventory("a", reported_at + 1ms, items) == "accepted"
    expect is_shown_damaged() == is_complete and status_of("a", "bio") == "waiting"
  })
}

test "an older inventory that lacks the title doesn't end its report" {
  with_copies(scene: oyuna => {
    expect send_inventory("a", report_bio(oyuna) - 30m, []) == "accepted"
    expect is_shown_damaged()
    _ = report_bio(oyuna)
  })
}

test "a drive that repairs nothing doesn't end a report" {
  with_copies(scene: oyuna => {
    publish("bio", 2, 30)
    take_inventory("a", none, both)
    red = pack("red")
    _ = report_bio(oyuna, edition: 2)
    come_back(red, both)
    expect status_of("a", "bio") == "waiting" and is_shown_damaged()
    kill()
    start([])
    expect status_of("a", "bio") == "waiting" and is_shown_damaged()

    blue = pack("blue")
    expect instructions(blue).int_at("install.0.edition") == 2
      and instructions(blue).json_at("remove") == "[]"
    come_back(blue, both)
    expect status_of("a", "bio") == "confirmed"
    expect instructions(pack("green")).json_at("remove")
      == `[{"title":"bio","edition":1,"replaced_by":2}]`
  })
}

test "a repair's visit ends a report if its inventory came first, and an ended report stays so" {
  with_copies(scene: oyuna => {
    _ = report_bio(oyuna)
    red = pack("red")
    wait(1s)
    taken_at = Clock.now()
    expect send_inventory("a", taken_at, just_bio) == "accepted"
    expect status_of("a", "bio") == "overdue" and is_shown_damaged()
    reply = check_in(red, [visit("a", taken_at, just_bio)])
    expect reply.text_at("inventories.0.result") == "not_newer"
    expect status_of("a", "bio") == "confirmed"

    _ = report_bio(oyuna)
    take_inventory("a", none)
    expect status_of("a", "bio") == "overdue" and not is_shown_damaged()
    take_inventory("a", none, just_bio)
    expect status_of("a", "bio") == "confirmed"
  })
}

test "a stop is a repair only if it's made a millisecond or more after the report" {
  offset = each(-1ms, 0ms, 999us, 1ms)
  with_copies(scene: oyuna => {
    _ = report_bio(oyuna)
    red = send("red", [("a", 5)])
    wait(day)
    _ = check_in(red, [visit("a", report_bio(oyuna) + offset, just_bio)])
    take_inventory("a", none, just_bio)
    expect is_shown_damaged() == (offset < 1ms)
  })
}

test "a check-in's inventories count in turn, so one that lacks the copy ends its report" {
  with_copies(scene: oyuna => {
    red = send("red", [("b", 0)])
    at = report_bio(oyuna)
    _ = check_in(red, [visit("a", at + 1ms, []), visit("a", at + 2ms, just_bio)])
    expect status_of("a", "bio") == "confirmed"
  })
}

// Callers who act at once.

test "a report stands in whatever order it's saved with another, and with an older inventory" {
  with_copies(scene: oyuna => {
    (dorj, taken_at) = (teacher("dorj", "a"), Clock.now())
    (first, second, answer) = simulate(
      only: [],
      () => tasks.all(
        () => try_to_report(oyuna),
        () => try_to_report(dorj),
        () => send_inventory("a", taken_at, just_bio),
      ),
    )

    expect first.status() == 200 and second.status() == 200 and answer == "accepted"
    expect is_shown_damaged() and status_of("a", "bio") == "waiting"
  })
}

test "a report stands in whatever order it's saved with the check-in of an earlier repair" {
  with_copies(scene: oyuna => {
    _ = report_bio(oyuna)
    (red, visited) = (pack("red"), Clock.now())
    wait(1s)
    (reply, _, _) = simulate(
      only: [],
      () => tasks.all(
        () => try_to_report(oyuna),
        () => check_in(red, [visit("a", visited, just_bio)]),
        () => send_inventory("a", Clock.now(), just_bio),
      ),
    )

    take_inventory("a", none, just_bio)
    expect reply.status() == 200 and is_shown_damaged() and status_of("a", "bio") == "overdue"
  })
}
