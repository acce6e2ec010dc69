// Tests of the whole server: faults, access and generated requests.
import json
import tasks
import server/access_test { Customer }
import server/request_search
import server/scenarios { Reply, anonymous, day, wait }
import server/two_worlds
import ./scenes {
  add_collection, add_drive, courier, librarian, publish, send, status_of, teacher, visit, want,
  with_server,
}

with scenarios

fn pack_once() -> Reply {
  body = scenes.trip_json("red", [("tsengel", 1), ("ulaanhus", 2)])
  librarian().with_header("idempotency-key", "k").post("/trips", body)
}

fn set_up_route() {
  publish("math", 1, 50)
  for school in ["tsengel", "ulaanhus"] { want(school, ["math"]) }
  add_drive("red", 100)
}

test "whatever fails, a trip is saved whole or not at all, and a retry gets the same trip" {
  with_server(() => {
    set_up_route()
    first = simulate(() => pack_once())
    saved = librarian().get("/trips").int_at("items.size")
    for school in ["tsengel", "ulaanhus"] {
      expect status_of(school, "math") == if saved == 1 { "in_transit" } else { "waiting" }
    }

    retry = pack_once()
    if first.end is :status(201) { expect saved == 1 and retry.body == first.body }
    expect retry.status() == 201 and librarian().get("/trips").int_at("items.size") == 1
  })
}

test "whatever fails, and in whatever order two drives check in, the newer inventory stays" {
  with_server(() => {
    set_up_route()
    add_drive("blue", 100)
    trips = [send("red", [("tsengel", 1)]), send("blue", [("tsengel", 2)])]
    wait(day * 2)
    times = [Clock.now() - day, Clock.now()]
    items: [List<(Str, Int, Bool)>; 2] = [[], [("math", 1, true)]]
    visits = List.filled_by(2, i => visit("tsengel", times[i], items[i]))
    replies = simulate(() => tasks.map_index(2, i => scenes.try_to_check_in(trips[i], [visits[i]])))

    // A courier tries again if they got no answer. If the server's clock was set back to before
    // their inventory, which it can't tell from a school's clock that's ahead, that time is refused
    // for good, and they have to send the items under the next one.
    wait(day)
    for i in reverse 0..2 {
      is_answered = replies[i].end is :status(200)
      reply = if is_answered { replies[i] } else { scenes.check_in(trips[i], [visits[i]]) }
      if reply.text_at("inventories.0.result") == "dated_in_future" {
        _ = scenes.check_in(trips[i], [visit("tsengel", times[i] + 1ms, items[i])])
      }
    }

    expect status_of("tsengel", "math") == "confirmed"
  })
}

// A customer is a school, with its teacher. It gets as far as having an old edition to remove.
fn set_up_school(name: Str) -> Customer {
  publish("math", 2, 50)
  add_collection("grade-5", ["math"])
  school = json.object().put("name", "School of {name}").put("reserve_bytes", 10).finish()
  expect librarian().put("/schools/{name}", school).status() == 200
  scenes.assign(name, "grade-5")
  add_drive(name, 100)
  (own_teacher, bat) = (teacher(name, name), courier("courier"))
  expect own_teacher.put("/schools/{name}/requests/math", `{"urgent":true}`).status() == 200
  items: List<(Str, Int, Bool)> = [("math", 1, true), ("math", 2, true)]
  _ = scenes.check_in(send(name, [(name, 1)]), [visit(name, Clock.now(), items, 60)])
  trip = send(name, [(name, 1)])
  expect scenes.instructions(trip, name).int_at("remove.size") == 1

  Customer {
    people: [own_teacher],
    staff: [librarian(), bat],
    staff_only: [
      "PUT /titles/*",
      "PUT /collections/*",
      "GET /schools",
      "PUT /schools/:school",
      "/schools/:school/collections/*",
      "/schools/:school/inventory",
      "/status",
      "/keys/*",
      "/drives/*",
      "/trips/*",
    ],
    refused: [
      (bat, "POST PUT DELETE /* except /trips/:id/check-in /schools/:school/inventory"),
      (bat, "/keys/*"),
    ],
  }
}

test "each route keeps one school's teachers out of another's affairs" {
  set_time_limit(5m)
  access_test.run(with_server, set_up_school, [
    :shared("GET /titles/*"),
    :shared("GET /collections/*"),
  ])
}

type Secret = school | request | inventory | damage

test "a teacher can't tell whether another school exists, or what it has asked for or holds" {
  set_time_limit(5m)
  secret = each(Secret.all)
  two_worlds.run(with_server, worlds => {
    set_up_route()
    oyuna = teacher("oyuna", "tsengel")
    trip = send("red", [("ulaanhus", 1)])
    scenes.take_inventory("tsengel", none, [("math", 1, true)])
    if secret is :damage { scenes.take_inventory("ulaanhus", none, [("math", 1, true)]) }
    _ = worlds.secretly(owner: librarian(), outsiders: [oyuna, anonymous()], () => match secret {
      :school => librarian().put("/schools/altai", `{"name":"Altai"}`)
      :request => librarian().put("/schools/ulaanhus/requests/math", `{"urgent":true}`)
      :inventory => scenes.check_in(trip, [visit("ulaanhus", Clock.now(), [("math", 1, true)], 60)])
      :damage => scenes.try_to_report(librarian(), "ulaanhus", "math")
    })

    for school in ["tsengel", "ulaanhus", "altai"] {
      _ = scenes.try_to_report(oyuna, school, "math")
    }
  })
}

test "no sequence of requests breaks a rule" (seed: request_search.Seed) {
  request_search.run(with_server, seed, set_up_school)
}
