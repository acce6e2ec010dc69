import server/scenarios
import ./scenes { add_collection, add_school, assign, librarian, publish, teacher, with_server }

with scenarios

test "a school needs each assigned or requested title once, urgently if anyone says so" {
  with_server(() => {
    add_school("tsengel")
    for title in ["math", "atlas", "poems", "unwanted"] { publish(title, 1, 50) }
    add_collection("grade-5", ["math", "atlas"])
    add_collection("exams", ["math"])
    expect librarian().put("/schools/tsengel/collections/exams", `{"urgent":true}`).status() == 200
    assign("tsengel", "grade-5")
    oyuna = teacher("oyuna", "tsengel")
    for title in ["math", "poems"] {
      expect oyuna.put("/schools/tsengel/requests/{title}", `{}`).status() == 200
    }

    status = oyuna.get("/schools/tsengel/status")
    expect status.int_at("counts.waiting") == 3
    expect List.filled_by(
      3,
      i => "{status.text_at("titles.{i}.title")} {status.json_at("titles.{i}.urgent")}",
    ) == ["atlas false", "math true", "poems false"]
    expect oyuna.get("/schools/tsengel/status?status=overdue").int_at("titles.size") == 0
    expect oyuna.get("/schools/tsengel/status?status=waiting").int_at("titles.size") == 3

    expect librarian().delete("/schools/tsengel/collections/grade-5").status() == 204
    expect librarian().get("/status").int_at("items.0.counts.waiting") == 2
    expect oyuna.get("/status").status() == 403
  })
}

test "a shortage that's too large for 64 bits is still sent as an exact number" {
  petabyte = 1_000_000_000_000_000
  var promised = space.Promises()
  for edition in 1..=20_000 { promised[("math", edition)] = petabyte }
  disk = space.Space {
    free_bytes: 1,
    reserve_bytes: 0,
    promised,
    in_place: Set(),
    installed: Map(),
  }

  expect disk.room_bytes() == 0
  expect json.encode(json_number(disk.short_bytes([]))) == "19999999999999999999"
}
