import server/scenarios
import ./scenes { add_collection, add_school, librarian, set_reserve, with_server }

with scenarios

test "a librarian assigns a collection to a school, and takes it back" {
  with_server(() => {
    add_school("tsengel")
    add_collection("science", [])
    path = "/schools/tsengel/collections/science"
    expect librarian().put(path, `{}`).json_at("collections.0.urgent") == "false"
    expect librarian().put(path, `{"urgent":true}`).status() == 200

    // A new name doesn't lose the assignment.
    expect librarian().put("/schools/tsengel", `{"name":"Цэнгэл"}`).status() == 200
    school = librarian().get("/schools/tsengel")
    expect school.text_at("name") == "Цэнгэл"
    expect school.json_at("collections") == `[{"collection":"science","urgent":true}]`

    expect librarian().delete(path).status() == 204
    expect librarian().delete(path).status() == 404
    expect librarian().get("/schools").int_at("items.0.collections.size") == 0
  })
}

test "an assignment needs a known school and collection, and a school has at most 100" {
  with_server(() => {
    add_school("tsengel")
    for i in 0..=100 { add_collection("c{i}", []) }
    expect librarian().put("/schools/tsengel/collections/x", `{}`).status() == 404
    expect librarian().put("/schools/x/collections/c0", `{}`).status() == 404
    for i in 0..100 { scenes.assign("tsengel", "c{i}") }
    expect librarian().put("/schools/tsengel/collections/c100", `{}`).status() == 409
  })
}

fn reserve() -> Int { librarian().get("/schools/a").int_at("reserve_bytes") }

test "a reserve starts at 0, and stays if it's omitted" {
  with_server(() => {
    add_school("a")
    expect reserve() == 0
    for bytes in [40, 1_000_000_000_000_000, 0] {
      set_reserve("a", bytes)
      expect librarian().put("/schools/a", `{"name":"Алтай"}`).int_at("reserve_bytes") == bytes
      expect reserve() == bytes
      expect librarian().get("/schools").int_at("items.0.reserve_bytes") == bytes
    }
  })
}

test "a reserve that's out of range changes nothing" {
  with_server(() => {
    set_reserve("a", 40)
    for bytes in ["-1", "1.5", "1000000000000001"] {
      expect librarian().put("/schools/a", `{"name":"x","reserve_bytes":` + bytes + `}`).status()
        == 400
    }

    expect reserve() == 40 and librarian().get("/schools/a").text_at("name") == "a"
  })
}
