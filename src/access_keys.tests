import server/scenarios { anonymous, as_user }
import ./scenes { add_school, courier, expect_refusal, librarian, teacher, with_server }

with scenarios

test "a teacher sees their own school, a courier sees all, and neither changes them" {
  with_server(() => {
    for school in ["tsengel", "ulaanhus"] { add_school(school) }
    (oyuna, bat) = (teacher("oyuna", "tsengel"), courier("bat"))
    expect oyuna.get("/schools/tsengel").status() == 200
    expect oyuna.get("/schools/ulaanhus").status() == 404
    expect oyuna.get("/schools").status() == 403
    expect bat.get("/schools/ulaanhus").status() == 200
    expect bat.get("/schools").int_at("items.size") == 2
    expect anonymous().get("/schools/tsengel").status() == 401

    for person in [oyuna, bat] {
      expect person.put("/schools/tsengel", `{"name":"Mine"}`).status() == 403
      expect person.post("/keys", `{"name":"Friend","role":"courier"}`).status() == 403
    }
  })
}

test "a token is shown once, and works until its key is revoked" {
  with_server(() => {
    issued = librarian().post("/keys", `{"name":"Bat","role":"courier"}`)
    bat = as_user("bat").with_header("authorization", "Bearer {issued.text_at("token")}")
    expect bat.get("/titles").status() == 200

    listed = librarian().get("/keys")
    expect listed.text_at("items.0.name") == "Bat" and not listed.contains(issued.text_at("token"))
    expect librarian().delete("/keys/{issued.text_at("id")}").status() == 204
    expect bat.get("/titles").status() == 401
  })
}

test "a teacher's key names a known school, and a courier's names none" {
  with_server(() => {
    add_school("tsengel")
    expect librarian().post("/keys", `{"name":"A","role":"teacher"}`).status() == 400
    expect librarian().post("/keys", `{"name":"A","role":"courier","school":"tsengel"}`).status()
      == 400
    expect librarian().post("/keys", `{"name":"A","role":"librarian"}`).status() == 400
    unknown = librarian().post("/keys", `{"name":"A","role":"teacher","school":"x"}`)
    expect_refusal(unknown, 400, "unknown_id")
  })
}
