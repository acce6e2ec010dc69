import server/scenarios
import ./scenes { add_school, courier, librarian, publish, teacher, with_server }

with scenarios

const math = "/schools/tsengel/requests/math"

test "a teacher withdraws only their own request, and a librarian withdraws everyone's" {
  with_server(() => {
    add_school("tsengel")
    publish("math", 1, 50)
    (oyuna, dorj) = (teacher("oyuna", "tsengel"), teacher("dorj", "tsengel"))
    expect oyuna.put(math, `{"urgent":true}`).status() == 200
    for _ in 0..2 { expect dorj.put(math, `{}`).status() == 200 }
    expect dorj.get("/schools/tsengel/requests").int_at("items.size") == 2

    expect dorj.delete(math).status() == 204 and dorj.delete(math).status() == 404
    left = dorj.get("/schools/tsengel/requests")
    expect left.text_at("items.0.requested_by") == "oyuna"
      and left.json_at("items.0.urgent") == "true"

    expect librarian().put(math, `{}`).text_at("requested_by") == "saraa"
    expect librarian().delete(math).status() == 204
    expect oyuna.get("/schools/tsengel/requests").int_at("items.size") == 0
  })
}

test "a request is for a known title, at the teacher's own school" {
  with_server(() => {
    for school in ["tsengel", "ulaanhus"] { add_school(school) }
    publish("math", 1, 50)
    stranger = teacher("naran", "ulaanhus")
    expect stranger.put(math, `{}`).status() == 404
    expect stranger.get("/schools/tsengel/requests").status() == 404
    expect stranger.put("/schools/ulaanhus/requests/poems", `{}`).status() == 404
    expect courier("bat").put(math, `{}`).status() == 403
  })
}
