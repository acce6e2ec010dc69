import server/scenarios { anonymous, kill, start }
import ./scenes { expect_refusal, librarian, title_json, with_server }

with scenarios

test "an edition can be renamed or followed, but never changed, even after a crash" {
  with_server(() => {
    expect librarian().put("/titles/math", title_json("Math", 2, 50)).int_at("edition") == 2
    kill()
    start([])

    for changed in [title_json("Math", 1, 50), title_json("Math", 2, 51)] {
      expect_refusal(librarian().put("/titles/math", changed), 409, "edition_published")
    }

    renamed = librarian().put("/titles/math", title_json("Математик", 2, 50))
    expect renamed.text_at("name") == "Математик"
    expect librarian().put("/titles/math", title_json("Math", 3, 70)).int_at("bytes") == 70
  })
}

test "a title needs a librarian, a safe id, a name and a size" {
  with_server(() => {
    expect anonymous().put("/titles/math", title_json("Math", 1, 50)).status() == 401
    expect librarian().put("/titles/Math.pdf", title_json("Math", 1, 50)).status() == 404
    expect librarian().put("/titles/math", title_json(" ", 1, 50)).status() == 400
    expect librarian().put("/titles/math", title_json("Math", 1, 0)).status() == 400
  })
}

test "the catalog is listed in pages" {
  with_server(() => {
    for title in ["c", "a", "b"] { scenes.publish(title, 1, 50) }
    first = librarian().get("/titles?limit=2")
    expect first.int_at("items.size") == 2 and first.text_at("items.0.id") == "a"
    last = librarian().get("/titles?limit=2&from={first.text_at("next")}")
    expect last.text_at("items.0.id") == "c" and last.json_at("next") == "null"
    expect librarian().get("/titles/b").int_at("bytes") == 50
    expect librarian().get("/titles/d").status() == 404
  })
}
