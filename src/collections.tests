import server/scenarios
import ./scenes { expect_refusal, librarian, publish, with_server }

with scenarios

test "a collection has each of its titles once, and only titles in the catalog" {
  with_server(() => {
    publish("math", 1, 50)
    publish("atlas", 1, 20)
    body = `{"name":"Grade 5","titles":["math","atlas","math"]}`
    expect librarian().put("/collections/grade-5", body).status() == 200

    refused = librarian().put("/collections/grade-5", `{"name":"Grade 5","titles":["math","x"]}`)
    expect_refusal(refused, 400, "unknown_id")
    expect refused.text_at("field") == "titles[1]"

    expect librarian().get("/collections/grade-5").json_at("titles") == `["math","atlas"]`
    expect librarian().get("/collections").int_at("items.0.title_count") == 2
    expect librarian().get("/collections/grade-6").status() == 404
  })
}
