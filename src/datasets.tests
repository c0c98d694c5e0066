import keys
import server/scenarios
import ./desk { editor, with_january, with_server }

with scenarios, Keys, keys.KeyChecks = desk.test_keys()

test "two datasets can't share a name" {
  with_server(() => {
    expect editor().post("/datasets", `{"name":"Jobs"}`).text_at("name") == "Jobs"
    expect editor().post("/datasets", `{"name":"Jobs"}`).text_at("code") == "name_taken"
  })
}

test "a dataset can be deleted once its tables have been" {
  with_january(ann => {
    expect ann.delete("/datasets/1").text_at("code") == "dataset_in_use"
    expect ann.delete("/tables/1").status() == 204 and ann.get("/tables/1").status() == 404
    expect ann.delete("/datasets/1").status() == 204
    expect ann.get("/datasets").int_at("items.size") == 0
  })
}
