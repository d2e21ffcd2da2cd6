import server/scenarios
import ./helpers { add_thruster, join, manager, with_server }

with scenarios

test "engineers add thrusters, each with a name of its own" {
  with_server(() => {
    (eve, sam) = (join("eve", "engineer"), join("sam", "scientist"))
    expect eve.post("/thrusters", `{"name": "A1"}`).status() == 201
    expect eve.post("/thrusters", `{"name": "A1"}`).text_at("code") == "name_taken"
    expect sam.post("/thrusters", `{"name": "A2"}`).status() == 403
    expect sam.get("/thrusters").json_at("items") == `[{"id":1,"name":"A1"}]`
  })
}

test "a craft has at most 100 thrusters" {
  with_server(() => {
    for n in 1..=100 { expect add_thruster("A{n}") == n }
    expect manager().post("/thrusters", `{"name": "B"}`).text_at("code") == "quota"
  })
}
