import server/scenarios
import ./helpers { join, kg, manager, set_craft, with_server }

with scenarios

test "the manager sets the craft's figures, and can correct them" {
  with_server(() => {
    expect manager().get("/craft").text_at("code") == "no_craft"
    expect set_craft(reserve: 5 * kg).status() == 200
    expect set_craft(reserve: 7 * kg).status() == 200
    expect set_craft(reserve: 0, client: join("eve", "engineer")).status() == 403
    expect join("sam", "scientist").get("/craft").int_at("reserve_mg") == 7 * kg
  })
}

test "figures that no craft could have are refused" {
  with_server(() => {
    expect set_craft(dry: 0).status() == 400
    expect set_craft(reserve: -1).status() == 400
    expect set_craft(loaded: 5, uncertainty: 6).status() == 400
  })
}
