// Tests of the service as a whole.
import server/scenarios { anonymous }
import ./helpers { join, manager, set_craft, with_server }

with scenarios

test "only the manager hands out tokens, and a new token ends the last one" {
  with_server(() => {
    _ = set_craft()
    ann = join("ann", "engineer")
    expect ann.get("/craft").status() == 200 and anonymous().get("/craft").status() == 401
    expect ann.post("/accounts/2/token", "").status() == 403
    expect manager().post("/accounts/2/token", "").status() == 201
    expect ann.get("/craft").status() == 401
  })
}
