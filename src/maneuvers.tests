import server/scenarios
import ./helpers {
  add_thruster, calibrate, fly, join, manager, propose, second, set_craft, prioritize, status_of,
  with_server,
}

with scenarios

fn set_up() -> Int {
  _ = set_craft()
  thruster = add_thruster()
  _ = calibrate(thruster)
  thruster
}

test "a scientist proposes a maneuver, and only the manager requires or ranks one" {
  with_server(() => {
    (thruster, sam) = (set_up(), join("sam", "scientist"))
    id = propose(thruster, 1000, client: sam).int_at("id")
    expect status_of(id) == "proposed"
    expect propose(thruster, 1000, kind: "required", client: sam).status() == 403
    expect prioritize(id, 1, sam).status() == 403
    expect prioritize(id, 0).status() == 400 and prioritize(id, 3).status() == 204
    expect sam.get("/maneuvers/{id}").int_at("priority") == 3

    required = propose(thruster, 1000, kind: "required").int_at("id")
    expect prioritize(required, 1).text_at("code") == "required"
    expect sam.get("/maneuvers?status=approved").int_at("items.0.id") == required
  })
}

test "a maneuver that can't be priced is refused" {
  with_server(() => {
    (thruster, spare) = (set_up(), add_thruster("spare"))
    _ = calibrate(spare, from: "2027-06-02T00:00:00Z")
    expect propose(spare, 1000, day: 1).text_at("code") == "not_calibrated"
    expect propose(spare, 1000, day: 2).status() == 201
    expect propose(thruster, 0).status() == 400
  })
}

test "a proposal is canceled by whoever made it, or by the manager" {
  with_server(() => {
    (thruster, sam, sue) = (set_up(), join("sam", "scientist"), join("sue", "scientist"))
    (a, b) = (propose(thruster, 1, client: sam), propose(thruster, 1, client: sam))
    expect sue.delete("/maneuvers/{a.int_at("id")}").status() == 403
    expect sam.delete("/maneuvers/{a.int_at("id")}").status() == 204
    expect manager().delete("/maneuvers/{b.int_at("id")}").status() == 204
    expect sam.get("/maneuvers?status=canceled").int_at("items.size") == 2
    expect prioritize(a.int_at("id"), 1).text_at("code") == "closed"
  })
}

test "a maneuver is flown for as long as a firing names it" {
  with_server(() => {
    thruster = set_up()
    id = propose(thruster, 1000, kind: "required").int_at("id")
    expect fly(id + 1, thruster, second(0), 500).text_at("code") == "unknown_maneuver"
    firings = [(0, 500_000), (500, 500)].map(((at, ms)) => {
      fly(id, thruster, second(at), ms).int_at("firings.0.id")
    })

    expect manager().get("/firings?maneuver_id={id}").int_at("items.size") == 2
    expect manager().delete("/maneuvers/{id}").text_at("code") == "closed"

    _ = manager().delete("/firings/{firings[0]}")
    expect status_of(id) == "flown"
    _ = manager().delete("/firings/{firings[1]}")
    expect status_of(id) == "approved"
  })
}
