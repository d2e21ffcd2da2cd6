import server/scenarios
import ./helpers { add_thruster, calibrate, fire, manager, second, set_craft, with_server }

with scenarios

fn left() -> List<Int> {
  reply = manager().get("/propellant")
  ["low_mg", "best_mg", "high_mg"].map(name => reply.int_at("left.{name}"))
}

test "what's left is the load less every thruster's use, to the milligram" {
  with_server(() => {
    expect manager().get("/propellant").text_at("code") == "no_craft"
    _ = set_craft(loaded: 10_000, uncertainty: 50)
    expect left() == [9950, 10_000, 10_050]

    (a, b, _) = (add_thruster("A"), add_thruster("B"), add_thruster("spare"))
    _ = calibrate(a, flow: 1500)
    _ = calibrate(b, flow_uncertainty: 100_000)
    for at in 0..3 { _ = fire(a, second(at), 1000) }
    _ = fire(b, second(0), 1000)
    _ = manager().delete("/firings/{fire(b, second(9), 5000).int_at("firings.0.id")}")

    reply = manager().get("/propellant")
    expect [0, 1, 2].map(n => reply.int_at("thrusters.{n}.used.best_mg")) == [6, 1000, 0]
    expect [0, 1, 2].map(n => reply.int_at("thrusters.{n}.firings")) == [3, 1, 0]
    expect reply.int_at("used_mg") == 1006 and reply.int_at("uncertainty_mg") == 153
    expect left() == [8844, 8994, 9147]
  })
}
