import server/scenarios
import ./helpers { add_thruster, calibrate, join, manager, set_craft, with_server }

with scenarios

test "engineers enter calibrations, and everyone sees the newest first" {
  with_server(() => {
    _ = set_craft()
    (eve, sam) = (join("eve", "engineer"), join("sam", "scientist"))
    (a, b) = (add_thruster("A"), add_thruster("B"))
    expect calibrate(a, flow: 7, client: eve).int_at("entered_by") == 2
    expect calibrate(b, flow: 8, client: eve).status() == 201
    expect calibrate(a, client: sam).status() == 403
    expect sam.get("/calibrations").int_at("items.0.flow_ug_per_s") == 8
    expect sam.get("/calibrations?thruster_id={a}").int_at("items.0.flow_ug_per_s") == 7
  })
}

test "a calibration that no thruster could have is refused" {
  with_server(() => {
    _ = set_craft()
    thruster = add_thruster()
    expect calibrate(thruster, flow: 0).status() == 400
    expect calibrate(thruster, flow: 5, flow_uncertainty: 6).status() == 400
    expect calibrate(thruster, exhaust: 5, exhaust_uncertainty: 5).status() == 400
    expect calibrate(thruster, from: "0207-01-01T00:00:00Z").status() == 400
    expect calibrate(thruster + 1).text_at("code") == "unknown_thruster"
    expect manager().get("/calibrations").int_at("items.size") == 0
  })
}
