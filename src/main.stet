// An HTTP service that works out how much propellant a probe has left, and which maneuvers it can
// still afford. Any number of copies can share the database.
//
// flow, spans, ledger, rocket, routine and plan do the arithmetic, and use no database. history and
// budget feed them from the tables in database.stet, and access.stet says who may change those.
//
// What must never happen, and what stops it (NOTES.md has the rules in full):
// - A maneuver is approved that isn't covered. The claims below put plan's proved check before each
//   approval, and changes take turns, so what it read is still true at the commit.
//   An approved one that's moved or resized is checked again, in replanning.stet.
// - A firing is charged twice. The database refuses one that overlaps another, and a maneuver's
//   planned cost is dropped by the very row that records its firing. A routine firing's row
//   replaces its share of an allowance in the same way.
// - A figure goes stale. Only each firing's own use is stored, and a calibration reprices those in
//   its own transaction, or the database refuses it. Totals and prices are worked out for each
//   request.

import cores
import keys
import settings
import system
import server/config
import server/db { Db, Tx }
import server/http
import server/tables
import ./access { Role }
import ./accounts
import ./allowances
import ./approvals
import ./budget
import ./budget_report
import ./calibrations
import ./cover
import ./craft
import ./database
import ./estimates
import ./firings
import ./maneuvers
import ./propellant
import ./replanning
import ./thrusters

// A change takes its turn before it writes any of the mission's records, and reads none before
// that.
claim before access.craft_for inside db.change { access.take_turn returned _ }
claim before access.thrusters_for inside db.change { access.take_turn returned _ }
claim before access.calibrations_for inside db.change { access.take_turn returned _ }
claim before access.firings_for inside db.change { access.take_turn returned _ }
claim before access.estimates_for inside db.change { access.take_turn returned _ }
claim before access.maneuvers_for inside db.change { access.take_turn returned _ }
claim before access.all_maneuvers_for inside db.change { access.take_turn returned _ }
claim before access.maneuver_to_approve inside db.change { access.take_turn returned _ }
claim before access.maneuver_to_replan inside db.change { access.take_turn returned _ }
claim before access.impacts_for inside db.change { access.take_turn returned _ }
claim before access.allowances_for inside db.change { access.take_turn returned _ }
claim before access.allowances_to_void inside db.change { access.take_turn returned _ }
claim before access.allowance_impacts_for inside db.change { access.take_turn returned _ }

claim before access.take_turn inside db.change {
  access.take_turn returned _ or not tables.Shared.rows called
}

// A maneuver is approved only if it was found affordable, by the last budget that was loaded in the
// same transaction.
claim before access.maneuver_to_approve(_, id) inside db.change {
  last budget.load returned loaded and last cover.can_afford(loaded, id) returned true
}

// Each approval needs a new budget, since two that are each affordable may not be so together.
claim before access.maneuver_to_approve inside db.change {
  after access.maneuver_to_approve returned _ { budget.load returned _ }
}

// Nor has that transaction changed the plan in any other way.
claim before access.maneuver_to_approve inside db.change {
  not access.craft_for called
    and not access.calibrations_for called
    and not access.firings_for called
    and not access.estimates_for called
    and not access.maneuvers_for called
    and not access.all_maneuvers_for called
    and not access.maneuver_to_replan called
    and not access.allowances_for called
    and not access.allowances_to_void called
}

// Only one route changes a maneuver's time or size, and never one that it found flown or canceled.
claim before access.maneuver_to_replan(_, id) inside replanning.change_plan {
  last maneuvers.find(_, id) returned some(found) and found.status is not :flown | :canceled
}

fn add_routes(edit router: http.Router<Text>) {
  accounts.add_routes(edit router)
  craft.add_routes(edit router)
  thrusters.add_routes(edit router)
  calibrations.add_routes(edit router)
  firings.add_routes(edit router)
  propellant.add_routes(edit router)
  estimates.add_routes(edit router)
  maneuvers.add_routes(edit router)
  allowances.add_routes(edit router)
  budget_report.add_routes(edit router)
  approvals.add_routes(edit router)
  replanning.add_routes(edit router)
  router.health("/healthz", () => true)
}

// HOSTS lists the names that the server answers to, and DATABASE_URL names the database.
fn main() {
  system.private_file_modes()  // so that this machine's other users can't read what it saves
  host = settings.host("HOST") else "127.0.0.1"
  port = settings.port("PORT") else 8080
  admin_token = Keys.get("ADMIN_TOKEN") else fail config.invalid("ADMIN_TOKEN", "it isn't set")
  if not keys.has_min_size(admin_token, 16) {
    fail config.invalid("ADMIN_TOKEN", "it's under 16 bytes, so it could be guessed")
  }

  // Ranking goes through the whole plan once for each maneuver, so it's given extra CPU time. And a
  // change may have to wait for a long repricing.
  http_config = http.Config {
    max_body: 65_536,
    cpu: 2s,
    time_limit: 2m,
    staff_role: Int(Role.manager),
  }

  // Check the settings first, since a migration can't be undone.
  http_config.validate(host)

  // Changes take turns. If they were serializable instead, a long repricing would have to start
  // again whenever a quick change got in first.
  var opened = db.open_from_settings(db.all_read_committed())
  opened.migrate<database.Migrations>()

  // Up to four cores serve requests. They share what's created above, and the database's
  // connections. Each has its own copy of anything that's created inside this call.
  cores.each(config.core_count(port), _ => {
    with Db = opened {
      http.serve(
        host,
        port,
        http_config,
        request => access.sign_in(request, admin_token),
        http.json_errors,
        add_routes,
      )
    }
  })
}
