// The craft's own figures, which the manager sets.
import error
import json { Json }
import sql { Row }
import server/db { Tx }
import server/http { SignedIn }
import server/verbs { Verbs }
import ./access { Manager }
import ./units { Amount, Mass }

pub fn add_routes(edit router: http.Router<Text>) {
  router.query("GET /craft", show)
  router.change("PUT /craft", set)
}

// `loaded_mg` is the propellant that was on board before the first firing.
pub data Craft is Json, Row {
  dry_mass_mg: Mass,
  loaded_mg: Mass,
  loaded_uncertainty_mg: Mass,
  reserve_mg: Mass,
}

pub fn Craft.loaded(self) -> Amount {
  claim result.is_around(@loaded_mg, @loaded_uncertainty_mg)

  Amount.around(@loaded_mg, @loaded_uncertainty_mg)
}

pub fn load(edit tx: Tx) -> Craft {
  tx.one<Craft>("select * from {access.craft()}")
    else fail error.conflict("The manager hasn't set the craft's figures yet.", code: "no_craft")
}

fn show(_: SignedIn<Text>, edit tx: Tx) -> Craft { load(edit tx) }

fn set(manager: Manager, edit tx: Tx, take craft: Craft) -> Craft {
  access.take_turn(edit tx)
  error.check(craft.dry_mass_mg > 0, "dry_mass_mg has to be more than 0.")
  error.check(
    craft.loaded_uncertainty_mg <= craft.loaded_mg,
    "loaded_uncertainty_mg can't be more than loaded_mg.",
  )

  tx.execute("delete from {access.craft_for(manager)}")
  tx.insert(access.craft_for(manager), craft)
  craft
}
