// The craft's thrusters, which engineers name.
import error
import json { Json }
import sql { Row }
import server/db { Tx }
import server/http { Created, SignedIn }
import server/row_ids { Id }
import server/verbs { Verbs }
import ./access { Engineer, Thrusters }
import ./quotas
import ./units { Name }

const max_thrusters = 100

pub fn add_routes(edit router: http.Router<Text>) {
  router.read("GET /thrusters", list)
  router.change("POST /thrusters", add)
}

data Thruster is Json, Row { id: Id<Thrusters>, name: Text }
data AllThrusters is Json { items: List<Thruster> }

fn list(_: SignedIn<Text>) -> AllThrusters {
  AllThrusters { items: db.all<Thruster>("select * from {access.thrusters()} order by id") }
}

data NewThruster is Json { name: Name }

fn add(engineer: Engineer, edit tx: Tx, new: NewThruster) -> Created<Thruster> {
  access.take_turn(edit tx)
  quotas.check_room(
    edit tx,
    access.thrusters(),
    max_thrusters,
    "A craft can have {max_thrusters} thrusters at most.",
  )

  Created(
    tx.execute_one<Thruster>("""
      insert into {access.thrusters_for(engineer)} (name) values ({new.name})
      on conflict (name) do nothing returning *
      """)
      else fail error.conflict("Another thruster has that name.", code: "name_taken")
  )
}

pub fn check_exists(edit tx: Tx, id: Int) {
  if tx.find<Thruster>(access.thrusters(), id) is none {
    fail error.bad_request("There is no thruster {id}.", code: "unknown_thruster")
  }
}
