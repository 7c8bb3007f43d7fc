// The towers, each with a generator and its tank.
import error
import json { Json }
import sql { Row }
import server/db { Tx }
import server/http { Created }
import server/row_ids { Id }
import server/verbs { Verbs }
import ./access { Operator, Sites }
import ./units { BurnRate, Latitude, Longitude, Name, PositiveLiters }

pub fn add_routes(edit router: http.Router<Text>) { router.change("POST /sites", add_site) }

// What an operator says about a site.
data Details is Json {
  name: Name,
  latitude: Latitude,
  longitude: Longitude,
  tank_liters: PositiveLiters,
  rated_liters_per_hour: BurnRate,
  has_grid_power: Bool = false,
}

data Site is Json, Row {
  id: Id<Sites>,
  name: Text,
  latitude: Latitude,
  longitude: Longitude,
  tank_liters: PositiveLiters,
  rated_liters_per_hour: BurnRate,
  has_grid_power: Bool,
}

fn add_site(operator: Operator, edit tx: Tx, new: Details) -> Created<Site> {
  Created(
    tx.execute_one<Site>("""
      insert into {access.sites_for(operator)}
        (name, latitude, longitude, tank_liters, rated_liters_per_hour, has_grid_power)
      values ({new.name}, {new.latitude}, {new.longitude}, {new.tank_liters},
        {new.rated_liters_per_hour}, {new.has_grid_power})
      on conflict (name) do nothing returning *
      """)
      else fail error.conflict("another site has that name", code: "name_taken")
  )
}
