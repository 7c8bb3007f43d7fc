// A site's tank and its generator's rating, which is all that a forecast needs of the site's row.
import error
import sql { Row }
import server/db { Tx }
import ./access
import ./units { BurnRate, PositiveLiters }

pub data Tank is Row { id: Int, tank_liters: PositiveLiters, rated_liters_per_hour: BurnRate }

pub fn find(edit tx: Tx, site_id: Int) -> Tank {
  error.found(tx.find<Tank>(access.sites(), site_id))
}
