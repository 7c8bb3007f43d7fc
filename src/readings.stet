// Dipstick readings. Each resets its site's estimate, and keeps what that estimate had been.
import json { Json }
import sql { Row }
import server/db { Page, Tx }
import server/http { Created }
import server/row
import server/verbs { Verbs }
import ./access { Driver, Paging }
import ./checks { check_fits, report_time }
import ./fuel
import ./gauge { Comparison }
import ./tanks
import ./units { Liters }

pub fn add_routes(edit router: http.Router<Text>) {
  router.change("POST /sites/:site_id/readings", add_reading)
  router.query("GET /sites/:site_id/readings", list_readings)
}

data NewReading is Json { liters: Liters, at: Moment? }

data Reading is Json, Row {
  id: Int,
  at: Moment,
  liters: Int,
  expected_least_liters: Int,
  expected_most_liters: Int,
  difference_liters: Int,  // From the middle of that range. It's negative if fuel is missing.
  reported_by: Int,
}

fn add_reading(driver: Driver, edit tx: Tx, site_id: Int, new: NewReading) -> Created<Reading> {
  Created(fuel.write_and_refresh(edit tx, site_id, (edit within, permit) => {
    save_reading(driver, edit within, permit, new)
  }))
}

fn save_reading(driver: Driver, edit tx: Tx, permit: fuel.Permit, new: NewReading) -> Reading {
  tank = permit.tank
  check_fits(tank, new.liters)
  at = report_time(edit tx, tank, new.at)
  estimate = fuel.forecast_at(edit tx, tank, at).estimate
  Comparison { least, most, difference } = estimate.compare(new.liters, at.seconds())

  row.required(tx.execute_one<Reading>("""
    insert into {access.readings_for(driver, permit)} (site_id, at, liters, expected_least_liters,
      expected_most_liters, difference_liters, reported_by)
    values ({tank.id}, {at}, {new.liters}, {least}, {most}, {difference}, {access.account_id(driver)})
    returning *
    """))
}

fn list_readings(_: Driver, edit tx: Tx, site_id: Int, paging: Paging) -> Page<Reading> {
  tank = tanks.find(edit tx, site_id)
  tx.page<Reading>(access.readings().where("site_id = {tank.id}"), "at desc", paging.page())
}
