// The fuel that drivers report having put in a site's tank.
import json { Json }
import sql { Row }
import server/db { Page, Tx }
import server/http { Created }
import server/row
import server/verbs { Verbs }
import ./access { Driver, Paging }
import ./fuel
import ./units { PositiveLiters }

pub fn add_routes(edit router: http.Router<Text>) {
  router.change("POST /sites/:site_id/deliveries", add_delivery)
  router.query("GET /sites/:site_id/deliveries", list_deliveries)
}

data NewDelivery is Json { liters: PositiveLiters, at: Moment? }
data Delivery is Json, Row { id: Int, at: Moment, liters: Int, reported_by: Int }

fn add_delivery(driver: Driver, edit tx: Tx, site_id: Int, new: NewDelivery) -> Created<Delivery> {
  tank = fuel.find_tank(edit tx, site_id)
  tank.check_holds(new.liters)
  at = fuel.report_time(edit tx, tank, new.at)

  delivery = row.required(tx.execute_one<Delivery>("""
    insert into {access.deliveries_for(driver)} (site_id, at, liters, reported_by)
    values ({site_id}, {at}, {new.liters}, {access.account_id(driver)})
    returning *
    """))
  fuel.refresh(edit tx, tank)
  Created(delivery)
}

fn list_deliveries(_: Driver, edit tx: Tx, site_id: Int, paging: Paging) -> Page<Delivery> {
  tank = fuel.find_tank(edit tx, site_id)
  tx.page<Delivery>(access.deliveries().where("site_id = {tank.id}"), "at desc", paging.page())
}
