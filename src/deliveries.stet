// The fuel that drivers report having put in a site's tank.
import json { Json }
import sql { Row }
import server/db { Page, Tx }
import server/http { Created }
import server/row
import server/verbs { Verbs }
import ./access { Driver, Operator, Paging }
import ./checks { check_fits, report_time }
import ./dispatch
import ./fuel
import ./tanks
import ./units { PositiveLiters }

pub fn add_routes(edit router: http.Router<Text>) {
  router.change("POST /sites/:site_id/deliveries", add_delivery)
  router.query("GET /sites/:site_id/deliveries", list_deliveries)
}

// Fuel that didn't come on one of the plans' runs has no `run_id`.
data NewDelivery is Json { liters: PositiveLiters, at: Moment?, run_id: Int? }

// The last two are none until it's mended.
pub data Delivery is Row {
  id: Int,
  at: Moment,
  liters: Int,
  run_id: Int?,
  reported_by: Int,
  reported_liters: Int?,
  mended_by: Int?,
}

pub data DeliveryView is Json {
  id: Int,
  at: Moment,
  liters: Int,
  run_id: Int?,
  reported_by: Int,
  reported_liters: Int,
  mended_by: Int??,  // This is shown as null, where a missing `run_id` is left out.
}

pub fn Delivery.view(self) -> DeliveryView {
  DeliveryView {
    id: @id,
    at: @at,
    liters: @liters,
    run_id: @run_id,
    reported_by: @reported_by,
    reported_liters: @reported_liters else @liters,
    mended_by: some(@mended_by),
  }
}

fn add_delivery(
  driver: Driver,
  edit tx: Tx,
  site_id: Int,
  new: NewDelivery,
) -> Created<DeliveryView> {
  Created(fuel.write_and_refresh(edit tx, site_id, (edit within, permit) => {
    save_delivery(driver, edit within, permit, new).view()
  }))
}

fn save_delivery(driver: Driver, edit tx: Tx, permit: fuel.Permit, new: NewDelivery) -> Delivery {
  tank = permit.tank
  check_fits(tank, new.liters)
  at = report_time(edit tx, tank, new.at)
  stop_position: Int? = match new.run_id {
    some(run_id) => dispatch.take_from_run(driver, edit tx, run_id, tank.id, new.liters, at)
    none => none
  }

  row.required(tx.execute_one<Delivery>("""
    insert into {access.deliveries_for(driver, permit)}
      (site_id, at, liters, run_id, stop_position, reported_by)
    values ({tank.id}, {at}, {new.liters}, {new.run_id}, {stop_position}, {access.account_id(driver)})
    returning *
    """))
}

fn list_deliveries(_: Driver, edit tx: Tx, site_id: Int, paging: Paging) -> Page<DeliveryView> {
  tank = tanks.find(edit tx, site_id)
  page =
    tx.page<Delivery>(access.deliveries().where("site_id = {tank.id}"), "at desc", paging.page())
  Page { items: page.items.map(delivery => delivery.view()), next: page.next }
}
