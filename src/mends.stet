// An operator puts a delivery's figure right, and its site and its run follow.
import error
import json { Json }
import server/db { Tx }
import server/http
import server/verbs { Verbs }
import ./access { Driver, Operator }
import ./checks { check_fits }
import ./deliveries { Delivery, DeliveryView }
import ./dispatch
import ./fuel
import ./manifests { LoadedStop, Pumped }
import ./saved_runs
import ./units { PositiveLiters }

pub fn add_routes(edit router: http.Router<Text>) {
  // A mend goes over its run's deliveries again, which takes half a second for the largest run.
  router.with(
    http.Options { cpu: 5s },
    group => group.change("PATCH /sites/:site_id/deliveries/:id", mend_delivery),
  )
}

data Mend is Json { liters: PositiveLiters }

fn mend_delivery(
  operator: Operator,
  edit tx: Tx,
  site_id: Int,
  id: Int,
  mend: Mend,
) -> DeliveryView {
  fuel.write_and_refresh(edit tx, site_id, (edit within, permit) => {
    save_mend(operator, edit within, permit, id, mend.liters).view()
  })
}

fn save_mend(
  operator: Operator,
  edit tx: Tx,
  permit: fuel.Permit,
  id: Int,
  liters: PositiveLiters,
) -> Delivery {
  mended = error.found(tx.execute_one<Delivery>("""
    update {access.deliveries_to_mend(operator, permit)}
    set liters = {liters}, reported_liters = coalesce(reported_liters, liters),
      mended_by = {access.account_id(operator.caller)}
    where id = {id} returning *
    """))

  // Either of these may refuse the mend, which rolls it back.
  check_fits(permit.tank, liters)
  if mended.run_id is some(run_id) { follow_mend(operator.caller, edit tx, run_id) }
  mended
}

// Call this once one of the run's deliveries has its new figure.
fn follow_mend(driver: Driver, edit tx: Tx, id: Int) {
  before = saved_runs.find(edit tx, id)
  run = before.row
  pumped = tx.all<Pumped>(
    "select liters, stop_position from {access.deliveries()} where run_id = {id} order by id"
  )
  stops = tx.all<LoadedStop>("""
    select site_id, arrives_at, liters, is_done, coalesce(uncut_liters, liters) as uncut_liters
    from {access.stops()} where run_id = {id} order by position
    """)
  after = manifests.after_mend(run.loaded_liters, stops, pumped) else fail error.conflict(
    "the run would have delivered more than the {run.loaded_liters} liters that it loaded",
    code: "not_aboard",
  )

  if run.status is not :underway { return }
  dispatch.save_progress(driver, edit tx, before, after, 0s)
}
