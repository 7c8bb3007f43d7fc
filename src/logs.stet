// The hours that each generator ran, and at what load.
import error
import json { Json }
import sql { Row }
import server/db { Page, Tx }
import server/http { Created }
import server/verbs { Verbs }
import ./access { Driver, Operator, Paging }
import ./checks { bad_field, check_past }
import ./fuel
import ./history { Period }
import ./tanks

pub fn add_routes(edit router: http.Router<Text>) {
  router.change("POST /sites/:site_id/logs", add_entry)
  router.query("GET /sites/:site_id/logs", list_entries)
  router.change("DELETE /sites/:site_id/logs/:id", remove_entry)
}

data Entry is Json, Row { id: Int, started_at: Moment, ended_at: Moment, load_percent: Int }

fn add_entry(operator: Operator, edit tx: Tx, site_id: Int, new: Period) -> Created<Entry> {
  Created(fuel.write_and_refresh(edit tx, site_id, (edit within, permit) => {
    save_entry(operator, edit within, permit, new)
  }))
}

fn save_entry(operator: Operator, edit tx: Tx, permit: fuel.Permit, new: Period) -> Entry {
  check_past("started_at", new.started_at)
  check_past("ended_at", new.ended_at)
  if new.ended_at <= new.started_at { fail bad_field("ended_at", "must be after started_at") }

  tx.execute_one<Entry>("""
    insert into {access.logs_for(operator, permit)} (site_id, started_at, ended_at, load_percent)
    values ({permit.tank.id}, {new.started_at}, {new.ended_at}, {new.load_percent})
    on conflict do nothing returning *
    """)
    else fail error.conflict("some of that time is already logged", code: "overlap")
}

fn list_entries(_: Driver, edit tx: Tx, site_id: Int, paging: Paging) -> Page<Entry> {
  tank = tanks.find(edit tx, site_id)
  tx.page<Entry>(
    access.logs().where("site_id = {tank.id}"),
    "ended_at desc, id desc",
    paging.page(),
  )
}

// A wrong entry is mended by removing it and logging that time again.
fn remove_entry(operator: Operator, edit tx: Tx, site_id: Int, id: Int) {
  fuel.write_and_refresh(edit tx, site_id, (edit within, permit) => {
    within.must_change("delete from {access.logs_for(operator, permit)} where id = {id}")
  })
}
