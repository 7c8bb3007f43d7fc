// The runs that plans have saved.
import error
import format
import json { Json }
import sql { Row }
import server/db { Page, Tx }
import server/http
import server/verbs { Verbs }
import ./access { Driver, Paging }
import ./units { Liters, PositiveLiters }

pub fn add_routes(edit router: http.Router<Text>) {
  router.query("GET /runs", list_runs)
  router.query("GET /runs/:id", show_run)
}

pub type Status = planned | canceled
pub Status is Row

pub data RunRow is Row {
  id: Int,
  plan_id: Int,
  tanker_id: Int,
  status: Status,
  loaded_liters: PositiveLiters,
  loads_at: Moment,
  returns_at: Moment,
}

pub data Stop { site_id: Int, arrives_at: Moment, liters: Liters }

pub data StopRow { run_id: Int, position: Int, stop: Stop }
pub StopRow is Row

pub data RunView { run: format.Flat<RunRow>, stops: List<Stop> }
pub RunView is Json

fn with_stops(edit tx: Tx, runs: [RunRow]) -> List<RunView> {
  var stops = Map<Int, List<Stop>>()
  ids = runs.map(run => run.id)
  for found in tx.all<StopRow>(
    "select * from {access.stops()} where run_id = any({ids}) order by run_id, position"
  ) {
    stops.get_or_insert(found.run_id, []).push(found.stop)
  }

  runs.map(run => RunView {
    run: format.Flat(run),
    stops: stops.get(run.id) else panic("every run has a stop"),
  })
}

pub fn runs_of_plan(edit tx: Tx, plan_id: Int) -> List<RunView> {
  runs = tx.all<RunRow>("select * from {access.runs()} where plan_id = {plan_id} order by id")
  with_stops(edit tx, runs)
}

fn find(edit tx: Tx, id: Int) -> RunView {
  run = error.found(tx.find<RunRow>(access.runs(), id))
  with_stops(edit tx, [run])[0]
}

fn show_run(_: Driver, edit tx: Tx, id: Int) -> RunView { find(edit tx, id) }

data Filter is http.Query { tanker_id: Int? = none, status: Status? = none }

// A tanker's runs in one plan are numbered in the order that it's to make them.
fn list_runs(_: Driver, edit tx: Tx, filter: Filter, paging: Paging) -> Page<RunView> {
  var rows = access.runs()
  if filter.tanker_id is some(tanker_id) { rows = rows.where("tanker_id = {tanker_id}") }
  if filter.status is some(status) { rows = rows.where("status = {status}") }
  page = tx.page<RunRow>(rows, "id", paging.page())
  Page { items: with_stops(edit tx, page.items), next: page.next }
}
