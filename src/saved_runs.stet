// The runs that plans have saved: reading them with their stops, and showing them.
import error
import json { Json }
import sql { Row }
import server/db { Page, Tx }
import server/http
import server/verbs { Verbs }
import ./access { Driver, Paging }
import ./manifests { Stop }
import ./units { PositiveLiters }

pub fn add_routes(edit router: http.Router<Text>) {
  router.query("GET /runs", list_runs)
  router.query("GET /runs/:id", show_run)
}

pub type Status = planned | underway | finished | canceled
pub Status is Row

pub data RunRow is Row {
  id: Int,
  plan_id: Int,
  tanker_id: Int,
  status: Status,
  loaded_liters: PositiveLiters,
  loads_at: Moment,
  returns_at: Moment,
}

pub data StopRow { run_id: Int, position: Int, stop: Stop }
pub StopRow is Row { keyed_by = ["run_id", "position"] }

pub data SavedRun { row: RunRow, stops: List<Stop> }

fn with_stops(edit tx: Tx, rows: [RunRow]) -> List<SavedRun> {
  var stops = Map<Int, List<Stop>>()
  ids = rows.map(row => row.id)
  for found in tx.all<StopRow>(
    "select * from {access.stops()} where run_id = any({ids}) order by run_id, position"
  ) {
    stops.get_or_insert(found.run_id, []).push(found.stop)
  }

  rows.map(row => SavedRun { row, stops: stops.get(row.id) else panic("every run has a stop") })
}

pub fn of_plan(edit tx: Tx, plan_id: Int) -> List<SavedRun> {
  rows = tx.all<RunRow>("select * from {access.runs()} where plan_id = {plan_id} order by id")
  with_stops(edit tx, rows)
}

pub fn underway(edit tx: Tx) -> List<SavedRun> {
  rows = tx.all<RunRow>("select * from {access.runs()} where status = 'underway' order by id")
  with_stops(edit tx, rows)
}

pub fn find(edit tx: Tx, id: Int) -> SavedRun {
  row = error.found(tx.find<RunRow>(access.runs(), id))
  with_stops(edit tx, [row])[0]
}

// ## Showing

pub data RunView {
  id: Int,
  plan_id: Int,
  tanker_id: Int,
  status: Status,
  loaded_liters: PositiveLiters,
  loads_at: Moment,
  returns_at: Moment,
  stops: List<Stop>,
}

pub RunView is Json

pub fn SavedRun.view(self) -> RunView {
  RunRow { id, plan_id, tanker_id, status, loaded_liters, loads_at, returns_at } = @row
  RunView { id, plan_id, tanker_id, status, loaded_liters, loads_at, returns_at, stops: @stops }
}

fn show_run(_: Driver, edit tx: Tx, id: Int) -> RunView { find(edit tx, id).view() }

data Filter is http.Query { tanker_id: Int? = none, status: Status? = none }

// A tanker's runs in one plan are numbered in the order that it's to make them.
fn list_runs(_: Driver, edit tx: Tx, filter: Filter, paging: Paging) -> Page<RunView> {
  var rows = access.runs()
  if filter.tanker_id is some(tanker_id) { rows = rows.where("tanker_id = {tanker_id}") }
  if filter.status is some(status) { rows = rows.where("status = {status}") }
  page = tx.page<RunRow>(rows, "id", paging.page())
  Page { items: with_stops(edit tx, page.items).map(run => run.view()), next: page.next }
}
