// The runs that plans have saved, as drivers load them, deliver from them and finish them.
import error
import json { Json }
import server/db { Tx }
import server/http
import server/row
import server/verbs { Verbs }
import ./access { Driver }
import ./checks { bad_field }
import ./manifests { Manifest, Stop }
import ./runs { loading_time, stop_time }
import ./saved_runs { RunRow, RunView, SavedRun, Status, StopRow }
import ./sites
import ./tankers
import ./units { PositiveLiters }

pub fn add_routes(edit router: http.Router<Text>) {
  router.change("POST /runs/:id/load", load)
  router.change("POST /runs/:id/finish", finish)
}

fn find_with_status(edit tx: Tx, id: Int, status: Status) -> SavedRun {
  found = saved_runs.find(edit tx, id)
  actual = found.row.status
  if actual != status {
    fail error.conflict("the run is {actual}, and not {status}", code: "wrong_status")
  }

  found
}

// Puts off the tanker's planned runs that come after `ahead`, whichever plan made them. Each moves
// as a whole, and only until the run before it is back.
pub fn put_off_runs_after(driver: Driver, edit tx: Tx, ahead: RunRow) {
  later = tx.all<RunRow>("""
    select * from {access.runs()}
    where tanker_id = {ahead.tanker_id} and status = 'planned' and id > {ahead.id} order by id
    """)

  var back_at = ahead.returns_at
  for run in later {
    if run.loads_at >= back_at { return }
    delay = back_at - run.loads_at
    back_at = run.returns_at + delay
    tx.save(access.runs_to_drive(driver), run, RunRow {
      ..run,
      loads_at: run.loads_at + delay,
      returns_at: back_at,
    })

    tx.must_change("""
      update {access.stops_to_drive(driver)} set arrives_at = arrives_at + {delay}
      where run_id = {run.id}
      """)
  }
}

// Saves the manifest's stops. Those that are still to come, and the return, are put off by `delay`,
// and the tanker's later runs make way.
fn save_manifest(
  driver: Driver,
  edit tx: Tx,
  before: SavedRun,
  manifest: Manifest,
  delay: Duration,
) {
  run_id = before.row.id
  if delay > 0s {
    run = row.required(tx.execute_one<RunRow>("""
      update {access.runs_to_drive(driver)} set returns_at = returns_at + {delay} where id = {run_id}
      returning *
      """))
    put_off_runs_after(driver, edit tx, run)
  }

  for position, stop in manifest.stops {
    arrives_at = if stop.is_done { stop.arrives_at } else { stop.arrives_at + delay }
    tx.save(
      access.stops_to_drive(driver),
      StopRow { run_id, position, stop: before.stops[position] },
      StopRow { run_id, position, stop: Stop { ..stop, arrives_at } },
    )
  }
}

// Saves a manifest that comes after the run's load. It may cut the stops, so their liters at
// loading are kept first, for a later mend to start from.
pub fn save_progress(
  driver: Driver,
  edit tx: Tx,
  before: SavedRun,
  manifest: Manifest,
  delay: Duration,
) {
  tx.execute("""
    update {access.stops_to_drive(driver)} set uncut_liters = liters
    where run_id = {before.row.id} and uncut_liters is null
    """)
  save_manifest(driver, edit tx, before, manifest, delay)
}

// How far `at` is past the end of a job that was to begin at `start`.
fn overrun(start: Moment, length: units.Seconds, at: Moment) -> Duration {
  Duration.from_seconds(max(at.seconds() - (start.seconds() + length), 0))
}

data Loaded is Json { liters: PositiveLiters }

fn load(driver: Driver, edit tx: Tx, id: Int, loaded: Loaded) -> RunView {
  before = find_with_status(edit tx, id, :planned)
  run = before.row
  tanker = row.required(tx.find<tankers.Tanker>(access.tankers(), run.tanker_id))
  if loaded.liters > tanker.capacity_liters {
    fail bad_field("liters", "is more than the tanker holds")
  }

  other = tx.one<Int>(
    "select id from {access.runs()} where tanker_id = {run.tanker_id} and status = 'underway'"
  )
  if other is some(other_id) {
    fail error.conflict("the tanker hasn't finished run {other_id}", code: "tanker_busy")
  }

  delay = overrun(run.loads_at, loading_time, Clock.now())
  tx.must_change("""
    update {access.runs_to_drive(driver)}
    set status = 'underway', loaded_liters = {loaded.liters}, load_delay = {delay},
      loaded_latitude = {tanker.details.depot_latitude}, loaded_longitude = {tanker.details.depot_longitude}
    where id = {id}
    """)
  save_manifest(driver, edit tx, before, Manifest(loaded.liters, before.stops), delay)
  saved_runs.find(edit tx, id).view()
}

// How late a tanker is for its next stop, or back at its depot, if it leaves this site at `at`.
fn detour_delay(edit tx: Tx, run: RunRow, left: Manifest, site_id: Int, at: Moment) -> Duration {
  tanker = row.required(tx.find<tankers.Tanker>(access.tankers(), run.tanker_id)).details
  (next, due_at) = match manifests.ahead(left.stops).first() {
    some(stop) => (sites.place_of(edit tx, stop.site_id), stop.arrives_at)
    none => (tanker.depot(), run.returns_at)
  }

  drive = sites.place_of(edit tx, site_id).drive_to(next, tanker.speed_kmh)
  overrun(due_at, 0, at + Duration.from_seconds(drive))
}

// Call this before the delivery itself is saved. Returns the position of the stop that it ticks
// off.
pub fn take_from_run(
  driver: Driver,
  edit tx: Tx,
  id: Int,
  site_id: Int,
  liters: PositiveLiters,
  at: Moment,
) -> Int? {
  before = find_with_status(edit tx, id, :underway)
  delivered = row.required(
    tx.one<Int>(
      "select coalesce(sum(liters), 0)::bigint from {access.deliveries()} where run_id = {id}"
    )
  )
  manifest = Manifest(before.row.loaded_liters - delivered, before.stops)
  after = manifest.after_delivery(site_id, liters, at) else fail error.conflict(
    "the tanker has only {manifest.aboard} liters left",
    code: "not_aboard",
  )

  // The timetable no longer goes on from a missed stop, so going back to one is a detour.
  made = manifest.stop_for(site_id, at)
  delay = match made {
    some(position) if not manifests.is_missed(manifest.stops, position) =>
      overrun(manifest.stops[position].arrives_at, stop_time, at)
    else => detour_delay(edit tx, before.row, after, site_id, at)
  }

  save_progress(driver, edit tx, before, after, delay)
  made
}

// Any stops that weren't made are given up, and the next plan sees to their sites.
fn finish(driver: Driver, edit tx: Tx, id: Int) -> RunView {
  _ = find_with_status(edit tx, id, :underway)
  tx.must_change("update {access.runs_to_drive(driver)} set status = 'finished' where id = {id}")
  saved_runs.find(edit tx, id).view()
}
