// The first admin's requests about tankers, plans and runs, and what their replies say.
import json
import server/scenarios { Reply }
import /src/main { admin }
import /src/manifests { Stop }
import /src/saved_runs { RunView }
import ./timing { held_up }

// ## Tankers

// Its depot is on the equator.
pub fn add_tanker(capacity_liters: Int, longitude: F64 = 0.0) -> Int {
  body = json.object()
    .put("name", "Tanker")
    .put("capacity_liters", capacity_liters)
    .put("depot_latitude", 0.0)
    .put("depot_longitude", longitude)
  admin().post("/tankers", body.finish()).int_at("id")
}

// A tanker takes just under an hour to drive this far along the equator.
pub const an_hour_east = 0.2767

pub fn set_in_service(tanker_id: Int, is_in_service: Bool) {
  body = json.object().put("is_in_service", is_in_service).finish()
  expect admin().patch("/tankers/{tanker_id}", body).status() == 200
}

// ## Plans

pub fn make_plan() -> Reply { admin().post("/plans", "\{}") }

// A site with no fuel to come, as it's shown in `unreached`.
pub fn unreached_json(site_id: Int, dry_at: Moment, importance: Int = 1) -> Text {
  "[\{\"site_id\":{site_id},\"importance\":{importance},\"dry_at\":\"{dry_at}\",\"arrives_at\":null}]"
}

// Makes a plan, which is held up after this many calls to the database while `meanwhile` runs.
pub fn held_plan<T: Owned>(calls: Int, meanwhile: concurrent fn() -> T) -> (Reply, T) {
  held_up(1s * calls + 100ms, make_plan, meanwhile)
}

// By then a plan has begun to read, and hasn't begun to save.
pub const while_reading = 4

// ## Runs

pub fn load(run_id: Int, liters: Int) -> Reply {
  admin().post("/runs/{run_id}/load", json.object().put("liters", liters).finish())
}

pub fn pump(run_id: Int, site_id: Int, liters: Int, at: Moment? = none) -> Reply {
  admin().post(
    "/sites/{site_id}/deliveries",
    json.object().put("liters", liters).put("run_id", run_id).put("at", at).finish(),
  )
}

pub fn finish(run_id: Int) -> Reply { admin().post("/runs/{run_id}/finish", "") }

pub fn runs_where(query: Str) -> List<RunView> {
  json.decode<List<RunView>>(admin().get("/runs?{query}").json_at("items"))
}

// That of every run, in the order of their ids.
pub fn run_statuses() -> Text { runs_where("").map(run => "{run.status}").join(" ") }

pub fn stops_of(run_id: Int) -> List<Stop> {
  json.decode<List<Stop>>(admin().get("/runs/{run_id}").json_at("stops"))
}

pub fn stops_made(run_id: Int) -> List<Int> {
  stops = stops_of(run_id)
  List.filled_by(stops.size, at => at).filter(at => stops[at].is_done)
}

pub fn scheduled(run_id: Int) -> List<Int> {
  run = admin().get("/runs/{run_id}")
  List.filled_by(run.int_at("stops.size"), at => run.int_at("stops.{at}.liters"))
}

// A run's times of day, as it loads, stops and returns.
pub fn timetable(run_id: Int) -> Text {
  run = admin().get("/runs/{run_id}")
  stops = List.filled_by(run.int_at("stops.size"), at => run.text_at("stops.{at}.arrives_at"))
  ([run.text_at("loads_at")] + stops + [run.text_at("returns_at")])
    .map(at => copy at[11..].trim_suffix(":00.000Z"))
    .join(" ")
}
