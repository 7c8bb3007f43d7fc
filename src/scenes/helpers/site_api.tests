// The first admin's requests about sites, and what their replies say.
import json
import server/scenarios { Reply, TestClient }
import /src/main { admin }
import ./timing { start_plus }

// ## Sites

// Every site is on the equator.
pub fn post_site(
  name: Str,
  longitude: F64 = 0.0,
  tank: Int = 1000,
  rated: Int = 8,
  has_grid_power: Bool = false,
  client: TestClient = admin(),
) -> Reply {
  var body = json.object()
    .put("name", name)
    .put("latitude", 0.0)
    .put("longitude", longitude)
    .put("tank_liters", tank)
    .put("rated_liters_per_hour", rated)
  if has_grid_power { body = body.put("has_grid_power", true) }
  client.post("/sites", body.finish())
}

pub fn add_site(name: Str, longitude: F64 = 0.0) -> Int { post_site(name, longitude).int_at("id") }

pub fn dipped_site(name: Str, longitude: F64, liters: Int) -> Int {
  id = add_site(name, longitude)
  expect dip(id, liters, start_plus(0)).status() == 201
  id
}

pub fn relay(site_id: Int, uplink_ids: [Int]) -> Reply {
  admin().put("/sites/{site_id}/relays", json.object().put("relays_through", uplink_ids).finish())
}

// ## Forecasts

pub fn site(id: Int) -> Reply { admin().get("/sites/{id}") }

pub fn liters_left(id: Int) -> (Int, Int) {
  found = site(id)
  (found.int_at("least_liters"), found.int_at("most_liters"))
}

pub fn dry_times(id: Int) -> List<Text> {
  shown = site(id)
  [shown.text_at("earliest_dry_at"), shown.text_at("latest_dry_at")]
}

pub fn burn_rates(id: Int) -> Text {
  found = site(id)
  slowest = found.json_at("slowest_liters_per_hour")
  "{slowest} to {found.json_at("fastest_liters_per_hour")} from {found.int_at("burn_samples")}"
}

// ## Reports and logs

pub fn dip(site_id: Int, liters: Int, at: Moment? = none) -> Reply {
  admin()
    .post("/sites/{site_id}/readings", json.object().put("liters", liters).put("at", at).finish())
}

pub fn readings_of(site_id: Int) -> List<Text> {
  listed = admin().get("/sites/{site_id}/readings")
  List.filled_by(listed.int_at("items.size"), at => listed.json_at("items.{at}"))
}

pub fn deliver(site_id: Int, liters: Int, at: Moment? = none) -> Reply {
  admin()
    .post("/sites/{site_id}/deliveries", json.object().put("liters", liters).put("at", at).finish())
}

pub fn mend(site_id: Int, id: Int, liters: Int, client: TestClient = admin()) -> Reply {
  client.patch("/sites/{site_id}/deliveries/{id}", json.object().put("liters", liters).finish())
}

pub fn deliveries_of(site_id: Int) -> Text {
  admin().get("/sites/{site_id}/deliveries").json_at("items")
}

pub fn log_period(site_id: Int, from: Moment, until: Moment, load_percent: Int) -> Reply {
  body =
    json.object().put("started_at", from).put("ended_at", until).put("load_percent", load_percent)
  admin().post("/sites/{site_id}/logs", body.finish())
}

pub fn log_hours(site_id: Int, from: Int, until: Int, load_percent: Int) -> Reply {
  log_period(site_id, start_plus(from), start_plus(until), load_percent)
}

// ## The grid

pub fn grid_json(
  ids: [Int],
  has_grid_power: Bool,
  at: Moment?,
  expected_back_at: Moment? = none,
) -> Text {
  json.object()
    .put("site_ids", ids)
    .put("has_grid_power", has_grid_power)
    .put("at", at)
    .put("expected_back_at", expected_back_at)
    .finish()
}

pub fn report_grid(
  ids: [Int],
  has_grid_power: Bool,
  at: Moment?,
  expected_back_at: Moment? = none,
) -> Reply {
  admin().post("/grid", grid_json(ids, has_grid_power, at, expected_back_at))
}

pub fn power_on(id: Int, hours: Int) {
  expect report_grid([id], true, start_plus(hours)).status() == 201
}

pub fn power_off(id: Int, hours: Int, expected_back_at: Moment? = none) {
  expect report_grid([id], false, start_plus(hours), expected_back_at).status() == 201
}

pub fn patch_grid(site_id: Int, has_grid_power: Bool) -> Reply {
  admin().patch("/sites/{site_id}", json.object().put("has_grid_power", has_grid_power).finish())
}

// Latest first, each with its time to the nearest hour from the scene's start.
pub fn grid_changes(site_id: Int) -> Text {
  listed = admin().get("/sites/{site_id}/grid")
  List
    .filled_by(listed.int_at("items.size"), index => {
      at = json.decode<Moment>(listed.json_at("items.{index}.at"))
      state = if listed.json_at("items.{index}.has_grid_power") == "true" { "on" } else { "off" }
      "{state} {(at + 30m - start_plus(0)).seconds().floor_div(3600)}"
    })
    .join(", ")
}

pub fn is_on_grid(id: Int) -> Bool {
  shown = site(id)
  has_power = shown.json_at("has_grid_power") == "true"
  for field in ["earliest_dry_at", "latest_dry_at"] {
    expect (shown.json_at(field) == "null") == has_power
  }

  has_power
}
