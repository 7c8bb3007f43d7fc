// Which sites a plan serves, and which it lists.
import json
import sql
import tasks
import server/scenarios { Reply }
import /src/main { admin, is_refused, with_older_database, with_server }
import /src/saved_runs { RunView }
import ./helpers/fleet_api {
  add_tanker, an_hour_east, load, make_plan, pump, run_statuses, runs_where, unreached_json,
}
import ./helpers/site_api {
  add_site, dipped_site, patch_grid, post_site, power_off, relay, report_grid,
}
import ./helpers/timing { start_plus, time_at }

with main

// ## Plans

test "the only tanker goes to the hub first, and the site that it's late for is listed" {
  with_server(() => {
    (lone, hub) = (dipped_site("Lone", an_hour_east, 20), dipped_site("Hub", -an_hour_east, 25))
    leaf = add_site("Leaf")
    _ = admin().patch("/sites/{leaf}", `{"has_grid_power":true}`)
    _ = relay(leaf, [hub])
    _ = add_tanker(1000)
    expect admin().get("/plans/latest").status() == 404

    plan = make_plan()
    expect plan.status() == 201 and plan.text_at("ends_at") == "{start_plus(24)}"
    expect plan.int_at("runs.size") == 1 and plan.int_at("runs.0.loaded_liters") == 1000
    expect plan.int_at("runs.0.stops.0.site_id") == hub
    expect plan.text_at("runs.0.stops.0.arrives_at") == "{start_plus(1) + 30m}"
    expect plan.int_at("unreached.size") == 1 and plan.int_at("unreached.0.site_id") == lone
    expect plan.text_at("unreached.0.dry_at") == "{start_plus(2)}"
    expect plan.text_at("unreached.0.arrives_at") == plan.text_at("runs.0.stops.1.arrives_at")
    expect admin().get("/plans/latest").body == plan.body
    expect is_refused("update run set loaded_liters = 1001")
  })
}

test "a site is planned for if its earliest dry time is in the plan's hours" {
  with_server(() => {
    id = dipped_site("Ridge", an_hour_east, 200)  // It lasts from 20 to 129 hours.
    tanker = add_tanker(1000)
    expect make_plan().int_at("runs.size") == 1
    expect admin().post("/plans", `{"hours":20}`).int_at("runs.size") == 0
    expect admin().post("/plans", `{"hours":73}`).status() == 400

    _ = admin().patch("/tankers/{tanker}", `{"is_in_service":false}`)
    expect make_plan().json_at("unreached")
      == "[\{\"site_id\":{id},\"importance\":1,\"dry_at\":\"{start_plus(20)}\",\"arrives_at\":null}]"
  })
}

test "of plans that are made at once, only the last one's runs stand" {
  with_server(() => {
    _ = dipped_site("Ridge", an_hour_east, 100)
    tanker = add_tanker(1000)
    expect tasks.map_index(3, _ => make_plan().status()) == [201, 201, 201]

    standing = admin().get("/runs?tanker_id={tanker}&status=planned")
    expect standing.json_at("items") == admin().get("/plans/latest").json_at("runs")
    expect admin().get("/runs?status=canceled").int_at("items.size") == 2
  })
}

// ## Waits between stops

// Hub is full, and towers with grid power relay through it. A has 20 liters, and B is next to it.
fn add_hub_and_neighbors(hub_tank: Int, hub_rating: Int, dependents: Int, b_liters: Int) {
  hub = dipped_site("Hub", 0.10, hub_tank)
  details = json.object().put("tank_liters", hub_tank).put("rated_liters_per_hour", hub_rating)
  expect admin().patch("/sites/{hub}", details.finish()).status() == 200
  expect admin().patch("/sites/{dipped_site("A", 0.11, 20)}", `{"tank_liters":500}`).status() == 200
  _ = dipped_site("B", 0.12, b_liters)
  for number in 0..dependents {
    id = add_site("Leaf {number}")
    expect patch_grid(id, true).status() == 200 and relay(id, [hub]).status() == 204
  }
}

test "the only tanker isn't parked for a day while a tower goes dark" {
  with_server(() => {
    add_hub_and_neighbors(hub_tank: 1000, hub_rating: 16, dependents: 3, b_liters: 100)
    _ = add_tanker(1000)
    expect admin().post("/plans", `{"hours":72}`).json_at("unreached") == "[]"

    first = runs_where("")[0]
    at_a = first.stops.first_where(stop => stop.site_id == 2) else panic("A is served first")
    expect load(1, first.loaded_liters).status() == 200
    expect pump(1, 2, at_a.liters).status() == 201
    expect make_plan().json_at("unreached") == "[]"
  })
}

test "nor is it parked for hours in a plan of a day" {
  with_server(() => {
    add_hub_and_neighbors(hub_tank: 200, hub_rating: 8, dependents: 5, b_liters: 50)
    _ = add_tanker(400)
    expect make_plan().json_at("unreached") == "[]"
  })
}

// ## Plans that count on the grid

fn expect_back(id: Int, at: Moment) { power_off(id, -1, at) }

// Each stop as its site, its time of day and its liters. Requests take time, so the times are as if
// the plan had been made at 09:00 sharp.
fn planned_stops(plan: Reply) -> List<(Int, Text, Int)> {
  lag = json.decode<Moment>(plan.json_at("made_at")) - start_plus(0)
  json.decode<List<RunView>>(plan.json_at("runs")).flat_map(run => run.stops.map(stop => {
    (stop.site_id, copy "{stop.arrives_at - lag}"[11..19], Int(stop.liters))
  }))
}

// A site with no fuel to come, as it's shown in `awaiting_grid`.
fn awaiting_json(site_id: Int, dry_at: Moment, expected_back_at: Moment) -> Text {
  "[\{\"site_id\":{site_id},\"importance\":1,\"dry_at\":\"{dry_at}\",\"arrives_at\":null,"
    + "\"expected_back_at\":\"{expected_back_at}\"}]"
}

test "a hub that expects the grid back soon gives way to a lone tower that doesn't" {
  with_server(() => {
    (east, west) = (dipped_site("East", 0.8301, 40), dipped_site("West", -0.8301, 40))
    leaf = post_site("Leaf", has_grid_power: true).int_at("id")
    _ = (relay(leaf, [east]), add_tanker(1000))
    first = make_plan()
    expect planned_stops(first).map(((id, at, _)) => "{id} {at}") == ["1 12:30:00", "2 18:49:59"]
    expect first.int_at("unreached.size") == 1 and first.int_at("unreached.0.site_id") == west

    expect_back(east, start_plus(1))
    expect admin().get("/plans/1").body == first.body
    second = make_plan()
    expect planned_stops(second).map(((id, at, _)) => "{id} {at}") == ["2 12:30:00"]
    expect second.json_at("unreached") == unreached_json(east, start_plus(4), importance: 2)
    expect second.json_at("awaiting_grid") == "[]"
  })
}

test "a site is sent fuel if it may run dry before its own end, or its expectation has come due" {
  back_at = each(
    start_plus(4) + 1s,
    start_plus(4) + 1ms,
    start_plus(0),
    start_plus(0) + 1ms,
    start_plus(9000),
  )
  with_server(() => {
    east = dipped_site("East", an_hour_east, 100)
    _ = add_tanker(1000)
    expect_back(east, back_at)
    plan = make_plan()
    expect planned_stops(plan) == [(east, "10:30:00", 915)] and plan.json_at("unreached") == "[]"
    expect plan.json_at("awaiting_grid") == "[]"
  })
}

test "a site that lasts to its own end is left to await the grid, and that's saved with the plan" {
  with_server(() => {
    east = dipped_site("East", an_hour_east, 100)
    _ = add_tanker(1000)
    expect_back(east, start_plus(4))
    first = make_plan()
    expect first.json_at("runs") == "[]" and first.json_at("unreached") == "[]"
    expect first.json_at("awaiting_grid") == awaiting_json(east, start_plus(10), start_plus(4))

    expect_back(east, start_plus(4) + 1s)
    expect make_plan().json_at("awaiting_grid") == "[]"
    expect admin().get("/plans/1").body == first.body
  })
}

test "a site is only brought enough for its own end, and its run stays when the grid is back" {
  with_server(() => {
    east = dipped_site("East", an_hour_east, 20)
    _ = add_tanker(100)
    expect make_plan().int_at("runs.size") == 3
    expect_back(east, start_plus(3))
    plan = make_plan()
    expect planned_stops(plan) == [(east, "10:30:00", 100)] and plan.json_at("unreached") == "[]"
    expect plan.json_at("awaiting_grid") == awaiting_json(east, start_plus(12), start_plus(3))

    expect report_grid([east], true, none).status() == 201
    expect admin().get("/plans/latest").body == plan.body
    expect run_statuses() == "canceled canceled canceled planned"
    after = make_plan()
    for list in ["runs", "unreached", "awaiting_grid"] { expect after.json_at(list) == "[]" }
  })
}

test "a site whose fuel comes after its own end awaits the grid, beside one that's unreached" {
  with_server(() => {
    a = dipped_site("A", 2.0, 70)
    _ = add_tanker(1000)
    expect load(1, make_plan().int_at("runs.0.loaded_liters")).status() == 200
    power_off(a, 0, start_plus(0) + 30m)
    b = dipped_site("B", 9.0, 50)

    plan = make_plan()
    expect plan.json_at("runs") == "[]"
    expect plan.int_at("awaiting_grid.size") == 1 and plan.int_at("awaiting_grid.0.site_id") == a
    expect time_at(plan, "awaiting_grid.0.dry_at") == 7h
    expect time_at(plan, "awaiting_grid.0.arrives_at") == 7h + 44m
    expect plan.json_at("unreached") == unreached_json(b, start_plus(5))
    expect admin().get("/plans/latest").body == plan.body
  })
}

test "sites that await the grid are in the order of unreached ones" {
  with_server(() => {
    ids = [200, 150, 100, 100, 900].map(liters => dipped_site("{Clock.now()}", 0.0, liters))
    _ = (relay(5, [2]), report_grid(ids, false, start_plus(-1), start_plus(1)))
    plan = make_plan()
    listed = List.filled_by(
      plan.int_at("awaiting_grid.size"),
      at => plan.int_at("awaiting_grid.{at}.site_id"),
    )
    expect listed == [2, 3, 4, 1]
  })
}

const older_plan: Sql = """
  insert into site values (1, 'East', 0, 0, 1000, 8, false);
  insert into plan values (1, '2027-03-01 09:00Z', '2027-03-02 09:00Z');
  insert into unreached values (1, 1, 1, '2027-03-01 19:00Z', null)
  """

test "an older build's plan has no site awaiting the grid" {
  with_older_database(before: :create_grid_change, rows: older_plan, () => {
    plan = admin().get("/plans/1")
    expect plan.json_at("unreached") == unreached_json(1, start_plus(10))
    expect plan.json_at("awaiting_grid") == "[]"
  })
}
