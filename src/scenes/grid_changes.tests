// Sites that lose the grid and get it back.
import json
import sql
import server/scenarios { kill, start, wait }
import /src/main { add_account, admin, is_refused, with_older_database, with_server }
import ./helpers/fleet_api { make_plan }
import ./helpers/site_api {
  add_site, burn_rates, deliveries_of, dip, dipped_site, dry_times, grid_changes, grid_json,
  is_on_grid, liters_left, log_hours, patch_grid, post_site, power_off, power_on, readings_of,
  report_grid, site,
}
import ./helpers/timing { start_plus, wait_until }

with main

fn listed_ids(limit: Int) -> List<Int> {
  var ids = List<Int>(), after = ""
  loop {
    page = admin().get("/sites?limit={limit}&after={after}")
    for at in 0..page.int_at("items.size") { ids.push(page.int_at("items.{at}.id")) }
    after = json.parse(page.body).at("next").opt_text() else return ids
  }
}

// It got the grid a month ago, and read 1,000 at that same instant.
fn full_site_on_grid() -> Int {
  id = add_site("Ridge")
  power_on(id, -720)
  expect dip(id, 1000, start_plus(-720)).status() == 201
  id
}

test "a site burns nothing from when it's added with grid power until a PATCH takes that away" {
  with_server(() => {
    id = post_site("Ridge", has_grid_power: true).int_at("id")
    _ = dip(id, 500)
    wait(100h)
    expect is_on_grid(id) and liters_left(id) == (500, 500)
    expect dip(id, 490).int_at("difference_liters") == -10
    expect patch_grid(id, true).json_at("expected_back_at") == "null" and grid_changes(id) == "on 0"

    wait_until(start_plus(200))
    expect patch_grid(id, false).text_at("earliest_dry_at") == "{start_plus(249)}"
    expect not is_on_grid(id) and grid_changes(id) == "off 200, on 0"
    expect grid_changes(add_site("Ford")) == "" and admin().get("/sites/9/grid").status() == 404
  })
}

test "sites on the grid are listed after the others, by id" {
  limit = each(1, 3)
  with_server(() => {
    for liters in [300, 400, 100, 200, 0] { _ = dip(add_site("{liters}"), liters) }
    for id in [5, 1, 3] { _ = patch_grid(id, true) }
    expect listed_ids(limit) == [4, 2, 1, 3, 5]
  })
}

test "the database won't have a site show anything but its latest grid change" {
  with_server(() => {
    _ = (add_site("Ridge"), patch_grid(add_site("Ford"), true))
    expect is_refused("update site set has_grid_power = true")
    expect is_refused("update site set has_grid_power = false")
    expect is_refused("update site set expected_back_at = now() where id = 1")
    expect is_refused("insert into site values (3, 'Mill', 0, 0, 1000, 8, true)")
    expect not is_refused("insert into site values (3, 'Mill', 0, 0, 1000, 8, false)")
  })
}

test "a tank only burns from when the grid is lost" {
  with_server(() => {
    (ridge, ford) = (full_site_on_grid(), dipped_site("Ford", 0.0, 500))
    expect is_on_grid(ridge) and liters_left(ridge) == (1000, 1000)
    expect listed_ids(100) == [ford, ridge] and listed_ids(1) == [ford, ridge]

    power_off(ridge, -10)
    expect liters_left(ridge) == (900, 985)
    expect site(ridge).text_at("earliest_dry_at") == "{start_plus(90)}"
    expect make_plan().json_at("unreached") == "[]"
  })
}

test "grid changes may come in any order, and one for the same instant replaces the earlier" {
  with_server(() => {
    ridge = full_site_on_grid()
    power_off(ridge, -10)
    power_on(ridge, -4)
    expect is_on_grid(ridge) and liters_left(ridge) == (940, 991)
    power_off(ridge, -20)
    expect is_on_grid(ridge) and liters_left(ridge) == (840, 976)
    power_off(ridge, -4)
    expect not is_on_grid(ridge) and liters_left(ridge) == (800, 970)
    expect site(ridge).text_at("earliest_dry_at") == "{start_plus(80)}"
    expect grid_changes(ridge) == "off -4, off -10, off -20, on -720"
  })
}

test "a burn sample can span time on the grid, with its test runs" {
  with_server(() => {
    id = full_site_on_grid()
    power_off(id, -35)
    _ = (log_hours(id, -300, -295, 100), log_hours(id, -35, 0, 100))
    reading = dip(id, 640, start_plus(0))
    expect reading.int_at("expected_least_liters") == 600
    expect reading.int_at("expected_most_liters") == 760
    expect reading.int_at("difference_liters") == -40
    expect burn_rates(id) == "7.20 to 9.90 from 1"

    power_off(id, -50)
    expect burn_rates(id) == "6.00 to 10.00 from 0" and readings_of(id)[0] == reading.body
  })
}

test "an empty tank is dry from when the grid is lost, and a site shows its latest expectation" {
  with_server(() => {
    id = add_site("Ridge")
    power_on(id, -100)
    _ = dip(id, 0, start_plus(-50))
    power_off(id, -2)
    expect dry_times(id) == ["{start_plus(-2)}", "{start_plus(-2)}"]

    power_off(id, -1, start_plus(5))
    expect dry_times(id) == ["{start_plus(-2)}", "{start_plus(-2)}"]
    expect site(id).text_at("expected_back_at") == "{start_plus(5)}"
    expect patch_grid(id, false).text_at("expected_back_at") == "{start_plus(5)}"
    expect grid_changes(id) == "off -1, off -2, on -100"
    expect admin().get("/sites/{id}/grid").json_at("items.0")
      == "\{\"at\":\"{start_plus(-1)}\",\"has_grid_power\":false,\"expected_back_at\":\"{start_plus(5)}\"}"

    expect patch_grid(id, true).json_at("expected_back_at") == "null"
    expect is_on_grid(id) and grid_changes(id) == "on 0, off -1, off -2, on -100"
  })
}

test "an expected return changes no estimate, even of a site with no history" {
  with_server(() => {
    id = add_site("Ridge")
    wait(10h)
    before = (dry_times(id), liters_left(id))
    power_off(id, 9, start_plus(20))
    expect (dry_times(id), liters_left(id)) == before
  })
}

test "a grid change is saved for all of its sites or for none" {
  with_server(() => {
    _ = (add_site("Ridge"), add_site("Ford"))
    saved = report_grid([1, 2, 1], false, none)
    expect saved.status() == 201 and saved.body == `{"sites":2}`

    before = admin().get("/sites").body
    for (field, refused) in [
      ("site_ids", report_grid([1, 2, 99], true, none)),
      ("site_ids", report_grid([], true, none)),
      ("at", report_grid([1, 2], true, start_plus(1))),
      ("at", report_grid([1, 2], true, Moment.epoch())),
      ("expected_back_at", report_grid([1, 2], true, none, start_plus(5))),
      ("expected_back_at", report_grid([1, 2], false, start_plus(-1), start_plus(-1))),
    ] {
      expect refused.status() == 400 and refused.text_at("field") == field
    }

    dee = add_account("dee", :driver)
    expect dee.post("/grid", grid_json([1, 2], true, none)).status() == 403
    expect dee.get("/sites/1/grid").int_at("items.size") == 1
    expect [1, 2].map(grid_changes) == ["off 0", "off 0"] and admin().get("/sites").body == before
  })
}

test "a grid change treats an idempotency key as other writes do" {
  key = each("k", "", "k".repeat(300), "a b")
  with_server(() => {
    (id, keyed) = (add_site("Ridge"), admin().with_header("idempotency-key", key))
    replies = [
      keyed.post("/grid", grid_json([id], true, none)),
      keyed.post("/grid", grid_json([id], true, none)),
      keyed.post("/grid", grid_json([id], false, none)),
    ]

    olu = add_account("olu", :operator).with_header("idempotency-key", key)
    usual = [
      olu.post("/sites/{id}/readings", `{"liters":1}`),
      olu.post("/sites/{id}/readings", `{"liters":1}`),
      olu.post("/sites/{id}/readings", `{"liters":2}`),
    ]

    expect replies.map(reply => reply.status()) == usual.map(reply => reply.status())
    if key == "k" {
      expect replies.map(reply => reply.status()) == [201, 201, 409]
      expect replies[1].body == replies[0].body and replies[2].text_at("code") == "key_reused"
      expect grid_changes(id) == "on 0"
    }
  })
}

test "a grid change's idempotency key is only compared with those of other grid changes" {
  with_server(() => {
    (id, keyed) = (add_site("Ridge"), admin().with_header("idempotency-key", "k"))
    expect keyed.post("/sites/{id}/readings", `{"liters":500}`).status() == 201
    expect keyed.post("/grid", grid_json([id], false, none)).status() == 201
    refused = keyed.post("/sites/{id}/deliveries", `{"liters":500}`)
    expect refused.status() == 409 and refused.text_at("code") == "key_reused"
    expect deliveries_of(id) == "[]"
  })
}

test "an expectation may be as far off as a time can be" {
  (far, shown) = each(
    ("9999-12-31T23:59:59.999999Z", "9999-12-31T23:59:59.999999Z"),
    ("9999-12-31T23:59:59-23:59", "+010000-01-01T23:58:59.000Z"),
  )
  with_server(() => {
    id = add_site("Ridge")
    body =
      json.object().put("site_ids", [id]).put("has_grid_power", false).put("expected_back_at", far)
    expect admin().post("/grid", body.finish()).status() == 201
    expect site(id).text_at("expected_back_at") == shown
    expect make_plan().int_at("unreached.size") == 1
  })
}

test "a change that was dated by the server can be mended at the time that it shows" {
  with_server(() => {
    id = add_site("Ridge")
    wait(1234567us)
    _ = report_grid([id], true, none)
    at = json.decode<Moment>(admin().get("/sites/{id}/grid").json_at("items.0.at"))
    _ = report_grid([id], false, at)
    expect grid_changes(id) == "off 0"
  })
}

// Ten hours before the scene, sites 1 and 2 read 500, site 3 read 10, and site 4 was added with no
// history. Only site 2 is on its generator.
const flagged_sites: Sql = """
  insert into site select id, id::text, 0, 0, 1000, 8, id <> 2 from generate_series(1, 4) id;
  insert into reading
    select id, id, '2027-02-28 23:00Z', liters, 0, 1000, liters - 500, 1
    from (values (1, 500), (2, 500), (3, 10)) given (id, liters);
  insert into forecast
    select id, 6, 10, 0, as_of, low * 144000000, high * 144000000, 61800, 400000,
      as_of + low * 360, as_of + high * 144000000 / 61800
    from (values (1, 500::bigint, 500::bigint), (2, 500, 500), (3, 10, 10), (4, 0, 1000)) given (id, low, high),
      (select extract(epoch from timestamptz '2027-02-28 23:00Z')::bigint as as_of) clock
  """

test "a site that an older build saved with grid power has it from the first start" {
  with_older_database(before: :create_grid_change, rows: flagged_sites, () => {
    wait_until(start_plus(10))
    kill()
    start([])
    expect [1, 2, 3, 4].map(grid_changes) == ["on 0", "", "on 0", "on 0"]
    expect [1, 2, 3, 4].map(is_on_grid) == [true, false, true, true]

    // A forecast that's made afresh says the same.
    levels = [1, 3, 4].map(liters_left)
    expect levels == [(400, 485), (0, 0), (0, 1000)] and liters_left(2).1 == 470
    for id in [1, 3, 4] { expect admin().patch("/sites/{id}", "\{}").status() == 200 }
    expect [1, 3, 4].map(liters_left) == levels
  })
}
