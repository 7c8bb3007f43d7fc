// Mending a delivery's figure, and how its site and its run follow.
import json
import sql
import tasks
import server/scenarios { TestClient, wait }
import /src/main { add_account, admin, is_refused, with_older_database, with_server }
import /src/manifests { Manifest, Stop }
import ./helpers/drawn { EntryIndex, Pause, Tenths }
import ./helpers/fleet_api {
  add_tanker, an_hour_east, finish, load, make_plan, pump, runs_where, scheduled, stops_made,
  stops_of, timetable, unreached_json,
}
import ./helpers/sample_plans { load_near_mid_and_far, load_shuttle, plan_two_stops }
import ./helpers/site_api {
  add_site, burn_rates, deliver, deliveries_of, dip, dipped_site, dry_times, liters_left, log_hours,
  mend, readings_of, site,
}
import ./helpers/timing { start_plus, wait_until }

with main

// ## The delivery and its site

// A delivery on no run, as it's shown.
fn delivery_json(at: Moment, liters: Int, reported: (Int, Int), mended_by: Int? = none) -> Text {
  (reported_liters, reported_by) = reported
  "\{\"id\":1,\"at\":\"{at}\",\"liters\":{liters},\"reported_by\":{reported_by},"
    + "\"reported_liters\":{reported_liters},\"mended_by\":{json.encode(mended_by)}}"
}

// Site 1 read 50 an hour ago, and account 2 has just typed 900 for 90. Returns that driver.
fn mistype_a_delivery() -> TestClient {
  dee = add_account("dee", :driver)
  _ = dip(add_site("Ridge"), 50, start_plus(-1))
  body = json.object().put("liters", 900).put("at", start_plus(0)).finish()
  expect dee.post("/sites/1/deliveries", body).body
    == delivery_json(start_plus(0), 900, reported: (900, 2))
  dee
}

test "a delivery shows the figure that was reported, and that nobody has mended it" {
  with_server(() => {
    id = add_site("Ridge")
    shown = delivery_json(start_plus(0), 900, reported: (900, 1))
    expect deliver(id, 900, start_plus(0)).body == shown and deliveries_of(id) == "[{shown}]"
  })
}

test "a site follows a mended delivery at once, and a saved plan doesn't" {
  with_server(() => {
    (_, olu) = (mistype_a_delivery(), add_account("olu", :operator))
    expect liters_left(1) == (940, 949)
    first = make_plan()
    expect first.json_at("unreached") == "[]" and first.json_at("awaiting_grid") == "[]"

    mended = mend(1, 1, 90, olu)
    expect mended.status() == 200
    expect mended.body == delivery_json(start_plus(0), 90, reported: (900, 2), mended_by: 3)
    expect liters_left(1) == (130, 139) and site(1).text_at("earliest_dry_at") == "{start_plus(13)}"
    expect make_plan().json_at("unreached") == unreached_json(1, start_plus(13))
    expect admin().get("/plans/1").body == first.body
  })
}

test "a delivery can be mended again, and keeps its first figure" {
  with_server(() => {
    (_, olu) = (mistype_a_delivery(), add_account("olu", :operator))
    expect mend(1, 1, 90, olu).status() == 200 and mend(1, 1, 95).status() == 200
    expect deliveries_of(1)
      == "[{delivery_json(start_plus(0), 95, reported: (900, 2), mended_by: 1)}]"
    expect liters_left(1) == (135, 144)
  })
}

test "a mend takes only liters that the tank holds, for that site's delivery, from an operator" {
  with_server(() => {
    dee = mistype_a_delivery()
    _ = (mend(1, 1, 95), add_site("Ford"))
    before = (deliveries_of(1), admin().get("/sites").body)
    for body in [
      `{"liters":0}`,
      `{"liters":1001}`,
      `{}`,
      `{"liters":null}`,
      `{"liters":90,"at":"2027-03-01T08:30:00Z"}`,
      `{"liters":90,"run_id":null}`,
    ] {
      expect admin().patch("/sites/1/deliveries/1", body).status() == 400
    }

    expect [mend(2, 1, 90), mend(1, 99, 90), mend(99, 1, 90)].all(reply => reply.status() == 404)
    expect mend(1, 1, 90, dee).status() == 403
    expect (deliveries_of(1), admin().get("/sites").body) == before
    expect mend(1, 1, 1).status() == 200 and mend(1, 1, 1000).status() == 200
  })
}

test "a mend to the same figure is signed, and is limited by what the tank holds now" {
  with_server(() => {
    id = add_site("Ridge")
    _ = deliver(id, 300)
    same = mend(id, 1, 300)
    expect same.int_at("reported_liters") == 300 and same.int_at("mended_by") == 1

    expect admin().patch("/sites/{id}", `{"tank_liters":200}`).status() == 200
    refused = mend(id, 1, 300)
    expect refused.status() == 400 and refused.text_at("field") == "liters"
    expect mend(id, 1, 200).status() == 200
  })
}

test "a mend puts the burn rate right, and leaves a reading's record as it was" {
  with_server(() => {
    id = add_site("Ridge")
    _ = (
      log_hours(id, -20, 0, 100),
      dip(id, 500, start_plus(-20)),
      deliver(id, 30, start_plus(-10)),
    )
    reading = dip(id, 600, start_plus(0))
    expect reading.int_at("expected_least_liters") == 330
    expect reading.int_at("expected_most_liters") == 410
    expect reading.int_at("difference_liters") == 230
    expect burn_rates(id) == "6.00 to 10.00 from 0"

    expect mend(id, 1, 300).status() == 200 and burn_rates(id) == "7.20 to 11.00 from 1"
    expect liters_left(id) == (600, 600) and readings_of(id)[0] == reading.body
  })
}

const older_delivery: Sql = """
  insert into site values (1, 'East', 0, 0, 1000, 8, false);
  insert into delivery (site_id, at, liters, reported_by) values (1, '2027-03-01 08:00Z', 900, 1)
  """

test "an older build's delivery has its reported figure too" {
  with_older_database(before: :track_mends, rows: older_delivery, () => {
    expect deliveries_of(1) == "[{delivery_json(start_plus(-1), 900, reported: (900, 1))}]"
    expect mend(1, 1, 90).body
      == delivery_json(start_plus(-1), 90, reported: (900, 1), mended_by: 1)
  })
}

test "the database won't lose a delivery's first figure, or change who reported it, where or when" {
  with_server(() => {
    plan_two_stops()
    _ = (add_account("dee", :driver), load(1, 1000), pump(1, 1, 400))
    expect is_refused("update delivery set liters = 40")
    expect is_refused("update delivery set liters = 40, reported_liters = 400")
    expect is_refused("update delivery set liters = 40, reported_liters = 40, mended_by = 1")
    expect not is_refused("update delivery set liters = 40, reported_liters = 400, mended_by = 1")

    expect is_refused("update delivery set reported_liters = 40")
    expect is_refused("update delivery set reported_liters = null, mended_by = null")
    expect is_refused("update delivery set id = 2")
    expect is_refused("update delivery set site_id = 2")
    expect is_refused("update delivery set at = at - interval '1 second'")
    expect is_refused("update delivery set run_id = null")
    expect is_refused("update delivery set reported_by = 2")
  })
}

// ## Mends on a run

// Loads run 1 for sites 1 and 2, and has 900 typed for 90 at the first.
fn mistype_on_a_run() {
  _ = (dipped_site("Near", an_hour_east, 20), dipped_site("Far", 2.0 * an_hour_east, 30))
  _ = (add_tanker(1000), make_plan(), load(1, 1000))
  expect scheduled(1) == [505, 495] and timetable(1) == "09:00 10:30 11:50 14:10"
  wait_until(start_plus(1) + 40m)
  expect pump(1, 1, 900).status() == 201 and scheduled(1) == [505, 100]
}

test "a mend gives the next stop back its liters, and leaves a finished run as it is" {
  with_server(() => {
    mistype_on_a_run()
    expect mend(1, 1, 90).int_at("run_id") == 1 and scheduled(1) == [505, 495]
    expect timetable(1) == "09:00 10:30 11:50 14:10" and stops_made(1) == [0]
    wait_until(start_plus(3))
    expect pump(1, 2, 450).status() == 201

    finished = finish(1)
    (least, most) = liters_left(2)
    expect mend(2, 2, 405).status() == 200 and liters_left(2) == (least - 45, most - 45)
    expect finished.text_at("status") == "finished" and admin().get("/runs/1").body == finished.body
  })
}

test "a stop gets back no more than a short load left it, even if it was missed or cut to nothing" {
  with_server(() => {
    plan_two_stops()
    _ = (load(1, 600), pump(1, 2, 600))
    expect scheduled(1) == [0, 300]
    expect mend(2, 1, 60).status() == 200 and scheduled(1) == [300, 300] and stops_made(1) == [1]
  })
}

test "spare fuel goes before a stop is cut, and a mend gives the stop no more than it had" {
  with_server(() => {
    (a, b) = (dipped_site("A", 0.1, 20), dipped_site("B", 0.1, 900))
    _ = (add_tanker(1000), make_plan())
    expect stops_of(1).map(stop => stop.site_id) == [a] and scheduled(1) == [988]
    expect load(1, 1000).status() == 200 and scheduled(1) == [988]
    expect pump(1, b, 12).status() == 201 and scheduled(1) == [988] and stops_made(1).is_empty()
    expect mend(b, 1, 13).status() == 200 and scheduled(1) == [987] and stops_made(1).is_empty()
    expect mend(b, 1, 1).status() == 200 and scheduled(1) == [988] and stops_made(1).is_empty()
  })
}

test "a stop doesn't get back what another delivery really took" {
  with_server(() => {
    load_near_mid_and_far()
    _ = admin().patch("/sites/1", `{"tank_liters":2000}`)
    expect pump(1, 1, 1784).status() == 201
    shared = scheduled(1)
    expect shared[1] + shared[2] == 1000
    expect pump(1, 2, 900).status() == 201 and scheduled(1)[2] == 100
    expect mend(2, 2, 90).status() == 200 and scheduled(1) == shared
  })
}

// Run 1 loaded 1,000 liters for three stops, and a delivery of 600 at the first cut the others.
const older_cut: Sql = """
  insert into site select id, id::text, 0, 0, 1000, 8, false from generate_series(1, 3) id;
  insert into tanker values (1, 'Tanker', 1000, 0, 0, 40, true);
  insert into plan values (1, '2027-03-01 08:00Z', '2027-03-02 08:00Z');
  insert into run values (1, 1, 1, 'underway', 1000, '2027-03-01 08:00Z', '2027-03-01 14:00Z');
  insert into stop select 1, id - 1, id, now() + id * interval '1 hour', 200, id = 1 from site;
  insert into delivery (site_id, at, liters, run_id, reported_by) values (1, now(), 600, 1, 1)
  """

test "a run that an older build cut gets back what this one has taken since" {
  with_older_database(before: :track_mends, rows: older_cut, () => {
    if each(true, false) {
      expect mend(1, 1, 800).status() == 200 and scheduled(1) == [200, 100, 100]
      expect mend(1, 1, 60).status() == 200 and stops_made(1) == [0]
    } else {
      expect pump(1, 2, 390).status() == 201 and scheduled(1) == [200, 200, 10]
      expect mend(2, 2, 39).status() == 200 and stops_made(1) == [0, 1]
    }

    expect scheduled(1) == [200, 200, 200]
  })
}

test "a driver carries on from a larger figure, which can't be more than the run loaded" {
  with_server(() => {
    plan_two_stops()
    _ = (load(1, 800), pump(1, 1, 70))
    expect mend(1, 1, 700).status() == 200 and scheduled(1) == [400, 100]
    expect pump(1, 2, 101).text_at("code") == "not_aboard" and pump(1, 2, 60).status() == 201
    if each(true, false) { expect finish(1).status() == 200 }

    before = (deliveries_of(1), dry_times(1), runs_where(""))
    refused = mend(1, 1, 741)
    expect refused.status() == 409 and refused.text_at("code") == "not_aboard"
    expect (deliveries_of(1), dry_times(1), runs_where("")) == before
    expect mend(1, 1, 740).status() == 200
  })
}

test "the stops that a finished run gave up don't limit a mend, and stay as they were" {
  with_server(() => {
    plan_two_stops()
    _ = (load(1, 1000), pump(1, 1, 90))
    finished = finish(1).body
    expect mend(1, 1, 900).status() == 200 and admin().get("/runs/1").body == finished

    expect is_refused("update delivery set liters = 1001")
    expect is_refused("update stop set liters = 1001 where position = 1")
    expect is_refused("update run set status = 'underway'")
  })
}

// A delivery's site and present figure, and the positions of the stops that had been made after it.
data Visit { site_id: Int, liters: Int, made: List<Int> }

// What each stop would be owed if those figures had been reported.
fn owed_after(loaded: Manifest, visits: [Visit]) -> List<Int> {
  var manifest = copy loaded
  for visit in visits {
    manifest = Manifest(manifest.aboard - visit.liters, List.filled_by(manifest.stops.size, at => {
      Stop { ..manifest.stops[at], is_done: visit.made.has(at) }
    }))
  }

  manifest.stops.map(stop => Int(stop.liters))
}

type ShuttleSite = Int where 1 <= it <= 2
type PumpOrMend = pump(ShuttleSite, Tenths) | mend(EntryIndex, Tenths)

test "whatever is delivered and mended, a mend only changes the liters of the stops that are left" (
  events: [(Pause, PumpOrMend); 10],
) {
  set_time_limit(2m)
  with_server(() => {
    load_shuttle()
    loaded = Manifest(runs_where("")[0].loaded_liters, stops_of(1))
    var visits = List<Visit>()
    for (hours, event) in events {
      wait(1h * hours)
      aboard = loaded.aboard - visits.sum(visit => visit.liters)
      match event {
        :pump(site_id, tenths) => {
          liters = 10 * tenths
          expect pump(1, site_id, liters).status() == if liters > aboard { 409 } else { 201 }
          if liters <= aboard { visits.push(Visit { site_id, liters, made: stops_made(1) }) }
        }
        :mend(entry, tenths) => if not visits.is_empty() {
          (index, liters, before) = (entry % visits.size, 10 * tenths, runs_where(""))
          fits = liters <= aboard + visits[index].liters
          expect mend(visits[index].site_id, index + 1, liters).status()
            == if fits { 200 } else { 409 }
          if fits { visits[index].liters = liters }

          var expected = copy before
          for at, owed in owed_after(loaded, visits) {
            edit stop = expected[0].stops[at]
            if not stop.is_done { stop.liters = owed }
          }

          expect runs_where("") == expected
        }
      }
    }
  })
}

test "a mend and a delivery at once can't take the same fuel" {
  with_server(() => {
    plan_two_stops()
    _ = (load(1, 1000), pump(1, 1, 90))
    statuses = simulate(
      only: [],
      () => tasks.map_index(
        2,
        i => (if i == 0 { mend(1, 1, 900) } else { pump(1, 2, 500) }).status(),
      ),
    )
    expect statuses == [200, 409] or statuses == [409, 201]
    expect scheduled(1) == [500, if statuses[0] == 200 { 100 } else { 500 }]
  })
}

test "of two mends at once, the site and the run follow the one that stands, and the first figure stays" {
  with_server(() => {
    plan_two_stops()
    _ = (load(1, 1000), pump(1, 1, 900, start_plus(0) + 1ms))
    operators = [admin(), add_account("olu", :operator)]
    statuses = simulate(
      only: [],
      () => tasks.map_index(2, i => mend(1, 1, 600 + 100 * i, operators[i]).status()),
    )
    expect statuses == [200, 200]

    shown = admin().get("/sites/1/deliveries")
    liters = shown.int_at("items.0.liters")
    expect liters == 500 + 100 * shown.int_at("items.0.mended_by")
    expect shown.int_at("items.0.reported_liters") == 900 and scheduled(1) == [500, 1000 - liters]
    expect site(1).text_at("earliest_dry_at") == "{start_plus(10 + liters / 10)}"
  })
}

test "whatever fails, a mend reaches the delivery, the site and the run, or none of them" {
  with_server(() => {
    plan_two_stops()
    _ = (load(1, 1000), pump(1, 1, 900, start_plus(0) + 1ms))
    olu = add_account("olu", :operator).with_header("idempotency-key", "k")
    reply = simulate(() => mend(1, 1, 90, olu))
    wait(1m)
    liters = admin().get("/sites/1/deliveries").int_at("items.0.liters")
    expect liters == 90 or (liters == 900 and reply.end is not :status(200))
    expect scheduled(1) == [500, min(500, 1000 - liters)]
    expect site(1).text_at("earliest_dry_at") == "{start_plus(10 + liters / 10)}"

    // A retry that comes after another mend doesn't undo it.
    expect mend(1, 1, 90, olu).status() == 200 and mend(1, 1, 95).status() == 200
    expect mend(1, 1, 90, olu).int_at("liters") == 90
    expect admin().get("/sites/1/deliveries").int_at("items.0.liters") == 95
  })
}
