// These tests run the real server beside an empty database, on a simulated network and clock.
import json
import sql
import tasks
import time
import server/access_test { Customer }
import server/request_search
import server/scenarios { TestClient, wait }
import ./manifests { Manifest, Stop }
import ./places { Place }
import ./scenes/helpers/drawn { DriveOrPlan, EntryIndex, HalfHours, Pause, SiteIndex, Tenths }
import ./scenes/helpers/fleet_api {
  add_tanker, an_hour_east, finish, load, make_plan, pump, runs_where, scheduled, stops_made,
  stops_of, timetable, unreached_json,
}
import ./scenes/helpers/plain_plans { put_off, still_to_come }
import ./scenes/helpers/sample_plans {
  load_near_mid_and_far, load_shuttle, plan_east_and_west, plan_four_sites, plan_two_stops, shuttle,
}
import ./scenes/helpers/site_api {
  add_site, burn_rates, deliver, deliveries_of, dip, dipped_site, dry_times, liters_left, log_hours,
  mend, readings_of, relay, report_grid, site,
}
import ./scenes/helpers/timing { start_plus, wait_until }

with main

// ## Runs

test "a run is never scheduled for more than it loaded, or has left" {
  with_server(() => {
    plan_two_stops()
    expect pump(1, 1, 100).text_at("code") == "wrong_status"
    expect load(1, 1001).text_at("field") == "liters"
    expect load(1, 600).text_at("status") == "underway" and scheduled(1) == [300, 300]
    expect load(1, 600).text_at("code") == "wrong_status"

    expect pump(1, 1, 450).status() == 201 and scheduled(1) == [300, 150]
    expect pump(1, 2, 151).text_at("code") == "not_aboard"
    expect is_refused("update stop set liters = 151 where position = 1")
    expect is_refused("update delivery set liters = 451, reported_liters = 450, mended_by = 1")
    expect is_refused("update run set loaded_liters = 599")

    expect finish(1).text_at("status") == "finished"
    expect pump(1, 2, 100).text_at("code") == "wrong_status" and pump(9, 2, 100).status() == 404
  })
}

test "two deliveries at once can't take the same fuel" {
  with_server(() => {
    plan_two_stops()
    _ = load(1, 1000)
    expect tasks.map_index(2, i => pump(1, i + 1, 600).status()).sorted() == [201, 409]
  })
}

test "a run that's behind puts off its other stops" {
  with_server(() => {
    plan_two_stops()
    wait(1h + 30m)
    expect load(1, 1000).text_at("stops.0.arrives_at") == "{start_plus(2) + 30m}"

    wait(2h)
    _ = pump(1, 1, 500)
    run = admin().get("/runs/1")
    expect run.text_at("stops.1.arrives_at") == "{start_plus(3) + 30m}"
    expect run.text_at("returns_at") == "{start_plus(4) + 50m}"
  })
}

test "a tanker is on one run at a time" {
  with_server(() => {
    for name in ["Ridge", "Ford"] { _ = dipped_site(name, an_hour_east, 100) }
    _ = add_tanker(200)
    expect make_plan().int_at("runs.size") == 2
    expect tasks.map_index(2, i => load(i + 1, 200).status()).sorted() == [200, 409]
    expect is_refused("update run set status = 'underway'")
  })
}

// ## Runs that come back to a site

test "a driver who missed a site's first visit is on time for its second" {
  with_server(() => {
    load_shuttle()
    wait_until(start_plus(10) + 10m)
    _ = pump(1, 2, 50, start_plus(5) + 30m)
    _ = pump(1, 1, 50)
    expect timetable(1) == shuttle and stops_made(1) == [1, 2]
  })
}

test "a first visit that's reported after the next stop is still the first" {
  with_server(() => {
    load_shuttle()
    wait_until(start_plus(10) + 10m)
    _ = pump(1, 2, 50, start_plus(5) + 30m)
    _ = pump(1, 1, 50, start_plus(5) + 10m)
    expect timetable(1) == shuttle and stops_made(1) == [0, 1]
  })
}

// A driver who misses two in a row can't be told from one who's late for the first of them.
test "a driver who keeps to the timetable is never late, whichever stops are missed" (
  misses: [Bool; 6],
) {
  set_time_limit(2m)
  with_server(() => {
    load_shuttle()
    var made = List<Int>()
    for at, stop in stops_of(1) {
      if misses[at] and (made.last() else -1) == at - 1 { continue }
      wait_until(stop.arrives_at + 10m)
      expect pump(1, stop.site_id, stop.liters).status() == 201
      made.push(at)
      expect timetable(1) == shuttle and stops_made(1) == made
    }
  })
}

// ## Late runs

test "a late load or delivery puts off the tanker's later runs, which are then on time" {
  with_server(() => {
    plan_east_and_west()
    wait_until(start_plus(2) + 30m)
    _ = load(1, 200)
    expect [1, 2, 3].map(timetable)
      == ["09:00 12:30 13:50", "13:50 15:20 16:40", "16:40 18:10 19:30"]
    expect admin().get("/plans/1").json_at("runs") == admin().get("/runs").json_at("items")

    wait_until(start_plus(4) + 20m)
    _ = pump(1, 1, 200)
    put_off: List<Text> = ["09:00 12:30 14:20", "14:20 15:50 17:10", "17:10 18:40 20:00"]
    expect [1, 2, 3].map(timetable) == put_off

    _ = finish(1)
    wait_until(start_plus(5) + 50m)
    expect load(2, 200).status() == 200
    expect [1, 2, 3].map(timetable) == put_off
  })
}

test "a delivery that's none of a run's stops puts it off until it can drive on from there" {
  with_server(() => {
    plan_east_and_west()
    _ = load(1, 200)

    // West is two hours from East, where the run is due at 10:30.
    wait_until(start_plus(1) + 50m)
    _ = pump(1, 2, 50, start_plus(1) + 50m)
    expect [1, 2, 3].map(timetable)
      == ["09:00 12:50 14:10", "14:10 15:40 17:00", "17:00 18:30 19:50"]
  })
}

test "a delivery after a run's last stop puts off its return, and the tanker's later runs" {
  with_server(() => {
    plan_east_and_west()
    _ = load(1, 200)
    wait_until(start_plus(5))
    _ = pump(1, 1, 100, start_plus(1) + 40m)
    _ = pump(1, 1, 50, start_plus(1) + 50m)
    expect timetable(1) == "09:00 10:30 11:50"

    _ = pump(1, 1, 50, start_plus(5))
    expect [1, 2, 3].map(timetable)
      == ["09:00 10:30 15:00", "15:00 16:30 17:50", "17:50 19:20 20:40"]
  })
}

test "a late run puts off a newer plan's runs, and not those that it canceled" {
  with_server(() => {
    plan_east_and_west()
    _ = load(1, 200)
    _ = make_plan()
    as_planned: List<Text> = ["11:50 13:20 14:40", "14:40 16:10 17:30"]
    expect [4, 5].map(timetable) == as_planned

    wait_until(start_plus(2) + 50m)
    _ = pump(1, 1, 200)
    expect [1, 4, 5].map(timetable)
      == ["09:00 10:30 12:50", "12:50 14:20 15:40", "15:40 17:10 18:30"]
    expect [2, 3].map(timetable) == as_planned
  })
}

test "a wait at the depot takes up a late run's delay" {
  with_server(() => {
    id = dipped_site("East", an_hour_east, 100)
    _ = admin().patch("/sites/{id}", `{"tank_liters":100}`)
    _ = add_tanker(200)
    _ = make_plan()
    expect [1, 2, 3].map(timetable)
      == ["12:30 14:00 15:20", "17:30 19:00 20:20", "22:30 00:00 01:20"]

    wait_until(start_plus(7))
    _ = load(1, 50)
    expect [1, 2, 3].map(timetable)
      == ["12:30 17:00 18:20", "18:20 19:50 21:10", "22:30 00:00 01:20"]
  })
}

test "runs are put off past the plan's end, and its unreached sites stay as they were" {
  with_server(() => {
    plan_east_and_west()
    unreached = admin().get("/plans/1").json_at("unreached")
    wait_until(start_plus(48) + 30m)
    _ = load(1, 200)

    plan = admin().get("/plans/1")
    expect plan.text_at("runs.2.returns_at") == "{start_plus(56) + 30m}"
    expect plan.json_at("unreached") == unreached
  })
}

test "a run that's put off during planning is back before the new plan's runs" {
  with_server(() => {
    // The driver has gone past site 1, so a plan doesn't expect the time that going back takes.
    plan_two_stops()
    _ = load(1, 1000)
    _ = pump(1, 2, 500)
    _ = dip(1, 1000)
    _ = dipped_site("Mill", an_hour_east, 100)
    late = start_plus(2) + 50m
    wait_until(late)

    statuses = simulate(
      only: [],
      () => tasks.map_index(
        2,
        i => (if i == 0 { make_plan() } else { pump(1, 1, 100, late) }).status(),
      ),
    )
    expect statuses == [201, 201]
    expect timetable(1) == "09:00 10:30 10:50 12:50"
    expect timetable(admin().get("/plans/latest").int_at("runs.0.id")) == "12:50 14:20 15:40"
  })
}

test "the database won't have a tanker load before it's back" {
  with_server(() => {
    plan_east_and_west()
    _ = load(1, 200)
    expect is_refused("update run set returns_at = returns_at + interval '1 second' where id = 1")
    expect is_refused("update run set loads_at = loads_at - interval '1 second' where id = 3")
    expect is_refused("""
      insert into run (plan_id, tanker_id, status, loaded_liters, loads_at, returns_at)
      select plan_id, tanker_id, status, loaded_liters, loads_at, returns_at from run where id = 3
      """)
    expect not is_refused("update run set returns_at = returns_at + interval '1 hour' where id = 3")
  })
}

// Run 1 was late, and the runs after it weren't put off. Each takes two hours, and stops after one.
const overlapping_runs: Sql = """
  insert into site values (1, 'East', 0, 0, 1000, 8, false);
  insert into tanker select id, 'Tanker', 200, 0, 0, 40, true from generate_series(1, 2) id;
  insert into plan values (1, '2027-03-01 09:00Z', '2027-03-02 09:00Z');
  insert into run
    select id, 1, tanker_id, status, 200, at::timestamptz, at::timestamptz + interval '2 hours'
    from (values
      (1, 1, 'underway', '2027-03-01 09:00Z'), (2, 1, 'canceled', '2027-03-01 11:00Z'),
      (3, 1, 'planned', '2027-03-01 11:00Z'), (4, 1, 'planned', '2027-03-01 14:00Z'),
      (5, 1, 'planned', '2027-03-01 20:00Z'), (6, 2, 'planned', '2027-03-01 11:00Z')
    ) given (id, tanker_id, status, at);
  insert into stop select id, 0, 1, loads_at + interval '1 hour', 200 from run;
  update run set returns_at = '2027-03-01 13:30Z' where id = 1
  """

test "runs that an older build left overlapping are put off at startup" {
  with_older_database(before: :new_run_follows_in_turn, rows: overlapping_runs, () => {
    expect [1, 2, 3, 4, 5, 6].map(timetable) == [
      "09:00 10:00 13:30",
      "11:00 12:00 13:00",
      "13:30 14:30 15:30",
      "15:30 16:30 17:30",
      "20:00 21:00 22:00",
      "11:00 12:00 13:00",
    ]
  })
}

test "however runs are driven, each follows the last, and moves no more than that takes" (
  moves: [(Pause, DriveOrPlan); 10],
) {
  set_time_limit(2m)
  with_server(() => {
    plan_four_sites()
    for (hours, move) in moves {
      wait(1h * hours)
      before = runs_where("")
      driven_id = move.make()
      after = runs_where("")
      var back_at = Map<Int, Moment>()
      for at, view in after {
        run = view.run.value
        if run.status is :finished | :canceled { continue }
        ready_at = back_at.get(run.tanker_id) else Moment.epoch()
        expect run.loads_at >= ready_at
        back_at[run.tanker_id] = run.returns_at

        if at < before.size and driven_id != run.id {
          expect view == put_off(before[at], max(ready_at - before[at].run.value.loads_at, 0s))
        }
      }

      for at, view in before {
        if view.run.value.status is :finished | :canceled { expect after[at] == view }
      }
    }
  })
}

// ## Missed stops

// Delivers 500 liters from run 1 at this time of day, or reports later that it did.
fn pump_at(site_id: Int, time_of_day: Str) {
  at = time.parse("2027-03-01T{time_of_day}:00Z") else panic("that's a time")
  if at > Clock.now() { wait_until(at) }
  expect pump(1, site_id, 500, at).status() == 201
}

test "a missed stop that's made on the way home only leaves the drive to the depot" {
  with_server(() => {
    load_near_mid_and_far()
    _ = (dipped_site("West", -an_hour_east, 100), make_plan())
    expect timetable(2) == "16:30 18:00 19:20"

    for (site_id, at) in [(2, "12:10"), (3, "13:30"), (1, "15:50")] { pump_at(site_id, at) }
    expect [1, 2].map(timetable) == ["09:00 10:30 11:50 13:10 16:50", "16:50 18:20 19:40"]
  })
}

test "going back to a missed stop only leaves the drive to the next that's ahead" {
  with_server(() => {
    load_near_mid_and_far()
    pump_at(2, "12:10")
    pump_at(1, "13:30")
    expect timetable(1) == "09:00 10:30 11:50 15:30 18:50"
  })
}

test "a stop that was only reported late is ticked off, and changes no time" {
  with_server(() => {
    load_near_mid_and_far()
    pump_at(2, "12:40")
    expect timetable(1) == "09:00 11:00 11:50 13:40 17:00"
    pump_at(1, "11:20")
    expect timetable(1) == "09:00 11:00 11:50 13:40 17:00" and stops_made(1) == [0, 1]
  })
}

test "a stop that was cut to nothing hasn't been missed, so all of its lateness counts" {
  with_server(() => {
    plan_two_stops()
    expect load(1, 1).status() == 200 and scheduled(1) == [0, 1]
    wait_until(start_plus(2) + 50m)
    _ = pump(1, 1, 1, start_plus(2) + 50m)
    expect timetable(1) == "09:00 10:30 11:50 13:10"
  })
}

type HoursOut = Int where 1 <= it <= 3  // It's also the site's id.

data DrawnDelivery {
  after: HalfHours,
  site_id: HoursOut,
  reported_late_by: HalfHours,
  is_large: Bool,
}

test "a missed stop leaves time to drive on from there, and puts off no run further" (
  misses_two: Bool,
  drops: [DrawnDelivery; 4],
) {
  set_time_limit(2m)
  with_server(() => {
    load_near_mid_and_far()
    _ = (dipped_site("West", -an_hour_east, 100), make_plan())
    if misses_two { pump_at(3, "13:30") } else { pump_at(2, "12:10") }
    var aboard = 2784 - 500
    for drop in drops {
      // The odd second keeps two deliveries from sharing an instant.
      wait(30m * drop.after + 1s)
      at = Moment.from_seconds(Clock.now().seconds()) - 30m * drop.reported_late_by
      liters = min(if drop.is_large { 1000 } else { 10 }, aboard)
      if liters == 0 { break }
      aboard -= liters

      [before, next_run] = runs_where("") else panic("there are two runs")
      expect pump(1, drop.site_id, liters, at).status() == 201
      [after, put_off_run] = runs_where("") else panic("there are two runs")
      delay = after.run.value.returns_at - before.run.value.returns_at
      expect delay >= 0s and put_off_run == put_off(next_run, delay)
      for position, stop in after.stops {
        was = before.stops[position]
        expect stop.is_done == (was.is_done or stop.site_id == drop.site_id)
        expect stop.arrives_at == was.arrives_at + if stop.is_done { 0s } else { delay }
      }

      (ahead, back_at) = still_to_come(after, Moment.epoch()) else panic("it isn't due yet")
      drive = 1h * ((ahead.first()?.site_id else 0) - drop.site_id).abs()
      to_spare = (ahead.first()?.arrives_at else back_at) - at - drive
      expect to_spare >= 0s
      if before.stops[drop.site_id..].any(stop => stop.is_done) {
        expect to_spare == 0s or delay == 0s
      }
    }
  })
}

// ## Planning in the middle of an outage

test "wherever a driver delivers, the run has time to drive on from there" (
  visits: [(HalfHours, SiteIndex); 5],
) {
  set_time_limit(2m)
  with_server(() => {
    // The run calls at the first two, and the others have fuel.
    spots = [(1.0, 100), (2.0, 100), (-1.0, 900), (3.0, 900)].map(((hours_east, liters)) => {
      longitude = an_hour_east * hours_east
      (dipped_site("{hours_east}", longitude, liters), Place(0.0, longitude))
    })

    _ = (add_tanker(1000), make_plan(), load(1, 1000))
    for (half_hours, index) in visits {
      wait(30m * half_hours)
      (site_id, place) = spots[index]
      before = runs_where("")[0]
      at = Moment.from_seconds(json.decode<Moment>(pump(1, site_id, 10).json_at("at")).seconds())

      after = runs_where("")[0]
      (ahead, back_at) = still_to_come(after, Moment.epoch()) else panic("it isn't due yet")
      next = ahead.first().map(stop => spots[stop.site_id - 1].1) else Place(0.0, 0.0)
      to_spare = (ahead.first()?.arrives_at else back_at) - at - 1s * place.drive_to(next, 40)
      expect to_spare >= 0s

      // Nor does a visit that's none of its stops put it off any more than that.
      if before.stops.all(stop => stop.is_done or stop.site_id != site_id) {
        expect to_spare == 0s or back_at == before.run.value.returns_at
      }
    }
  })
}

// ## Mended deliveries

// A delivery on no run, as it's shown.
fn delivery_json(at: Moment, liters: Int, reported: (Int, Int), mended_by: Int? = none) -> Text {
  (reported_liters, reported_by) = reported
  "\{\"id\":1,\"at\":\"{at}\",\"liters\":{liters},\"reported_by\":{reported_by},"
    + "\"reported_liters\":{reported_liters},\"mended_by\":{json.encode(mended_by)}}"
}

test "a delivery shows the figure that was reported, and that nobody has mended it" {
  with_server(() => {
    id = add_site("Ridge")
    shown = delivery_json(start_plus(0), 900, reported: (900, 1))
    expect deliver(id, 900, start_plus(0)).body == shown and deliveries_of(id) == "[{shown}]"
  })
}

// Site 1 read 50 an hour ago, and account 2 has just typed 900 for 90. Returns that driver.
fn mistype_a_delivery() -> TestClient {
  dee = add_account("dee", :driver)
  _ = dip(add_site("Ridge"), 50, start_plus(-1))
  body = json.object().put("liters", 900).put("at", start_plus(0)).finish()
  expect dee.post("/sites/1/deliveries", body).body
    == delivery_json(start_plus(0), 900, reported: (900, 2))
  dee
}

test "a site follows a mended delivery at once, and a saved plan doesn't" {
  with_server(() => {
    (_, olu) = (mistype_a_delivery(), add_account("olu", :operator))
    expect liters_left(1) == (940, 949)
    first = make_plan()
    expect first.json_at("unreached") == "[]" and first.json_at("awaiting_grid") == "[]"

    mended = mend(1, 1, 90, olu)
    expect mended.status() == 200
    expect mended.body == delivery_json(start_plus(0), 90, reported: (900, 2), mended_by: 3)
    expect liters_left(1) == (130, 139) and site(1).text_at("earliest_dry_at") == "{start_plus(13)}"
    expect make_plan().json_at("unreached") == unreached_json(1, start_plus(13))
    expect admin().get("/plans/1").body == first.body
  })
}

test "a delivery can be mended again, and keeps its first figure" {
  with_server(() => {
    (_, olu) = (mistype_a_delivery(), add_account("olu", :operator))
    expect mend(1, 1, 90, olu).status() == 200 and mend(1, 1, 95).status() == 200
    expect deliveries_of(1)
      == "[{delivery_json(start_plus(0), 95, reported: (900, 2), mended_by: 1)}]"
    expect liters_left(1) == (135, 144)
  })
}

test "a mend takes only liters that the tank holds, for that site's delivery, from an operator" {
  with_server(() => {
    dee = mistype_a_delivery()
    _ = (mend(1, 1, 95), add_site("Ford"))
    before = (deliveries_of(1), admin().get("/sites").body)
    for body in [
      `{"liters":0}`,
      `{"liters":1001}`,
      `{}`,
      `{"liters":null}`,
      `{"liters":90,"at":"2027-03-01T08:30:00Z"}`,
      `{"liters":90,"run_id":null}`,
    ] {
      expect admin().patch("/sites/1/deliveries/1", body).status() == 400
    }

    expect [mend(2, 1, 90), mend(1, 99, 90), mend(99, 1, 90)].all(reply => reply.status() == 404)
    expect mend(1, 1, 90, dee).status() == 403
    expect (deliveries_of(1), admin().get("/sites").body) == before
    expect mend(1, 1, 1).status() == 200 and mend(1, 1, 1000).status() == 200
  })
}

test "a mend to the same figure is signed, and is limited by what the tank holds now" {
  with_server(() => {
    id = add_site("Ridge")
    _ = deliver(id, 300)
    same = mend(id, 1, 300)
    expect same.int_at("reported_liters") == 300 and same.int_at("mended_by") == 1

    expect admin().patch("/sites/{id}", `{"tank_liters":200}`).status() == 200
    refused = mend(id, 1, 300)
    expect refused.status() == 400 and refused.text_at("field") == "liters"
    expect mend(id, 1, 200).status() == 200
  })
}

test "a mend puts the burn rate right, and leaves a reading's record as it was" {
  with_server(() => {
    id = add_site("Ridge")
    _ = (
      log_hours(id, -20, 0, 100),
      dip(id, 500, start_plus(-20)),
      deliver(id, 30, start_plus(-10)),
    )
    reading = dip(id, 600, start_plus(0))
    expect reading.int_at("expected_least_liters") == 330
    expect reading.int_at("expected_most_liters") == 410
    expect reading.int_at("difference_liters") == 230
    expect burn_rates(id) == "6.00 to 10.00 from 0"

    expect mend(id, 1, 300).status() == 200 and burn_rates(id) == "7.20 to 11.00 from 1"
    expect liters_left(id) == (600, 600) and readings_of(id)[0] == reading.body
  })
}

// Loads run 1 for sites 1 and 2, and has 900 typed for 90 at the first.
fn mistype_on_a_run() {
  _ = (dipped_site("Near", an_hour_east, 20), dipped_site("Far", 2.0 * an_hour_east, 30))
  _ = (add_tanker(1000), make_plan(), load(1, 1000))
  expect scheduled(1) == [505, 495] and timetable(1) == "09:00 10:30 11:50 14:10"
  wait_until(start_plus(1) + 40m)
  expect pump(1, 1, 900).status() == 201 and scheduled(1) == [505, 100]
}

test "a mend gives the next stop back its liters, and leaves a finished run as it is" {
  with_server(() => {
    mistype_on_a_run()
    expect mend(1, 1, 90).int_at("run_id") == 1 and scheduled(1) == [505, 495]
    expect timetable(1) == "09:00 10:30 11:50 14:10" and stops_made(1) == [0]
    wait_until(start_plus(3))
    expect pump(1, 2, 450).status() == 201

    finished = finish(1)
    (least, most) = liters_left(2)
    expect mend(2, 2, 405).status() == 200 and liters_left(2) == (least - 45, most - 45)
    expect finished.text_at("status") == "finished" and admin().get("/runs/1").body == finished.body
  })
}

test "a stop gets back no more than a short load left it, even if it was missed or cut to nothing" {
  with_server(() => {
    plan_two_stops()
    _ = (load(1, 600), pump(1, 2, 600))
    expect scheduled(1) == [0, 300]
    expect mend(2, 1, 60).status() == 200 and scheduled(1) == [300, 300] and stops_made(1) == [1]
  })
}

test "spare fuel goes before a stop is cut, and a mend gives the stop no more than it had" {
  with_server(() => {
    (a, b) = (dipped_site("A", 0.1, 20), dipped_site("B", 0.1, 900))
    _ = (add_tanker(1000), make_plan())
    expect stops_of(1).map(stop => stop.site_id) == [a] and scheduled(1) == [988]
    expect load(1, 1000).status() == 200 and scheduled(1) == [988]
    expect pump(1, b, 12).status() == 201 and scheduled(1) == [988] and stops_made(1).is_empty()
    expect mend(b, 1, 13).status() == 200 and scheduled(1) == [987] and stops_made(1).is_empty()
    expect mend(b, 1, 1).status() == 200 and scheduled(1) == [988] and stops_made(1).is_empty()
  })
}

test "a stop doesn't get back what another delivery really took" {
  with_server(() => {
    load_near_mid_and_far()
    _ = admin().patch("/sites/1", `{"tank_liters":2000}`)
    expect pump(1, 1, 1784).status() == 201
    shared = scheduled(1)
    expect shared[1] + shared[2] == 1000
    expect pump(1, 2, 900).status() == 201 and scheduled(1)[2] == 100
    expect mend(2, 2, 90).status() == 200 and scheduled(1) == shared
  })
}

// Run 1 loaded 1,000 liters for three stops, and a delivery of 600 at the first cut the others.
const older_cut: Sql = """
  insert into site select id, id::text, 0, 0, 1000, 8, false from generate_series(1, 3) id;
  insert into tanker values (1, 'Tanker', 1000, 0, 0, 40, true);
  insert into plan values (1, '2027-03-01 08:00Z', '2027-03-02 08:00Z');
  insert into run values (1, 1, 1, 'underway', 1000, '2027-03-01 08:00Z', '2027-03-01 14:00Z');
  insert into stop select 1, id - 1, id, now() + id * interval '1 hour', 200, id = 1 from site;
  insert into delivery (site_id, at, liters, run_id, reported_by) values (1, now(), 600, 1, 1)
  """

test "a run that an older build cut gets back what this one has taken since" {
  with_older_database(before: :track_mends, rows: older_cut, () => {
    if each(true, false) {
      expect mend(1, 1, 800).status() == 200 and scheduled(1) == [200, 100, 100]
      expect mend(1, 1, 60).status() == 200 and stops_made(1) == [0]
    } else {
      expect pump(1, 2, 390).status() == 201 and scheduled(1) == [200, 200, 10]
      expect mend(2, 2, 39).status() == 200 and stops_made(1) == [0, 1]
    }

    expect scheduled(1) == [200, 200, 200]
  })
}

test "a driver carries on from a larger figure, which can't be more than the run loaded" {
  with_server(() => {
    plan_two_stops()
    _ = (load(1, 800), pump(1, 1, 70))
    expect mend(1, 1, 700).status() == 200 and scheduled(1) == [400, 100]
    expect pump(1, 2, 101).text_at("code") == "not_aboard" and pump(1, 2, 60).status() == 201
    if each(true, false) { expect finish(1).status() == 200 }

    before = (deliveries_of(1), dry_times(1), runs_where(""))
    refused = mend(1, 1, 741)
    expect refused.status() == 409 and refused.text_at("code") == "not_aboard"
    expect (deliveries_of(1), dry_times(1), runs_where("")) == before
    expect mend(1, 1, 740).status() == 200
  })
}

test "the stops that a finished run gave up don't limit a mend, and stay as they were" {
  with_server(() => {
    plan_two_stops()
    _ = (load(1, 1000), pump(1, 1, 90))
    finished = finish(1).body
    expect mend(1, 1, 900).status() == 200 and admin().get("/runs/1").body == finished

    expect is_refused("update delivery set liters = 1001")
    expect is_refused("update stop set liters = 1001 where position = 1")
    expect is_refused("update run set status = 'underway'")
  })
}

const older_delivery: Sql = """
  insert into site values (1, 'East', 0, 0, 1000, 8, false);
  insert into delivery (site_id, at, liters, reported_by) values (1, '2027-03-01 08:00Z', 900, 1)
  """

test "an older build's delivery has its reported figure too" {
  with_older_database(before: :track_mends, rows: older_delivery, () => {
    expect deliveries_of(1) == "[{delivery_json(start_plus(-1), 900, reported: (900, 1))}]"
    expect mend(1, 1, 90).body
      == delivery_json(start_plus(-1), 90, reported: (900, 1), mended_by: 1)
  })
}

test "the database won't lose a delivery's first figure, or change who reported it, where or when" {
  with_server(() => {
    plan_two_stops()
    _ = (add_account("dee", :driver), load(1, 1000), pump(1, 1, 400))
    expect is_refused("update delivery set liters = 40")
    expect is_refused("update delivery set liters = 40, reported_liters = 400")
    expect is_refused("update delivery set liters = 40, reported_liters = 40, mended_by = 1")
    expect not is_refused("update delivery set liters = 40, reported_liters = 400, mended_by = 1")

    expect is_refused("update delivery set reported_liters = 40")
    expect is_refused("update delivery set reported_liters = null, mended_by = null")
    expect is_refused("update delivery set id = 2")
    expect is_refused("update delivery set site_id = 2")
    expect is_refused("update delivery set at = at - interval '1 second'")
    expect is_refused("update delivery set run_id = null")
    expect is_refused("update delivery set reported_by = 2")
  })
}

// A delivery's site and present figure, and the positions of the stops that had been made after it.
data Visit { site_id: Int, liters: Int, made: List<Int> }

// What each stop would be owed if those figures had been reported.
fn owed_after(loaded: Manifest, visits: [Visit]) -> List<Int> {
  var manifest = copy loaded
  for visit in visits {
    manifest = Manifest(manifest.aboard - visit.liters, List.filled_by(manifest.stops.size, at => {
      Stop { ..manifest.stops[at], is_done: visit.made.has(at) }
    }))
  }

  manifest.stops.map(stop => Int(stop.liters))
}

type ShuttleSite = Int where 1 <= it <= 2
type PumpOrMend = pump(ShuttleSite, Tenths) | mend(EntryIndex, Tenths)

test "whatever is delivered and mended, a mend only changes the liters of the stops that are left" (
  events: [(Pause, PumpOrMend); 10],
) {
  set_time_limit(2m)
  with_server(() => {
    load_shuttle()
    loaded = Manifest(runs_where("")[0].run.value.loaded_liters, stops_of(1))
    var visits = List<Visit>()
    for (hours, event) in events {
      wait(1h * hours)
      aboard = loaded.aboard - visits.sum(visit => visit.liters)
      match event {
        :pump(site_id, tenths) => {
          liters = 10 * tenths
          expect pump(1, site_id, liters).status() == if liters > aboard { 409 } else { 201 }
          if liters <= aboard { visits.push(Visit { site_id, liters, made: stops_made(1) }) }
        }
        :mend(entry, tenths) => if not visits.is_empty() {
          (index, liters, before) = (entry % visits.size, 10 * tenths, runs_where(""))
          fits = liters <= aboard + visits[index].liters
          expect mend(visits[index].site_id, index + 1, liters).status()
            == if fits { 200 } else { 409 }
          if fits { visits[index].liters = liters }

          var expected = copy before
          for at, owed in owed_after(loaded, visits) {
            edit stop = expected[0].stops[at]
            if not stop.is_done { stop.liters = owed }
          }

          expect runs_where("") == expected
        }
      }
    }
  })
}

test "a mend and a delivery at once can't take the same fuel" {
  with_server(() => {
    plan_two_stops()
    _ = (load(1, 1000), pump(1, 1, 90))
    statuses = simulate(
      only: [],
      () => tasks.map_index(
        2,
        i => (if i == 0 { mend(1, 1, 900) } else { pump(1, 2, 500) }).status(),
      ),
    )
    expect statuses == [200, 409] or statuses == [409, 201]
    expect scheduled(1) == [500, if statuses[0] == 200 { 100 } else { 500 }]
  })
}

test "of two mends at once, the site and the run follow the one that stands, and the first figure stays" {
  with_server(() => {
    plan_two_stops()
    _ = (load(1, 1000), pump(1, 1, 900, start_plus(0) + 1ms))
    operators = [admin(), add_account("olu", :operator)]
    statuses = simulate(
      only: [],
      () => tasks.map_index(2, i => mend(1, 1, 600 + 100 * i, operators[i]).status()),
    )
    expect statuses == [200, 200]

    shown = admin().get("/sites/1/deliveries")
    liters = shown.int_at("items.0.liters")
    expect liters == 500 + 100 * shown.int_at("items.0.mended_by")
    expect shown.int_at("items.0.reported_liters") == 900 and scheduled(1) == [500, 1000 - liters]
    expect site(1).text_at("earliest_dry_at") == "{start_plus(10 + liters / 10)}"
  })
}

test "whatever fails, a mend reaches the delivery, the site and the run, or none of them" {
  with_server(() => {
    plan_two_stops()
    _ = (load(1, 1000), pump(1, 1, 900, start_plus(0) + 1ms))
    olu = add_account("olu", :operator).with_header("idempotency-key", "k")
    reply = simulate(() => mend(1, 1, 90, olu))
    wait(1m)
    liters = admin().get("/sites/1/deliveries").int_at("items.0.liters")
    expect liters == 90 or (liters == 900 and reply.end is not :status(200))
    expect scheduled(1) == [500, min(500, 1000 - liters)]
    expect site(1).text_at("earliest_dry_at") == "{start_plus(10 + liters / 10)}"

    // A retry that comes after another mend doesn't undo it.
    expect mend(1, 1, 90, olu).status() == 200 and mend(1, 1, 95).status() == 200
    expect mend(1, 1, 90, olu).int_at("liters") == 90
    expect admin().get("/sites/1/deliveries").int_at("items.0.liters") == 95
  })
}

// ## Every route

// The whole team shares the data, so this is for its roles. It leaves a run underway.
fn set_up_team(name: Str) -> Customer {
  (olu, dee) = (add_account("{name} operator", :operator), add_account("{name} driver", :driver))

  // Each team works far from the others, so that the plan has to use its tanker.
  region = F64(name.bytes[0] - 'a') * 20.0 + 20.0
  (hub, leaf) =
    (dipped_site("{name} hub", region, 50), dipped_site("{name} leaf", region + 0.1, 50))
  _ = relay(leaf, [hub])
  _ = log_hours(hub, -2, -1, 50)
  _ = report_grid([hub, leaf], false, start_plus(-1), start_plus(12))
  tanker = add_tanker(300, region)
  _ = olu.post("/plans", "\{}")
  run_id = dee.get("/runs?tanker_id={tanker}&status=planned").int_at("items.0.id")
  _ = load(run_id, 300)
  _ = pump(run_id, hub, 100)

  Customer {
    people: [olu, dee],
    staff: [admin()],
    staff_only: ["/accounts/*"],
    refused: [
      (
        dee,
        "POST PUT PATCH DELETE /* except /runs/* /sites/:site_id/readings /sites/:site_id/deliveries",
      ),
    ],
  }
}

test "each route keeps to its roles" {
  set_time_limit(5m)
  access_test.run(with_server, set_up_team, [:shared("/*")])
}

test "no sequence of requests breaks a rule or gets a 500" (seed: request_search.Seed) {
  set_time_limit(5m)
  request_search.run(with_server, seed, set_up_team)
}
