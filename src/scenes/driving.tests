// Loading a run and delivering from it, in and out of the order of its stops.
import json
import tasks
import time
import server/scenarios { wait }
import /src/main { admin, is_refused, with_server }
import /src/places { Place }
import ./helpers/drawn { HalfHours, SiteIndex }
import ./helpers/fleet_api {
  add_tanker, an_hour_east, finish, load, make_plan, pump, runs_where, scheduled, stops_made,
  stops_of, timetable,
}
import ./helpers/plain_plans { put_off, still_to_come }
import ./helpers/sample_plans { load_near_mid_and_far, load_shuttle, plan_two_stops, shuttle }
import ./helpers/site_api { dipped_site }
import ./helpers/timing { start_plus, wait_until }

with main

// ## Runs

test "a run is never scheduled for more than it loaded, or has left" {
  with_server(() => {
    plan_two_stops()
    expect pump(1, 1, 100).text_at("code") == "wrong_status"
    expect load(1, 1001).text_at("field") == "liters"
    expect load(1, 600).text_at("status") == "underway" and scheduled(1) == [300, 300]
    expect load(1, 600).text_at("code") == "wrong_status"

    expect pump(1, 1, 450).status() == 201 and scheduled(1) == [300, 150]
    expect pump(1, 2, 151).text_at("code") == "not_aboard"
    expect is_refused("update stop set liters = 151 where position = 1")
    expect is_refused("update delivery set liters = 451, reported_liters = 450, mended_by = 1")
    expect is_refused("update run set loaded_liters = 599")

    expect finish(1).text_at("status") == "finished"
    expect pump(1, 2, 100).text_at("code") == "wrong_status" and pump(9, 2, 100).status() == 404
  })
}

test "two deliveries at once can't take the same fuel" {
  with_server(() => {
    plan_two_stops()
    _ = load(1, 1000)
    expect tasks.map_index(2, i => pump(1, i + 1, 600).status()).sorted() == [201, 409]
  })
}

test "a run that's behind puts off its other stops" {
  with_server(() => {
    plan_two_stops()
    wait(1h + 30m)
    expect load(1, 1000).text_at("stops.0.arrives_at") == "{start_plus(2) + 30m}"

    wait(2h)
    _ = pump(1, 1, 500)
    run = admin().get("/runs/1")
    expect run.text_at("stops.1.arrives_at") == "{start_plus(3) + 30m}"
    expect run.text_at("returns_at") == "{start_plus(4) + 50m}"
  })
}

test "a tanker is on one run at a time" {
  with_server(() => {
    for name in ["Ridge", "Ford"] { _ = dipped_site(name, an_hour_east, 100) }
    _ = add_tanker(200)
    expect make_plan().int_at("runs.size") == 2
    expect tasks.map_index(2, i => load(i + 1, 200).status()).sorted() == [200, 409]
    expect is_refused("update run set status = 'underway'")
  })
}

// ## Runs that come back to a site

test "a driver who missed a site's first visit is on time for its second" {
  with_server(() => {
    load_shuttle()
    wait_until(start_plus(10) + 10m)
    _ = pump(1, 2, 50, start_plus(5) + 30m)
    _ = pump(1, 1, 50)
    expect timetable(1) == shuttle and stops_made(1) == [1, 2]
  })
}

test "a first visit that's reported after the next stop is still the first" {
  with_server(() => {
    load_shuttle()
    wait_until(start_plus(10) + 10m)
    _ = pump(1, 2, 50, start_plus(5) + 30m)
    _ = pump(1, 1, 50, start_plus(5) + 10m)
    expect timetable(1) == shuttle and stops_made(1) == [0, 1]
  })
}

// A driver who misses two in a row can't be told from one who's late for the first of them.
test "a driver who keeps to the timetable is never late, whichever stops are missed" (
  misses: [Bool; 6],
) {
  set_time_limit(2m)
  with_server(() => {
    load_shuttle()
    var made = List<Int>()
    for at, stop in stops_of(1) {
      if misses[at] and (made.last() else -1) == at - 1 { continue }
      wait_until(stop.arrives_at + 10m)
      expect pump(1, stop.site_id, stop.liters).status() == 201
      made.push(at)
      expect timetable(1) == shuttle and stops_made(1) == made
    }
  })
}

// ## Missed stops and detours

// Delivers 500 liters from run 1 at this time of day, or reports later that it did.
fn pump_at(site_id: Int, time_of_day: Str) {
  at = time.parse("2027-03-01T{time_of_day}:00Z") else panic("that's a time")
  if at > Clock.now() { wait_until(at) }
  expect pump(1, site_id, 500, at).status() == 201
}

test "a missed stop that's made on the way home only leaves the drive to the depot" {
  with_server(() => {
    load_near_mid_and_far()
    _ = (dipped_site("West", -an_hour_east, 100), make_plan())
    expect timetable(2) == "16:30 18:00 19:20"

    for (site_id, at) in [(2, "12:10"), (3, "13:30"), (1, "15:50")] { pump_at(site_id, at) }
    expect [1, 2].map(timetable) == ["09:00 10:30 11:50 13:10 16:50", "16:50 18:20 19:40"]
  })
}

test "going back to a missed stop only leaves the drive to the next that's ahead" {
  with_server(() => {
    load_near_mid_and_far()
    pump_at(2, "12:10")
    pump_at(1, "13:30")
    expect timetable(1) == "09:00 10:30 11:50 15:30 18:50"
  })
}

test "a stop that was only reported late is ticked off, and changes no time" {
  with_server(() => {
    load_near_mid_and_far()
    pump_at(2, "12:40")
    expect timetable(1) == "09:00 11:00 11:50 13:40 17:00"
    pump_at(1, "11:20")
    expect timetable(1) == "09:00 11:00 11:50 13:40 17:00" and stops_made(1) == [0, 1]
  })
}

test "a stop that was cut to nothing hasn't been missed, so all of its lateness counts" {
  with_server(() => {
    plan_two_stops()
    expect load(1, 1).status() == 200 and scheduled(1) == [0, 1]
    wait_until(start_plus(2) + 50m)
    _ = pump(1, 1, 1, start_plus(2) + 50m)
    expect timetable(1) == "09:00 10:30 11:50 13:10"
  })
}

type HoursOut = Int where 1 <= it <= 3  // It's also the site's id.

data DrawnDelivery {
  after: HalfHours,
  site_id: HoursOut,
  reported_late_by: HalfHours,
  is_large: Bool,
}

test "a missed stop leaves time to drive on from there, and puts off no run further" (
  misses_two: Bool,
  drops: [DrawnDelivery; 4],
) {
  set_time_limit(2m)
  with_server(() => {
    load_near_mid_and_far()
    _ = (dipped_site("West", -an_hour_east, 100), make_plan())
    if misses_two { pump_at(3, "13:30") } else { pump_at(2, "12:10") }
    var aboard = 2784 - 500
    for drop in drops {
      // The odd second keeps two deliveries from sharing an instant.
      wait(30m * drop.after + 1s)
      at = Moment.from_seconds(Clock.now().seconds()) - 30m * drop.reported_late_by
      liters = min(if drop.is_large { 1000 } else { 10 }, aboard)
      if liters == 0 { break }
      aboard -= liters

      [before, next_run] = runs_where("") else panic("there are two runs")
      expect pump(1, drop.site_id, liters, at).status() == 201
      [after, put_off_run] = runs_where("") else panic("there are two runs")
      delay = after.returns_at - before.returns_at
      expect delay >= 0s and put_off_run == put_off(next_run, delay)
      for position, stop in after.stops {
        was = before.stops[position]
        expect stop.is_done == (was.is_done or stop.site_id == drop.site_id)
        expect stop.arrives_at == was.arrives_at + if stop.is_done { 0s } else { delay }
      }

      (ahead, back_at) = still_to_come(after, Moment.epoch()) else panic("it isn't due yet")
      drive = 1h * ((ahead.first()?.site_id else 0) - drop.site_id).abs()
      to_spare = (ahead.first()?.arrives_at else back_at) - at - drive
      expect to_spare >= 0s
      if before.stops[drop.site_id..].any(stop => stop.is_done) {
        expect to_spare == 0s or delay == 0s
      }
    }
  })
}

test "wherever a driver delivers, the run has time to drive on from there" (
  visits: [(HalfHours, SiteIndex); 5],
) {
  set_time_limit(2m)
  with_server(() => {
    // The run calls at the first two, and the others have fuel.
    spots = [(1.0, 100), (2.0, 100), (-1.0, 900), (3.0, 900)].map(((hours_east, liters)) => {
      longitude = an_hour_east * hours_east
      (dipped_site("{hours_east}", longitude, liters), Place(0.0, longitude))
    })

    _ = (add_tanker(1000), make_plan(), load(1, 1000))
    for (half_hours, index) in visits {
      wait(30m * half_hours)
      (site_id, place) = spots[index]
      before = runs_where("")[0]
      at = Moment.from_seconds(json.decode<Moment>(pump(1, site_id, 10).json_at("at")).seconds())

      after = runs_where("")[0]
      (ahead, back_at) = still_to_come(after, Moment.epoch()) else panic("it isn't due yet")
      next = ahead.first().map(stop => spots[stop.site_id - 1].1) else Place(0.0, 0.0)
      to_spare = (ahead.first()?.arrives_at else back_at) - at - 1s * place.drive_to(next, 40)
      expect to_spare >= 0s

      // Nor does a visit that's none of its stops put it off any more than that.
      if before.stops.all(stop => stop.is_done or stop.site_id != site_id) {
        expect to_spare == 0s or back_at == before.returns_at
      }
    }
  })
}
