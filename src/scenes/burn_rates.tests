// Which logs and readings a site learns its load and its burn rate from.
import json
import /src/forecast { Forecast }
import /src/history { Period, Report }
import /src/main { admin, with_server }
import ./helpers/drawn { Slip }
import ./helpers/fleet_api { make_plan, unreached_json }
import ./helpers/site_api {
  add_site, burn_rates, deliver, dip, dipped_site, log_hours, log_period, post_site, power_off,
  power_on, readings_of, site,
}
import ./helpers/timing { start_plus }

with main

// How long after the scene's start the site may run dry, in whole minutes.
fn lasts(id: Int) -> Duration {
  1m * ((json.decode<Moment>(site(id).json_at("earliest_dry_at")) - start_plus(0)).seconds() / 60)
}

// Each log is (from, until, load), and each reading is (time, liters). Times are in hours from the
// scene's start.
fn site_with_history(
  logs: [(Int, Int, Int)],
  readings: [(Int, Int)],
  tank: Int = 1000,
  rated: Int = 8,
) -> Int {
  id = post_site("Ridge", tank: tank, rated: rated).int_at("id")
  for (from, until, percent) in logs { expect log_hours(id, from, until, percent).status() == 201 }
  for (hours, liters) in readings { expect dip(id, liters, start_plus(hours)).status() == 201 }
  id
}

fn rates_with_delivery(id: Int, liters: Int, at: Moment) -> Text {
  expect deliver(id, liters, at).status() == 201
  burn_rates(id)
}

// ## The load that nobody logged

test "light test runs don't hide a site in a blackout" {
  (weeks, length) = each((1, 15m), (52, 30m))
  with_server(() => {
    id = dipped_site("Ridge", 0.0, 100)
    power_on(id, -9000)
    power_off(id, 0)
    for week in 0..weeks {
      from = start_plus(-96 - 168 * week)
      expect log_period(id, from, from + length, 10).status() == 201
    }

    expect lasts(id) == 10h
      and make_plan().json_at("unreached") == unreached_json(id, start_plus(10))
  })
}

test "a light night doesn't hide the day's load, even if it's logged by the hour" {
  hours = each(12, 1)
  with_server(() => {
    id = dipped_site("Ridge", 0.0, 120)
    for from in 0..48 by hours {
      load_percent = if from % 24 < 12 { 90 } else { 30 }
      expect log_hours(id, from - 48, from - 48 + hours, load_percent).status() == 201
    }

    expect lasts(id) == 12h + 58m
  })
}

test "it takes six hours of running to tell the load" {
  (short_by, expected) = each((0s, 25h + 15m), (1s, 12h))
  with_server(() => {
    id = dipped_site("Ridge", 0.0, 120)
    _ = log_period(id, start_plus(-6) + short_by, start_plus(0), 30)
    expect lasts(id) == expected
  })
}

test "a load counts if it ran in the seven days up to the end of the last run" {
  (overlap, expected) = each((0s, 25h + 15m), (1s, 12h + 58m))
  with_server(() => {
    id = dipped_site("Ridge", 0.0, 120)
    _ = log_period(id, start_plus(-370), start_plus(-368) + overlap, 90)
    _ = log_hours(id, -206, -200, 30)
    expect lasts(id) == expected
  })
}

// ## Corrected readings

// It has burned just as it's rated for two days, at half load, and it's due to read 700.
fn steady_site() -> Int {
  site_with_history([(-48, 0, 50)], [(-48, 1000), (-36, 925), (-24, 850), (-12, 775)], rated: 10)
}

test "a corrected reading teaches nothing, but stays on record and sets the level until the next" {
  with_server(() => {
    id = steady_site()
    typo = dip(id, 70, start_plus(0) - 1m)
    expect dip(id, 700, start_plus(0)).int_at("expected_most_liters") == 70
    expect burn_rates(id) == "9.00 to 11.00 from 3"
    expect site(id).text_at("earliest_dry_at") == "{start_plus(101) + 49m + 5s}"

    listed = admin().get("/sites/{id}/readings")
    expect listed.int_at("items.size") == 6 and listed.json_at("items.1") == typo.body
    expect typo.int_at("difference_liters") == -630
    expect dip(id, 700, start_plus(0) - 30s).int_at("expected_most_liters") == 70
  })
}

test "a reading is corrected by one that's dated up to ten minutes later, whichever is sent first" {
  (gap, rates) = each(
    (10m, "9.00 to 11.00 from 3"),
    (10m + 1ms, "9.00 to 104.87 from 3"),
    (10m + 1s, "9.00 to 104.87 from 3"),
  )
  with_server(() => {
    id = steady_site()
    _ = dip(id, 700, start_plus(0))
    _ = dip(id, 70, start_plus(0) - gap)
    expect burn_rates(id) == rates
  })
}

test "a correction can be corrected" {
  with_server(() => {
    id = steady_site()
    for (early, liters) in [(15m, 70), (8m, 7), (0m, 700)] {
      _ = dip(id, liters, start_plus(0) - early)
    }

    expect burn_rates(id) == "9.00 to 11.00 from 3"
  })
}

test "a reading isn't corrected across a delivery, even one that's reported later" {
  with_server(() => {
    id = steady_site()
    _ = dip(id, 70, start_plus(0) - 5m)
    _ = dip(id, 700, start_plus(0))
    expect burn_rates(id) == "9.00 to 11.00 from 3"

    _ = deliver(id, 630, start_plus(0) - 3m)
    expect burn_rates(id) == "9.00 to 104.13 from 3"
  })
}

test "corrected readings don't crowd the others out of the last fifty" {
  with_server(() => {
    id = steady_site()
    for minutes in 1..=50 { _ = dip(id, 70, start_plus(0) - 1m * minutes) }
    _ = dip(id, 700, start_plus(0))
    expect burn_rates(id) == "9.00 to 11.00 from 3"
  })
}

table Gap    | length: Duration {
  half_a_day | 12h
  a_minute   | 1m
  just_in    | 10m
  just_out   | 10m + 1ms
}

type ReportKind = reading(Slip) | delivery
type Turn = Int where 0 <= it <= 3

// A report with a lower turn is sent sooner.
data DrawnReport { after: Gap, kind: ReportKind, turn: Turn }

fn is_corrected(report: Report, next: Report?) -> Bool {
  following = next else return false
  report.fuel is :reading(_) and following.fuel is :reading(_) and following.at <= report.at + 10m
}

test "a site's forecast is that of its history without the corrected readings" (
  sent: [DrawnReport; 8],
) {
  set_time_limit(2m)

  // The generator burns 3 liters an hour, and a delivery is of 10.
  period = Period { started_at: start_plus(-100), ended_at: start_plus(0), load_percent: 100 }
  var reports = List<Report>(), at = period.started_at, supplied = 600
  for each in sent {
    at += each.after.length
    level = supplied - 3 * (at - period.started_at).seconds() / 3600
    match each.kind {
      :reading(slip) => reports.push(Report { at, fuel: :reading(level + 100 * slip) })
      :delivery => {
        supplied += 10
        reports.push(Report { at, fuel: :delivery(10) })
      }
    }
  }

  indexes = List.filled_by(reports.size, i => i)
  kept = indexes.filter(i => not is_corrected(reports[i], reports.get(i + 1))).map(i => reports[i])
  Forecast { rates, estimate } = forecast.of([period], kept, 1000, 8, 0)

  with_server(() => {
    id = add_site("Ridge")
    _ = log_hours(id, -100, 0, 100)
    for i in indexes.sorted_by(i => sent[i].turn) {
      reply = match reports[i].fuel {
        :reading(liters) => dip(id, liters, reports[i].at)
        :delivery(liters) => deliver(id, liters, reports[i].at)
      }

      expect reply.status() == 201
    }

    expect burn_rates(id) == "{rates.slowest} to {rates.fastest} from {rates.samples}"
    expect site(id).text_at("earliest_dry_at") == "{Moment.from_seconds(estimate.earliest_dry)}"
    expect admin().get("/sites/{id}/readings").int_at("items.size")
      == reports.count(report => report.fuel is :reading(_))
  })
}

// ## Tanks that ran dry

// The burn rates of a site that's rated 10, and has no sample.
const as_rated: Str = "7.50 to 12.50 from 0"

test "a generator that ran dry isn't taken to burn less, and its differences stay on record" {
  with_server(() => {
    id = site_with_history([(-160, 0, 100)], [(-160, 200), (-80, 200), (0, 200)], rated: 10)
    recorded = readings_of(id)
    _ = deliver(id, 400, start_plus(-100))
    expect rates_with_delivery(id, 400, start_plus(-20)) == as_rated
    expect site(id).text_at("earliest_dry_at") == "{start_plus(16)}"
    expect readings_of(id) == recorded
  })
}

test "a tank didn't run dry if 5% was left at the delivery" {
  (left, rates) = each((250, "9.00 to 11.00 from 1"), (249, as_rated))
  with_server(() => {
    id = site_with_history([(-160, 0, 100)], [(-80, 650), (0, left)], rated: 10)
    expect rates_with_delivery(id, 400, start_plus(-20)) == rates
  })
}

test "a sample stands if its tank was refilled in the first tenth of its running" {
  (late, rates) = each((0s, "8.10 to 11.00 from 1"), (1s, as_rated))
  with_server(() => {
    id = site_with_history([(-160, 0, 100)], [(-80, 0), (0, 280)], rated: 10)
    expect rates_with_delivery(id, 1000, start_plus(-72) + late) == rates
  })
}

test "what was left at a delivery goes by the loads" {
  with_server(() => {
    id = site_with_history([(-80, -20, 20), (-20, 0, 100)], [(-80, 300), (0, 260)], rated: 10)
    expect rates_with_delivery(id, 400, start_plus(-20)) == "9.00 to 11.00 from 1"
  })
}

test "a tank that may have run dry can still show a faster burn" {
  with_server(() => {
    id = site_with_history([(-160, 0, 100)], [(-80, 900), (0, 700)], rated: 10)
    expect rates_with_delivery(id, 1000, start_plus(-20)) == "9.00 to 16.50 from 1"
  })
}

// ## Fuel from nowhere

test "top-ups that nobody reported don't halve the burn rate" {
  with_server(() => {
    levels = [1000, 808, 1000, 808, 616, 424, 616, 424, 232]
    daily = List.filled_by(9, day => (24 * day - 192, levels[day]))
    id = site_with_history([(-192, 0, 100)], daily, tank: 5000)
    expect burn_rates(id) == "7.20 to 8.80 from 2" and lasts(id) == 26h + 21m
  })
}

test "a reading may rise by 1% of the tank" {
  (liters, rates) = each((858, "6.25 to 8.80 from 1"), (859, "6.00 to 10.00 from 0"))
  with_server(() => {
    id = site_with_history(
      [(-48, 0, 100)],
      [(-48, 1000), (-24, 808), (-23, liters), (0, 666)],
      tank: 5000,
    )
    expect burn_rates(id) == rates
  })
}

test "a corrected reading makes no rise" {
  typo = each(80, 1808)
  with_server(() => {
    id = site_with_history([(-48, 0, 100)], [(-48, 1000), (-24, 808), (0, 616)], tank: 5000)
    expect dip(id, typo, start_plus(-24) - 1m).status() == 201
    expect burn_rates(id) == "7.20 to 8.80 from 1"
  })
}

test "a rise spoils a sample until its delivery is reported" {
  with_server(() => {
    id = site_with_history(
      [(-48, 0, 100)],
      [(-48, 1000), (-24, 808), (-23, 900), (0, 716)],
      tank: 5000,
    )
    expect burn_rates(id) == "6.00 to 10.00 from 0"
    expect rates_with_delivery(id, 100, start_plus(-23) - 1m) == "7.20 to 8.80 from 1"
  })
}
