// Every change to a site's history is made to the server and to the plain version, and the two have
// to go on agreeing.
import json
import tasks
import time
import server/scenarios { wait }
import /src/history { GridChange, Period, Report }
import /src/main { add_account, admin, with_server }
import /src/plain_fuel
import /src/units
import ./helpers/drawn { EntryIndex, GridNews, Slip, Tenths }
import ./helpers/site_api {
  add_site, deliver, dip, dipped_site, grid_changes, grid_json, is_on_grid, log_hours, mend,
  readings_of, report_grid, site,
}
import ./helpers/timing { held_up, start_plus, wait_until }

with main

// `log_ids` has the id of each of the plain site's logs, `deliveries` has each delivery's id and
// first report, and `expected` has what each of its grid changes expected, by its time.
type Twin {
  id: Int,
  plain: plain_fuel.Site,
  log_ids: List<Int> = [],
  deliveries: List<(Int, Report)> = [],
  expected: Map<Moment, Moment?> = Map(),
}

fn Twin.new(name: Str) -> Twin {
  Twin { id: add_site(name), plain: plain_fuel.Site { tank: 1000, rated: 800 } }
}

fn Twin.report(edit self, report: Report) {
  (reply, liters) = match report.fuel {
    :reading(liters) => (dip(@id, liters, report.at), Int(liters))
    :delivery(liters) => (deliver(@id, liters, report.at), Int(liters))
  }

  is_taken = @plain.reports.any(other => other.at == report.at)
  expect reply.status() == if liters > @plain.tank { 400 } else if is_taken { 409 } else { 201 }
  if reply.status() != 201 { return }

  if report.fuel is :reading(_) {
    (least, most) = @plain.before(report.at).liters_at(report.at)
    expect reply.int_at("expected_least_liters") == least
    expect reply.int_at("expected_most_liters") == most
    expect reply.int_at("difference_liters") == liters - (least + most) / 2
  } else {
    @deliveries.push((reply.int_at("id"), report))
  }

  @plain.reports.push(report)
}

// The plain version knows nothing of mends. It's as if the driver had sent this figure.
fn Twin.mend(edit self, index: Size, liters: units.PositiveLiters) {
  (id, first) = @deliveries[index]
  reply = mend(@id, id, liters)
  expect reply.status() == if liters > @plain.tank { 400 } else { 200 }
  if reply.status() != 200 { return }

  expect first.fuel == :delivery(reply.int_at("reported_liters"))
  @plain.reports.retain(report => report.at != first.at)
  @plain.reports.push(Report { at: first.at, fuel: :delivery(liters) })
}

fn Twin.log(edit self, from: Int, until: Int, load_percent: units.Load) {
  new = Period { started_at: start_plus(from), ended_at: start_plus(until), load_percent }
  reply = log_hours(@id, from, until, load_percent)
  overlaps = @plain.logs.any(log => log.started_at < new.ended_at and new.started_at < log.ended_at)
  expect reply.status() == if overlaps { 409 } else { 201 }
  if overlaps { return }
  @plain.logs.push(new)
  @log_ids.push(reply.int_at("id"))
}

// This is only for the plain version, since one request may be for several twins.
fn Twin.note_grid(edit self, change: GridChange, expected_back_at: Moment? = none) {
  @plain.grid.retain(other => other.at != change.at)
  @plain.grid.push(change)
  @expected[change.at] = expected_back_at
}

fn Twin.check_forecast(self) {
  // Requests take time, so this waits for one of the plain version's ticks.
  now = Moment.from_seconds((Clock.now().seconds() / 300 + 1) * 300)
  wait_until(now)
  shown = site(@id)
  rates = @plain.rates()
  expect shown.int_at("burn_samples") == rates.samples
  expect shown.json_at("slowest_liters_per_hour") == "{units.LitersPerHour.units(rates.slowest)}"
  expect shown.json_at("fastest_liters_per_hour") == "{units.LitersPerHour.units(rates.fastest)}"

  latest_change = @plain.grid.map(change => change.at).max()
  expect shown.json_at("has_grid_power") == "{@plain.is_on_grid(now)}"
  expect json.decode<Moment?>(shown.json_at("expected_back_at"))
    == if latest_change is some(at) { @expected[at] } else { none }

  if @plain.first_known() is none {
    expect shown.int_at("least_liters") == 0
      and time.parse(shown.text_at("earliest_dry_at")) is some(at)
      and at <= now
    return
  }

  dry_at = @plain.dry_times(now)
  expect json.decode<Moment?>(shown.json_at("earliest_dry_at")) == dry_at?.0
  expect json.decode<Moment?>(shown.json_at("latest_dry_at")) == dry_at?.1
  expect (shown.int_at("least_liters"), shown.int_at("most_liters")) == @plain.liters_at(now)
}

// A time in the last three days, which may be a few minutes from another.
type Shifts = Int where 0 <= it <= 8
type Ticks = Int where 0 <= it <= 3
data Ago { shifts: Shifts, ticks: Ticks }

fn Ago.at(self) -> Moment { start_plus(-8 * @shifts) - 5m * @ticks }

type HistoryEdit =
  | dip(Ago, Slip)
  | deliver(Ago, Tenths)
  | mend(EntryIndex, Tenths)
  | log(ended: Shifts, load: units.Load)
  | remove_log(EntryIndex)
  | resize(Tenths)
  | rerate(Tenths)

fn Twin.apply(edit self, change: HistoryEdit) {
  match change {
    :dip(ago, slip) =>
      @report(Report { at: ago.at(), fuel: :reading(300 + 40 * ago.shifts + 100 * slip) })
    :deliver(ago, tenths) => @report(Report { at: ago.at(), fuel: :delivery(30 * tenths) })
    :mend(at, tenths) => if not @deliveries.is_empty() { @mend(at % @deliveries.size, 45 * tenths) }
    :log(ended, load) => @log(-8 * (ended + 1), -8 * ended, load)
    :remove_log(at) => if at < @log_ids.size {
      expect admin().delete("/sites/{@id}/logs/{@log_ids.remove(at)}").status() == 204
      _ = @plain.logs.remove(at)
    }
    :resize(tenths) => {
      @plain.tank = 200 * tenths
      expect admin().patch("/sites/{@id}", "\{\"tank_liters\":{@plain.tank}}").status() == 200
    }
    :rerate(tenths) => {
      @plain.rated = 200 * tenths
      expect admin().patch("/sites/{@id}", "\{\"rated_liters_per_hour\":{2 * tenths}}").status()
        == 200
    }
  }
}

test "every change reaches the forecast, and each reading keeps what was expected for its time" (
  changes: [(HistoryEdit, Bool); 12],
) {
  set_time_limit(2m)
  with_server(() => {
    // One site has learned its burn rate already, and the other has no history.
    var twins = [Twin("Ridge"), Twin("Ford")]
    for (from, load) in [(-64, 50), (-48, 100), (-32, 20)] { twins[0].log(from, from + 16, load) }
    for shifts in [8, 6, 4, 2] { twins[0].apply(:dip(Ago { shifts, ticks: 0 }, 0)) }
    twins[0].apply(:deliver(Ago { shifts: 5, ticks: 0 }, 1))

    for (change, is_second) in changes {
      edit twin = twins[Int(is_second)]
      before = readings_of(twin.id)
      twin.apply(change)
      after = readings_of(twin.id)
      expect before.all(reading => after.has(reading))
      expect after.size == twin.plain.reports.count(report => report.fuel is :reading(_))
      for each in twins { each.check_forecast() }
    }
  })
}

type NamedTwins = first | second | both
data GridStep { named: NamedTwins, ago: Ago, news: GridNews, then: (HistoryEdit, Bool) }

test "grid changes in any order, among other changes, count as logs of a load of 0" (
  steps: [GridStep; 8],
) {
  set_time_limit(2m)
  with_server(() => {
    // The first has a gap in its logs, which spoils a sample unless it was on the grid.
    var twins = [Twin("Ridge"), Twin("Ford")]
    for (from, load) in [(-64, 50), (-40, 100), (-32, 20)] { twins[0].log(from, from + 8, load) }
    for shifts in [8, 6, 4, 2] { twins[0].apply(:dip(Ago { shifts, ticks: 0 }, 0)) }

    for step in steps {
      change = GridChange { at: step.ago.at(), has_grid_power: step.news is :power_on }
      back_at: Moment? = if step.news is :loss_until(hours) { change.at + 1h * hours } else { none }
      named: List<Int> = match step.named {
        :first => [0]
        :second => [1]
        :both => [1, 0]
      }

      recorded = twins.map(twin => readings_of(twin.id))
      expect report_grid(named.map(at => twins[at].id), change.has_grid_power, change.at, back_at)
          .status()
        == 201
      for at in named { twins[at].note_grid(change, back_at) }
      expect twins.map(twin => readings_of(twin.id)) == recorded
      for each in twins { each.check_forecast() }

      edit twin = twins[Int(step.then.1)]
      twin.apply(step.then.0)
      twin.check_forecast()
    }
  })
}

test "a long history knows the grid's state from before its last fifty readings" {
  (is_last_on, is_lost_since) = (each(true, false), each(true, false))
  with_server(() => {
    var twin = Twin("Ridge")
    for hours in -60..-8 {
      twin.report(Report { at: start_plus(hours), fuel: :reading(500) })
    }

    for (hours, has_grid_power) in [
      (-90, not is_last_on),
      (-80, is_last_on),
      (-4, not is_lost_since),
    ] {
      expect report_grid([twin.id], has_grid_power, start_plus(hours)).status() == 201
      twin.note_grid(GridChange { at: start_plus(hours), has_grid_power })
      twin.check_forecast()
    }
  })
}

test "grid changes that are made at once with reports all reach the forecasts" {
  with_server(() => {
    var twins = [Twin("Ridge"), Twin("Ford")]
    statuses = simulate(
      only: [],
      () => tasks.map_index(
        5,
        i => (match i {
          0 => report_grid([1, 2], true, start_plus(-8))
          1 => report_grid([2, 1], false, start_plus(-3), start_plus(4))
          2 => dip(1, 500, start_plus(-10))
          3 => deliver(2, 200, start_plus(-10))
          else => log_hours(2, -6, -5, 40)
        }).status(),
      ),
    )
    expect statuses == [201, 201, 201, 201, 201]

    twins[0].plain.reports = [Report { at: start_plus(-10), fuel: :reading(500) }]
    twins[1].plain.reports = [Report { at: start_plus(-10), fuel: :delivery(200) }]
    twins[1].plain.logs = [
      Period { started_at: start_plus(-6), ended_at: start_plus(-5), load_percent: 40 },
    ]
    for edit twin in twins {
      twin.note_grid(GridChange { at: start_plus(-8), has_grid_power: true })
      twin.note_grid(GridChange { at: start_plus(-3), has_grid_power: false }, start_plus(4))
      twin.check_forecast()
    }
  })
}

test "wherever a grid change is held up, no forecast misses it or what's sent meanwhile" {
  (calls, sent) = (each(0..24), each("reading", "tank", "loss"))
  with_server(() => {
    var twins = [Twin("Ridge"), Twin("Ford")]
    for edit twin in twins {
      twin.report(Report { at: start_plus(-20), fuel: :reading(900) })
    }

    // The network's own delays add up, so this aims for the middle of a call.
    (held, meanwhile) = held_up(
      1s * calls + 500ms,
      () => report_grid([1, 2], true, start_plus(-8)),
      () => match sent {
        "reading" => dip(2, 500, start_plus(-10))
        "tank" => admin().patch("/sites/2", `{"tank_liters":600}`)
        else => report_grid([2], false, start_plus(-3))
      },
    )

    expect held.status() == 201 and meanwhile.status() < 300
    match sent {
      "reading" => twins[1].plain.reports.push(Report { at: start_plus(-10), fuel: :reading(500) })
      "tank" => twins[1].plain.tank = 600
      else => twins[1].note_grid(GridChange { at: start_plus(-3), has_grid_power: false })
    }

    for edit twin in twins {
      twin.note_grid(GridChange { at: start_plus(-8), has_grid_power: true })
      twin.check_forecast()
    }
  })
}

test "whatever fails, a grid change reaches all of its sites or none, and a retry is saved once" {
  with_server(() => {
    ids = ["Ridge", "Ford", "Mill"].map(name => dipped_site(name, 0.0, 500))
    olu = add_account("olu", :operator).with_header("idempotency-key", "k")
    reply = simulate(() => olu.post("/grid", grid_json(ids, true, none)))
    wait(1m)
    saved = ids.count(is_on_grid)
    expect saved == 3 or (saved == 0 and reply.end is not :status(201))
    expect ids.count(id => grid_changes(id) != "") == saved

    expect olu.post("/grid", grid_json(ids, true, none)).int_at("sites") == 3
    expect ids.all(
      id => is_on_grid(id) and admin().get("/sites/{id}/grid").int_at("items.size") == 1
    )
  })
}

test "changes of every kind that are made at once all reach the forecast" {
  with_server(() => {
    var twin = Twin("Ridge")
    twin.log(-9, -8, 100)
    statuses = simulate(
      only: [],
      () => tasks.map_index(
        5,
        i => (match i {
          0 => dip(twin.id, 500, start_plus(-10))
          1 => deliver(twin.id, 200, start_plus(-5))
          2 => log_hours(twin.id, -8, 0, 40)
          3 => admin().delete("/sites/{twin.id}/logs/{twin.log_ids[0]}")
          else => admin().patch("/sites/{twin.id}", `{"tank_liters":600}`)
        }).status(),
      ),
    )
    expect statuses == [201, 201, 201, 204, 200]

    twin.plain = plain_fuel.Site {
      ..twin.plain,
      tank: 600,
      logs: [Period { started_at: start_plus(-8), ended_at: start_plus(0), load_percent: 40 }],
      reports: [
        Report { at: start_plus(-10), fuel: :reading(500) },
        Report { at: start_plus(-5), fuel: :delivery(200) },
      ],
    }

    twin.check_forecast()
  })
}

test "a reading and a delivery that are sent at once can't share an instant" {
  with_server(() => {
    (id, at) = (add_site("Ridge"), start_plus(0))
    statuses = simulate(
      only: [],
      () => tasks.map_index(
        2,
        i => (if i == 0 { dip(id, 5, at) } else { deliver(id, 5, at) }).status(),
      ),
    )
    expect statuses.sorted() == [201, 409]
  })
}

test "a long history has its last week of runs, however many readings came after them" {
  (recent_runs, first_ends) = (each(0, 1, 11), each(-70, -167, -168, -173))
  with_server(() => {
    var twin = Twin("Ridge")
    twin.log(first_ends - 10, first_ends, 90)
    twin.log(-70, -60, 0)
    for hours in -recent_runs..0 { twin.log(hours, hours + 1, 20) }
    for hours in -52..0 {
      twin.report(Report { at: start_plus(hours), fuel: :reading(500) })
    }

    // A late reading goes by the week before it, and not by the runs that followed.
    twin.report(Report { at: start_plus(-6) + 30m, fuel: :reading(500) })
    twin.check_forecast()
  })
}
