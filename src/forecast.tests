import random
import ./plain_fuel
import ./sample_history { at_hour, delivered, dipped, grid_off, grid_on, logged }
import ./units { hour }

// The tank holds 1,000 liters, and the generator is rated at 8 an hour, so it's 6 to 10 at first.
fn dry_hours(periods: [Period], reports: [Report]) -> (Int, Int) {
  estimate = of(periods, reports, 1000, 8, 0).estimate
  (estimate.earliest_dry / hour, estimate.latest_dry / hour)
}

test "with no logs, the load could be anything" {
  expect dry_hours([], [dipped(0, 120)]) == (12, 77)
}

test "unlogged time is like the last runs, and a stop isn't one of those" {
  expect dry_hours([logged(-5, 1, 100)], [dipped(0, 120)]) == (12, 20)
  expect dry_hours([logged(-4, 1, 20), logged(1, 2, 100)], [dipped(2, 120)]) == (14, 52)
  expect dry_hours([logged(-5, 1, 100), logged(1, 31, 0)], [dipped(0, 120)]) == (42, 50)
}

test "a heavy load is forgotten a week later, and only the running in that week counts" {
  expect dry_hours([logged(-170, -167, 100), logged(-6, 0, 20)], [dipped(0, 120)]) == (12, 50)
  expect dry_hours([logged(-170, -168, 100), logged(-6, 0, 20)], [dipped(0, 120)]) == (30, 50)
  expect dry_hours([logged(-200, -163, 20), logged(-1, 0, 20)], [dipped(0, 120)]) == (30, 50)
  expect dry_hours([logged(-200, -164, 20), logged(-1, 0, 20)], [dipped(0, 120)]) == (12, 77)
}

test "a delivery to a tank that was never dipped is the least that it has" {
  expect dry_hours([logged(-5, 1, 100)], [delivered(1, 120)]) == (13, 167)
}

test "a tank that was empty on the grid is dry from when that went from on to off" {
  grid = [grid_on(0), grid_off(2), grid_on(4), grid_off(8), grid_off(9)]
  estimate = of([], [dipped(1, 0)], 1000, 8, 0, grid).estimate
  expect (estimate.earliest_dry, estimate.latest_dry) == (8 * hour, 8 * hour)

  // A site that was never on the grid has none to lose.
  expect of([], [dipped(1, 0)], 1000, 8, 0, [grid_off(8)]).estimate.latest_dry == hour
}

test "a dry time isn't even part of a second before the loss" {
  grid = [grid_on(0), GridChange { at: Moment.from_ms(5001), has_grid_power: false }]
  expect of([], [], 1000, 8, 0, grid).estimate.earliest_dry == 6
}

// A generator that really burns 10 liters an hour at full load.
table TrueLoad | percent: Int | liters_per_hour: Int {
  off          | 0            | 0
  light        | 20           | 4
  medium       | 60           | 7
  full         | 100          | 10
}

type Hours = Int where 1 <= it <= 20
type Rating = Int where 8 <= it <= 13
type Pumped = Int where 1 <= it <= 300
data Shift { hours: Hours, load: TrueLoad, ends_with: Pumped? }

test "the range holds the true level of a simulated tank" (
  shifts: List<(Shift, Bool)>,
  rating: Rating,
) {
  var level = 300, now = 0, periods = List<Period>(), reports = [dipped(0, 300)] + List<Report>()
  for (shift, is_dipped) in shifts {
    load = if shift.hours * shift.load.liters_per_hour <= level { shift.load } else { TrueLoad.off }
    periods.push(logged(now, now + shift.hours, load.percent))
    now += shift.hours
    level -= shift.hours * load.liters_per_hour
    if shift.ends_with is some(liters) and level + liters <= 400 {
      level += liters
      reports.push(delivered(now, liters))
    }

    estimate = of(periods, reports, 400, units.LitersPerHour.units(rating * 100), 0).estimate
    (least, most) = estimate.liters_at(now * hour)
    expect least <= level <= most
    if is_dipped { reports.push(dipped(now, level)) }
  }
}

type Visit = dip | pump(Pumped) | dip_and_pump(Pumped) | pump_and_dip(Pumped)

// A sample stands if its tank was only dry in the first tenth of its running. That takes up to 10%
// off its rate, and the margin of 10% then brings it back to 99%.
test "at a steady load, no dry spell makes the fastest rate over 1% too low" (
  visits: List<(Hours, Visit)>,
  load: TrueLoad,
  rating: Rating,
) {
  var level = 100, now = 0, reports = [dipped(0, 100)] + List<Report>()
  for (hours, visit) in visits {
    now += hours
    level = max(level - hours * load.liters_per_hour, 0)
    if visit is :dip | :dip_and_pump(_) { reports.push(dipped(now, level)) }
    if visit is :pump(liters) | :dip_and_pump(liters) | :pump_and_dip(liters) {
      if level + liters <= 400 {
        level += liters
        reports.push(delivered(now, liters))
      }
    }

    if visit is :pump_and_dip(_) { reports.push(dipped(now, level)) }

    // The log has it running, whether or not it had fuel.
    periods = [logged(0, now, load.percent)]
    rates = of(periods, reports, 400, units.LitersPerHour.units(rating * 100), 0).rates
    expect rates.fastest >= 9.9
  }
}

// The tank holds 5,000 liters, so a sample often goes on past several readings. Whoever tops it up
// with no report leaves it over 50 liters higher than the last reading and the deliveries explain.
test "no top-up that shows as a rise takes the rates away from the truth" (seed: u64) {
  var rng = random.new(seed), level = 2500, now = 0, reports = [dipped(0, 2500)] + List<Report>()
  for _ in 0..10 {
    hours = rng.between(2, 24)
    if rng.chance(0.2) {
      liters = rng.between(1, 100)
      reports.push(delivered(now + 1, liters))
      level += liters
    }

    now += hours
    level += if rng.chance(0.3) { rng.between(51, 100) } else { -10 * hours }
    reports.push(dipped(now, level))

    rates = of([logged(0, now, 100)], reports, 5000, 10, 0).rates
    expect rates.samples == 0 or (rates.slowest == 9 and rates.fastest == 11)
  }
}

// Four days of logs with a few gaps, and of reports that are mostly true.
fn drawn_site(seed: u64) -> plain_fuel.Site {
  var rng = random.new(seed)
  tank = rng.between(100, 1500)
  var site = plain_fuel.Site { tank, rated: rng.between(200, 1500) }, hours = rng.below(3)
  while hours < 80 {
    until = hours + rng.between(1, 16)
    site.logs.push(logged(hours, until, if rng.chance(0.2) { 0 } else { rng.between(1, 100) }))
    hours = until + if rng.chance(0.3) { rng.between(1, 3) } else { 0 }
  }

  var level = rng.between(0, tank), at = at_hour(rng.below(3))
  for _ in 0..rng.below(12) {
    if rng.chance(0.25) {
      liters = rng.between(1, tank)
      site.reports.push(Report { at, fuel: :delivery(liters) })
      level = min(level + liters, tank)
    } else {
      // A reading is above the brim if the tank's size has been lowered since.
      level = if rng.chance(0.1) { rng.below(tank + 50) } else { max(level - rng.below(120), 0) }
      site.reports.push(Report { at, fuel: :reading(level) })

      // Some are soon followed by one that's about 1% of the tank higher.
      if rng.chance(0.3) {
        at += 15m
        level += tank / 100 + rng.below(2)
        site.reports.push(Report { at, fuel: :reading(level) })
      }
    }

    at += if rng.chance(0.2) { 5m * rng.between(1, 3) } else { 1h * rng.between(1, 9) }
  }

  // Half of the sites have grid changes, some of which repeat the last.
  hours = rng.below(30)
  for _ in 0..if rng.chance(0.5) { 0 } else { rng.between(1, 6) } {
    site.grid.push(if rng.chance(0.5) { grid_on(hours) } else { grid_off(hours) })
    hours += rng.between(1, 15)
  }

  // Some have runs from about a week before their last.
  hours = rng.between(-100, -70)
  for _ in 0..rng.below(4) {
    until = hours + rng.between(1, 8)
    site.logs.push(logged(hours, until, rng.between(1, 100)))
    hours = until
  }

  rng.shuffle(edit site.logs)
  rng.shuffle(edit site.grid)
  site
}

test "a forecast agrees with following the tank five minutes at a time" (seed: u64) {
  (site, now) = (drawn_site(seed), at_hour(110))
  rated = units.LitersPerHour.units(site.rated)
  Forecast { rates, estimate } =
    of(site.logs, site.standing_reports(), site.tank, rated, now.seconds(), site.grid)
  expect site.rates() == plain_fuel.Rates {
    slowest: rates.slowest.units,
    fastest: rates.fastest.units,
    samples: rates.samples,
  }

  if site.dry_times(now) is some((earliest, latest)) {
    expect (estimate.earliest_dry, estimate.latest_dry) == (earliest.seconds(), latest.seconds())
  }

  (least, most) = estimate.liters_at(now.seconds())
  expect site.liters_at(now) == (least, most)
}

test "unlogged time on the grid is just as if it were logged at a load of 0" (seed: u64) {
  (site, now) = (drawn_site(seed), 110 * hour)
  var logs = copy site.logs
  for hours in 0..110 {
    if site.is_on_grid(at_hour(hours)) and site.log_at(at_hour(hours)) is none {
      logs.push(logged(hours, hours + 1, 0))
    }
  }

  rated = units.LitersPerHour.units(site.rated)
  followed = of(site.logs, site.reports, site.tank, rated, now, site.grid)
  as_logged = of(logs, site.reports, site.tank, rated, now)
  expect followed.rates == as_logged.rates
  expect followed.estimate.liters_at(now) == as_logged.estimate.liters_at(now)
}

test "however its logs are split, a site has the same forecast" (seed: u64) {
  site = drawn_site(seed)
  var rng = random.new(seed), pieces = copy site.logs
  for _ in 0..40 {
    edit log = pieces[rng.below(pieces.size)]
    cut = log.started_at + 1us * rng.below((log.ended_at - log.started_at).micros())
    if cut == log.started_at { continue }
    rest = Period { ..log, started_at: cut }
    log.ended_at = cut
    pieces.push(rest)
  }

  rated = units.LitersPerHour.units(site.rated)
  expect of(pieces, site.reports, site.tank, rated, 110 * hour, site.grid)
    == of(site.logs, site.reports, site.tank, rated, 110 * hour, site.grid)
}

type Minutes = Int where 1 <= it <= 240
data Spell { after: Minutes, length: Minutes, load: units.Load }

// The spells all come within a week. At full load, 100 liters last 10 hours.
test "a tank lasts to its earliest dry time at any load that the week's logs don't rule out" (
  spells: List<Spell>,
) {
  var periods = List<Period>(), at = at_hour(0)
  for spell in spells.first_items(20) {
    started_at = at + 1m * spell.after
    at = started_at + 1m * spell.length
    periods.push(Period { started_at, ended_at: at, load_percent: spell.load })
  }

  runs = spells.first_items(20).filter(spell => spell.load > 0)
  loads: List<Int> = if runs.sum(run => run.length) < 360 {
    [1, 100]
  } else {
    runs.map(run => Int(run.load))
  }

  estimate = of(periods, [dipped(168, 100)], 1000, 8, 0).estimate
  for load in loads {
    expect estimate.earliest_dry <= 168 * hour + 10 * hour * 400 / (100 + 3 * load)
    expect estimate.latest_dry >= 168 * hour + 10 * hour * 400 * 10 / (6 * (100 + 3 * load))
  }
}
