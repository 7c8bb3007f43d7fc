// Runs a site's history through a gauge, to say what's left and when it runs dry.
import sql { Row }
import ./burn { Rates }
import ./gauge { Estimate, Flows, Gauge }
import ./history { GridChange, Period, Report, Span }
import ./units { BurnRate, PositiveLiters, RunningLoad, Seconds, drops_per_liter }

pub data Forecast { rates: Rates, estimate: Estimate }
pub Forecast is Row

// Unlogged time, which includes the future, is taken to be like the runs in this much time, up to
// the end of the last. Less running than the minimum may be no more than a test.
pub const load_window = 7 * 24h
const min_running = 6h

// With no history at all, the forecast starts at `now`.
pub fn of(
  periods: [Period],
  reports: [Report],
  tank: PositiveLiters,
  rated: BurnRate,
  now: Seconds,
  grid: [GridChange] = [],
) -> Forecast {
  claim result.estimate.earliest_dry <= result.estimate.latest_dry

  spans = history.spans(periods, reports, grid)
  rates = burn.learn(spans, tank, rated)
  replayed = replay(spans, tank, rates, unlogged_flows(periods, rates), now)
  Forecast { rates, estimate: since_switch(replayed, history.grid_switches(grid).last(), now) }
}

// Allows for the last time that the grid came back or was lost.
fn since_switch(estimate: Estimate, last: GridChange?, now: Seconds) -> Estimate {
  claim result.least == estimate.least and result.most == estimate.most

  // An empty tank darkens no tower until the grid is lost.
  claim if last is some(loss) and not loss.has_grid_power {
    min(result.earliest_dry, result.latest_dry) * 1_000_000 >= loss.at.micros()
  }

  switch = last else return estimate
  if switch.has_grid_power { return estimate.rested_until(now) }
  estimate.dry_no_sooner_than(units.seconds_up(switch.at))
}

fn flows(rates: Rates, lightest: RunningLoad, heaviest: RunningLoad) -> Flows {
  Flows {
    slowest: rates.slowest.units * units.effort(lightest),
    fastest: rates.fastest.units * units.effort(heaviest),
  }
}

fn unlogged_flows(periods: [Period], rates: Rates) -> Flows {
  any_load = flows(rates, 1, 100)
  runs = periods.filter(period => period.load_percent > 0)
  from = (runs.map(run => run.ended_at).max() else return any_load) - load_window
  recent = runs.filter(run => run.ended_at > from)
  if recent.sum(run => run.ended_at - max(run.started_at, from)) < min_running { return any_load }

  loads = recent.map(run => run.load_percent).sorted()
  flows(rates, loads[0], loads[loads.size - 1])
}

fn replay(
  spans: [Span],
  tank: PositiveLiters,
  rates: Rates,
  unlogged: Flows,
  now: Seconds,
) -> Estimate {
  // Whatever came before a reading, the estimate is then exactly what was read.
  claim if spans.last()?.report is some(:reading(liters)) and liters <= tank {
    result.least == result.most == liters * drops_per_liter
  }

  var level = Gauge.unknown(tank, spans.first()?.from else now)
  for span in spans {
    match span.activity {
      :off => level.rest(span.until)
      :running(load) => level.run(span.until, flows(rates, load, load))
      :unlogged => level.run(span.until, unlogged)
    }

    match span.report else continue {
      :reading(liters) => level.dip(liters)
      :delivery(liters) => level.deliver(liters)
    }
  }

  level.estimate(unlogged)
}
