// Runs a site's history through a gauge, to say what's left and when it runs dry.
import sql { Row }
import ./burn { Rates }
import ./gauge { Estimate, Flows, Gauge }
import ./history { Period, Report, Span }
import ./units { BurnRate, PositiveLiters, RunningLoad, Seconds, drops_per_liter }

pub data Forecast { rates: Rates, estimate: Estimate }
pub Forecast is Row

// Unlogged time, which includes the future, is taken to be like this many of the last runs.
pub const runs_remembered = 10

// With no history at all, the forecast starts at `now`.
pub fn of(
  periods: [Period],
  reports: [Report],
  tank: PositiveLiters,
  rated: BurnRate,
  now: Seconds,
) -> Forecast {
  claim result.estimate.earliest_dry <= result.estimate.latest_dry

  spans = history.spans(periods, reports)
  rates = burn.learn(spans, tank, rated)
  Forecast { rates, estimate: replay(spans, tank, rates, unlogged_flows(periods, rates), now) }
}

fn flows(rates: Rates, lightest: RunningLoad, heaviest: RunningLoad) -> Flows {
  Flows {
    slowest: rates.slowest.units * units.effort(lightest),
    fastest: rates.fastest.units * units.effort(heaviest),
  }
}

fn unlogged_flows(periods: [Period], rates: Rates) -> Flows {
  runs = periods.filter(period => period.load_percent > 0).sorted_by(period => period.started_at)
  loads = runs.last_items(runs_remembered).map(period => period.load_percent)

  // If no run has been logged, the load could be anything.
  flows(rates, loads.min() else 1, loads.max() else 100)
}

fn replay(
  spans: [Span],
  tank: PositiveLiters,
  rates: Rates,
  unlogged: Flows,
  now: Seconds,
) -> Estimate {
  // Whatever came before a reading, the estimate is then exactly what was read.
  claim if spans.last()?.report is some(:reading(liters)) and liters <= tank {
    result.least == result.most == liters * drops_per_liter
  }

  var level = Gauge.unknown(tank, spans.first()?.from else now)
  for span in spans {
    match span.activity {
      :off => level.rest(span.until)
      :running(load) => level.run(span.until, flows(rates, load, load))
      :unlogged => level.run(span.until, unlogged)
    }

    match span.report else continue {
      :reading(liters) => level.dip(liters)
      :delivery(liters) => level.deliver(liters)
    }
  }

  level.estimate(unlogged)
}
