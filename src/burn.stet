// Learns a generator's burn rate, by setting the fuel that went between two dipstick readings
// against the work that was logged between them.
import sql { Row }
import ./history { Span }
import ./units {
  BurnRate, Liters, LitersPerHour, PositiveLiters, Seconds, drops_per_liter, full_effort, hour,
}

// What a generator burns at full load, and how many samples that comes from.
pub data Rates { slowest: LitersPerHour, fastest: LitersPerHour, samples: Size }
  where 0 < slowest <= fastest

pub Rates is Row {
  slowest as "slowest_rate"
  fastest as "fastest_rate"
}

// A dipstick is too coarse to measure a shorter run, or a smaller share of the tank.
const min_running: Seconds = 6 * hour
const min_percent_of_tank = 5

// With more unlogged time than this, beside the time that it ran, a stretch says too little.
const max_percent_unlogged = 10

// Only the latest count, so that the range follows a generator that's wearing out or was repaired.
const samples_used = 3

const rated_margin_percent = 25
const learned_margin_percent = 10

// The time since an earlier reading.
type Stretch {
  supplied: Int,  // The liters at that reading, and those delivered since.
  work: Int = 0,  // Effort times seconds.
  running: Seconds = 0,
  unlogged: Seconds = 0,
}

// The rates that would explain one stretch.
type Sample { slowest: BurnRate, fastest: BurnRate }

type Finding = measured(Sample) | too_short | unusable

fn Stretch.add(edit self, span: Span) {
  seconds = span.until - span.from
  match span.activity {
    :running(load) => {
      @work += units.effort(load) * seconds
      @running += seconds
    }
    :unlogged => @unlogged += seconds
    :off => {}
  }

  if span.report is some(:delivery(liters)) { @supplied += liters }
}

fn Stretch.measure(self, left: Liters, tank: PositiveLiters) -> Finding {
  burned = @supplied - left
  if burned < 0 or @unlogged * 100 > @running * max_percent_unlogged { return :unusable }
  if @running < min_running or burned * 100 < tank * min_percent_of_tank { return :too_short }

  // In the unlogged time, it may have been at full load or off. A rate that no generator has comes
  // from a theft or a wrong report.
  drops = burned * drops_per_liter
  slowest = LitersPerHour.units(drops / (@work + @unlogged * full_effort))
  fastest = LitersPerHour.units(drops.ceil_div(@work))
  :measured(Sample {
    slowest: BurnRate.of(slowest) else return :unusable,
    fastest: BurnRate.of(fastest) else return :unusable,
  })
}

fn with_margin(slowest: BurnRate, fastest: BurnRate, percent: Int, samples: Size) -> Rates {
  Rates {
    slowest: LitersPerHour.units(slowest.units * (100 - percent) / 100),
    fastest: LitersPerHour.units((fastest.units * (100 + percent)).ceil_div(100)),
    samples,
  }
}

fn rates_from(samples: [Sample], rated: BurnRate) -> Rates {
  latest = samples.last_items(samples_used)
  first = latest.first() else return with_margin(rated, rated, rated_margin_percent, 0)

  // One sample could be a misreading, so the rated burn stands in for a second.
  var range = if latest.size == 1 { Sample { slowest: rated, fastest: rated } } else { first }
  for sample in latest {
    range.slowest = min(range.slowest, sample.slowest)
    range.fastest = max(range.fastest, sample.fastest)
  }

  with_margin(range.slowest, range.fastest, learned_margin_percent, latest.size)
}

pub fn learn(spans: [Span], tank: PositiveLiters, rated: BurnRate) -> Rates {
  var samples = List<Sample>(), open: Stretch? = none
  for span in spans {
    if edit open is some(stretch) { stretch.add(span) }
    if span.report is not some(:reading(left)) { continue }

    match open.map(stretch => stretch.measure(left, tank)) else :unusable {
      :too_short => if left > 0 { continue }
      :unusable => {}

      // An empty tank may have been empty for a while. So it can show that the generator burns
      // faster than was thought, but never slower.
      :measured(sample) => if left > 0 or sample.slowest > rates_from(samples, rated).fastest {
        samples.push(sample)
      }
    }

    open = Stretch { supplied: left }
  }

  rates_from(samples, rated)
}
