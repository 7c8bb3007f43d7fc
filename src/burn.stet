// Learns a generator's burn rate, by setting the fuel that went between two dipstick readings
// against the work that was logged between them.
import sql { Row }
import ./history { Span }
import ./units {
  BurnRate, Liters, LitersPerHour, PositiveLiters, Seconds, drops_per_liter, full_effort, hour,
}

// What a generator burns at full load, and how many samples that comes from.
pub data Rates { slowest: LitersPerHour, fastest: LitersPerHour, samples: Size }
  where 0 < slowest <= fastest

pub Rates is Row {
  slowest as "slowest_rate"
  fastest as "fastest_rate"
}

// A dipstick is too coarse to measure a shorter run, or a smaller share of the tank.
const min_running: Seconds = 6 * hour
const min_percent_of_tank = 5

// With more unlogged time than this, beside the time that it ran, a stretch says too little.
const max_percent_unlogged = 10

// A reading that's higher than the last, and the deliveries since, by more than this shows fuel
// that nobody reported. Less may be the dipstick's own error.
const max_rise_percent_of_tank = 1

// A tank may have run dry if it seems to have been lower than this before a delivery. That's let
// pass if the delivery came so early in the running that a stop before it would hardly change the
// rate.
const low_percent_of_tank = 5
const early_percent_of_running = 10

// Only the latest count, so that the range follows a generator that's wearing out or was repaired.
const samples_used = 3

const rated_margin_percent = 25
const learned_margin_percent = 10

// How far a stretch had got, just before a delivery.
type Refill { supplied: Int, work: Int, running: Seconds }

// The time since an earlier reading.
type Stretch {
  supplied: Int,         // The liters at that reading, and those delivered since.
  supplied_lately: Int,  // The same, from the latest reading.
  rise: Int = 0,         // How far the latest reading was above what had lately been supplied.
  work: Int = 0,         // Effort times seconds.
  running: Seconds = 0,
  unlogged: Seconds = 0,
  refills: List<Refill> = [],
}

// The rates that would explain one stretch.
type Sample { slowest: BurnRate, fastest: BurnRate } where slowest <= fastest

type Finding = measured(Sample) | too_short | unusable

fn Stretch.add(edit self, span: Span) {
  seconds = span.until - span.from
  match span.activity {
    :running(load) => {
      @work += units.effort(load) * seconds
      @running += seconds
    }
    :unlogged => @unlogged += seconds
    :off => {}
  }

  match span.report else return {
    :delivery(liters) => {
      @refills.push(Refill { supplied: @supplied, work: @work, running: @running })
      @supplied += liters
      @supplied_lately += liters
    }
    :reading(liters) => {
      @rise = liters - @supplied_lately
      @supplied_lately = liters
    }
  }
}

// What was burned is shared out by the work. Liters are multiplied by the whole of that, so that
// nothing is rounded, and over years of logs the product can be too large for an Int.
fn Stretch.may_have_run_dry(self, left: Liters, tank: PositiveLiters) -> Bool {
  (burned, work) = (i128(@supplied - left), i128(@work))
  left == 0 or @refills.any(before => {
    level = before.supplied * work - burned * before.work
    level * 100 < tank * work * low_percent_of_tank
      and before.running * 100 > @running * early_percent_of_running
  })
}

fn Stretch.measure(self, left: Liters, tank: PositiveLiters) -> Finding {
  burned = @supplied - left
  if burned < 0 or @rise * 100 > tank * max_rise_percent_of_tank { return :unusable }
  if @unlogged * 100 > @running * max_percent_unlogged { return :unusable }
  if @running < min_running or burned * 100 < tank * min_percent_of_tank { return :too_short }

  // In the unlogged time, it may have been at full load or off. A rate that no generator has comes
  // from a theft or a wrong report.
  drops = burned * drops_per_liter
  slowest = LitersPerHour.units(drops / (@work + @unlogged * full_effort))
  fastest = LitersPerHour.units(drops.ceil_div(@work))
  :measured(Sample {
    slowest: BurnRate.of(slowest) else return :unusable,
    fastest: BurnRate.of(fastest) else return :unusable,
  })
}

fn with_margin(slowest: BurnRate, fastest: BurnRate, percent: Int, samples: Size) -> Rates {
  Rates {
    slowest: LitersPerHour.units(slowest.units * (100 - percent) / 100),
    fastest: LitersPerHour.units((fastest.units * (100 + percent)).ceil_div(100)),
    samples,
  }
}

fn rates_from(samples: [Sample], rated: BurnRate) -> Rates {
  latest = samples.last_items(samples_used)
  first = latest.first() else return with_margin(rated, rated, rated_margin_percent, 0)

  // One sample could be a misreading, so the rated burn stands in for a second.
  var range = if latest.size == 1 { Sample { slowest: rated, fastest: rated } } else { first }
  for sample in latest {
    range.slowest = min(range.slowest, sample.slowest)
    range.fastest = max(range.fastest, sample.fastest)
  }

  with_margin(range.slowest, range.fastest, learned_margin_percent, latest.size)
}

// A generator that ran dry may have stood still for a while, whatever its logs say. So its sample
// can show that it burns faster than was thought, but never slower.
fn add_sample(edit samples: List<Sample>, sample: Sample, may_have_run_dry: Bool, rated: BurnRate) {
  claim if may_have_run_dry {
    rates_from(samples, rated).fastest >= rates_from(old samples, rated).fastest
  }

  // No sample is left out unless its tank may have run dry, and it isn't faster than was thought.
  claim if not may_have_run_dry or sample.slowest > rates_from(old samples, rated).fastest {
    samples == old samples + [sample]
  }

  if may_have_run_dry and sample.slowest <= rates_from(samples, rated).fastest { return }
  samples.push(sample)
}

pub fn learn(spans: [Span], tank: PositiveLiters, rated: BurnRate) -> Rates {
  var samples = List<Sample>(), open: Stretch? = none
  for span in spans {
    if edit open is some(stretch) { stretch.add(span) }
    if span.report is not some(:reading(left)) { continue }

    if open is some(stretch) {
      match stretch.measure(left, tank) {
        :too_short => if left > 0 { continue }
        :unusable => {}
        :measured(sample) =>
          add_sample(edit samples, sample, stretch.may_have_run_dry(left, tank), rated)
      }
    }

    open = Stretch { supplied: left, supplied_lately: left }
  }

  rates_from(samples, rated)
}
