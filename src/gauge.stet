// The gauge that a tank doesn't have. It follows the least and the most fuel that could be left.
import sql { Row }
import ./units { Drops, Flow, Liters, PositiveLiters, Seconds, drops_per_liter }

// The slowest and the fastest that a generator could be burning its fuel.
pub data Flows { slowest: Flow, fastest: Flow } where slowest <= fastest

pub Flows is Row {
  slowest as "slowest_flow"
  fastest as "fastest_flow"
}

// What's known of a tank at `as_of`, and when it runs dry if its generator goes on from there.
pub data Estimate {
  as_of: Seconds,
  least: Drops,
  most: Drops,
  flows: Flows,
  earliest_dry: Seconds,
  latest_dry: Seconds,
}

pub Estimate is Row {
  least as "least_drops"
  most as "most_drops"
}

// One end of the range. `emptied_at` only means something while there are no drops.
type Bound { drops: Drops, emptied_at: Seconds }

fn Bound.burned(self, from: Seconds, until: Seconds, flow: Flow) -> Bound {
  if @drops == 0 { return self }
  left = @drops - flow * (until - from)
  Bound { drops: max(left, 0), emptied_at: min(@dry_at(from, flow), until) }
}

// Fuel can't go above the brim, whatever was pumped.
fn Bound.filled(self, liters: PositiveLiters, capacity: Drops) -> Bound {
  Bound { ..self, drops: min(@drops + liters * drops_per_liter, capacity) }
}

fn Bound.dry_at(self, now: Seconds, flow: Flow) -> Seconds {
  if @drops == 0 { @emptied_at } else { now + @drops / flow }
}

pub type Gauge { capacity: Drops, at: Seconds, low: Bound, high: Bound }
  claim @low.drops <= @high.drops <= @capacity and @capacity > 0
  claim @low.emptied_at <= @at and @high.emptied_at <= @at
  claim if @high.drops == 0 { @low.emptied_at <= @high.emptied_at }

// Until someone dips it, a tank could be empty or full.
pub fn Gauge.unknown(tank: PositiveLiters, at: Seconds) -> Gauge {
  capacity = tank * drops_per_liter
  Gauge {
    capacity,
    at,
    low: Bound { drops: 0, emptied_at: at },
    high: Bound { drops: capacity, emptied_at: at },
  }
}

spec fn Gauge.allows(self, level: Int) -> Bool { @low.drops <= level <= @high.drops }

// Lets time pass while the generator runs.
pub fn Gauge.run(edit self, until: Seconds, flows: Flows) {
  require until >= @at

  claim @at == until

  // If the range held the true level, and the true flow is among `flows`, it still holds it.
  claim every level: Int, flow: Int {
    if (old self).allows(level) and flows.slowest <= flow <= flows.fastest {
      @allows(max(level - flow * (until - old @at), 0))
    }
  }

  self = Gauge {
    ..self,
    at: until,
    low: @low.burned(@at, until, flows.fastest),
    high: @high.burned(@at, until, flows.slowest),
  }
}

// Lets time pass while the generator is off.
pub fn Gauge.rest(edit self, until: Seconds) {
  require until >= @at

  claim @at == until and every level: Int { @allows(level) == (old self).allows(level) }

  @at = until
}

pub fn Gauge.deliver(edit self, liters: PositiveLiters) {
  claim every level: Int {
    if (old self).allows(level) { @allows(min(level + liters * drops_per_liter, @capacity)) }
  }

  self = Gauge {
    ..self,
    low: @low.filled(liters, @capacity),
    high: @high.filled(liters, @capacity),
  }
}

// A reading is only above the brim if the tank's size was lowered after it was taken.
pub fn Gauge.dip(edit self, liters: Liters) {
  // A reading resets the estimate, whatever it was.
  claim @low.drops == @high.drops == min(liters * drops_per_liter, @capacity)

  read_level = Bound { drops: min(liters * drops_per_liter, @capacity), emptied_at: @at }
  self = Gauge { ..self, low: read_level, high: read_level }
}

pub fn Gauge.estimate(self, flows: Flows) -> Estimate {
  claim result.least == @low.drops and result.most == @high.drops
  claim result.as_of == @at and result.flows == flows
  claim result.earliest_dry <= result.latest_dry

  // A tank that still has fuel runs dry between the two times.
  claim every level: Int, flow: Int {
    if @allows(level) and level > 0 and flows.slowest <= flow <= flows.fastest {
      result.earliest_dry <= @at + level / flow <= result.latest_dry
    }
  }

  Estimate {
    as_of: @at,
    least: @low.drops,
    most: @high.drops,
    flows,
    earliest_dry: @low.dry_at(@at, flows.fastest),
    latest_dry: @high.dry_at(@at, flows.slowest),
  }
}

// For a generator that has been off since `as_of`. The dry times mean nothing while it is, so they
// aren't moved.
pub fn Estimate.rested_until(self, now: Seconds) -> Estimate {
  // The rest burns nothing.
  claim result.liters_at(now) == @liters_at(@as_of)

  Estimate { ..self, as_of: max(@as_of, now) }
}

pub fn Estimate.dry_no_sooner_than(self, at: Seconds) -> Estimate {
  // A dry time is only ever put off as far as `at`.
  claim result.earliest_dry == if @earliest_dry < at { at } else { @earliest_dry }
  claim result.latest_dry == if @latest_dry < at { at } else { @latest_dry }

  Estimate { ..self, earliest_dry: max(@earliest_dry, at), latest_dry: max(@latest_dry, at) }
}

// What's left at `now`, if the tank had `level` and has burned at `flow` since.
pub spec fn Estimate.drops_left(self, level: Int, flow: Int, now: Int) -> Int {
  max(level - flow * max(now - @as_of, 0), 0)
}

// The least and the most that's left at `now`, rounded outward.
pub fn Estimate.liters_at(self, now: Seconds) -> (Liters, Liters) {
  // The range holds every level that the estimate allows.
  claim every level: Int, flow: Int {
    if @least <= level <= @most and @flows.slowest <= flow <= @flows.fastest {
      result.0 * drops_per_liter <= @drops_left(level, flow, now) <= result.1 * drops_per_liter
    }
  }

  // Neither end is a whole liter wider than that takes.
  claim (result.0 + 1) * drops_per_liter > @drops_left(@least, @flows.fastest, now)
  claim (result.1 - 1) * drops_per_liter < @drops_left(@most, @flows.slowest, now)

  // Another copy of the server, whose clock is ahead, may have made the estimate.
  elapsed = max(now - @as_of, 0)
  least = max(@least - @flows.fastest * elapsed, 0)
  most = max(@most - @flows.slowest * elapsed, 0)
  (least / drops_per_liter, most.ceil_div(drops_per_liter))
}

// How a reading stands beside the estimate that it replaces.
pub data Comparison { least: Liters, most: Liters, difference: Int }

pub fn Estimate.compare(self, liters: Liters, at: Seconds) -> Comparison {
  claim (result.least, result.most) == @liters_at(at)

  // The difference is from the middle of the range, to half a liter.
  claim 0 <= 2 * result.difference - (2 * liters - result.least - result.most) <= 1

  // Missing fuel never shows as none missing, and nor does a surplus.
  claim if liters < result.least <= result.most { result.difference < 0 }
  claim if result.least <= result.most < liters { result.difference > 0 }

  (least, most) = @liters_at(at)
  Comparison { least, most, difference: liters - (least + most) / 2 }
}
