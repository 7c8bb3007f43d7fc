// How badly a site needs fuel. All of it goes by the worst case, in which the tank has the least
// that it could and burns it as fast as it could.
import ./gauge { Estimate }
import ./places { Place }
import ./units { Flow, Liters, PositiveLiters, Seconds, drops_per_liter, hour }

// The time that a plan covers.
pub data Horizon { now: Seconds, end: Seconds } where now < end

// A site is given enough to last this long after the plan ends for it, so that the next can reach
// it.
const reserve: Seconds = 6 * hour

// Utilities run late, so a site is planned for until this long after its grid is expected back.
const grid_margin: Seconds = 6 * hour

// This has no latest dry time, so the planner can't use one.
pub type Need {
  pub readonly site_id: Int,
  pub readonly place: Place,
  pub readonly importance: Size,
  pub readonly dry_at: Seconds,
  pub readonly expected_back_at: Moment?,  // It's none if that has come due.
  tank: PositiveLiters,
  flow: Flow,
}

pub fn Need.new(
  site_id: Int,
  place: Place,
  importance: Size,
  tank: PositiveLiters,
  estimate: Estimate,
  expected_back_at: Moment?,
) -> Need {
  claim result.dry_at == estimate.earliest_dry and result.flow == estimate.flows.fastest

  Need {
    site_id,
    place,
    importance,
    tank,
    dry_at: estimate.earliest_dry,
    expected_back_at,
    flow: estimate.flows.fastest,
  }
}

// When the plan ends for this site.
pub fn Need.end(self, horizon: Horizon) -> Seconds {
  claim result <= horizon.end

  // It's only sooner than the plan's own end from six hours after an expected return.
  claim every time: Int {
    (result <= time < horizon.end)
      == (time < horizon.end
        and @expected_back_at is some(at)
        and (time - 21_600) * 1_000_000 >= at.micros())
  }

  back_at = @expected_back_at else return horizon.end
  min(units.seconds_up(back_at) + grid_margin, horizon.end)
}

// The seconds of service, over all its towers, that are lost by its end if no fuel comes.
pub fn Need.urgency(self, horizon: Horizon) -> Int {
  @importance * max(@end(horizon) - max(@dry_at, horizon.now), 0)
}

// Neither running dry sooner nor carrying more towers ever makes a site less urgent, and nor does
// a longer wait for the grid.
pub proof fn urgency_follows_time_and_towers(a: Need, b: Need, horizon: Horizon) {
  require a.dry_at <= b.dry_at and a.importance >= b.importance and a.end(horizon) >= b.end(horizon)

  claim a.urgency(horizon) >= b.urgency(horizon)

  // Each of them counts, for a site that runs dry within the plan.
  claim if horizon.now <= a.dry_at < a.end(horizon)
      and b.importance > 0
      and (a.dry_at < b.dry_at or a.importance > b.importance) {
    a.urgency(horizon) > b.urgency(horizon)
  }
}

fn Need.lasts(self, liters: Liters) -> Seconds { liters * drops_per_liter / @flow }

pub fn Need.room_at(self, at: Seconds) -> Liters {
  if at >= @dry_at { return @tank }
  max(@tank - ((@dry_at - at) * @flow).ceil_div(drops_per_liter), 0)
}

// What it takes to get through the plan, which may be more than the tank holds.
pub fn Need.wanted(self, horizon: Horizon) -> Int {
  require @dry_at < @end(horizon)

  ((@end(horizon) + reserve - max(@dry_at, horizon.now)) * @flow).ceil_div(drops_per_liter)
}

// A visit isn't worth making until there's room for what's wanted, or for half the tank.
pub fn Need.worth_visiting_from(self, horizon: Horizon) -> Seconds {
  require @dry_at < @end(horizon)

  @dry_at - @lasts(@tank - min(@wanted(horizon), @tank.ceil_div(2)))
}

// Fuel that a tanker is to bring.
pub data Arrival { site_id: Int, at: Seconds, liters: PositiveLiters }

pub fn Need.receive(edit self, at: Seconds, liters: Liters) {
  // Fuel never brings the dry time forward.
  claim @dry_at >= old @dry_at and @site_id == old @site_id and @importance == old @importance

  @dry_at = max(@dry_at, min(max(@dry_at, at) + @lasts(liters), at + @lasts(@tank)))
}

// A site may be dark from `dry_at` until a tanker arrives, if one does.
pub data Shortfall { site_id: Int, importance: Size, dry_at: Seconds, arrives_at: Seconds? }

// How long the liters that have come by `time` would last, if the tank took them all.
spec fn Need.supplied_by(self, arrivals: [Arrival], time: Int) -> Int {
  arrivals.sum(each => if each.site_id == @site_id and each.at <= time {
    each.liters * drops_per_liter / @flow
  } else {
    0
  })
}

// For a site whose own fuel is gone: it hasn't burned all that it's been brought, and hasn't gone
// as long without a delivery as a full tank lasts.
pub spec fn Need.is_supplied_at(self, arrivals: [Arrival], time: Int) -> Bool {
  time < @dry_at + @supplied_by(arrivals, time) and any each in arrivals {
    each.site_id == @site_id and each.at <= time < each.at + @tank * drops_per_liter / @flow
  }
}

// The first time within the horizon that the site may run dry, given all that's on its way.
pub fn Need.shortfall(self, arrivals: [Arrival], horizon: Horizon) -> Shortfall? {
  claim if @dry_at < horizon.end
      and not arrivals.any(each => each.site_id == @site_id and each.at <= @dry_at) {
    result is some(found) and found.site_id == @site_id and found.dry_at == @dry_at
  }

  // There's no alarm for a site whose own fuel will last.
  claim if @dry_at >= horizon.end { result is none }
  claim if result is some(found) {
    found.site_id == @site_id and found.importance == @importance
  }

  claim if result is some(found) { found.dry_at < horizon.end }

  // Nor is a later dry spell missed: the site is supplied right up to the time that's given.
  claim every time in @dry_at..min(result?.dry_at else horizon.end, horizon.end) {
    @is_supplied_at(arrivals, time)
  }

  var fueled = self, arrives_at: Seconds? = none
  own = arrivals.filter(each => each.site_id == @site_id).sorted_by(each => each.at)
  prove every time: Int { @supplied_by(own, time) == @supplied_by(arrivals, time) }
  for at, arrival in own {
    invariant every time: Int {
      min(time + 1, fueled.dry_at) <= @dry_at + @supplied_by(own[..at], time)
    }

    invariant every time in @dry_at..fueled.dry_at {
      any each in own { each.at <= time < each.at + @tank * drops_per_liter / @flow }
    }

    if arrival.at > fueled.dry_at {
      arrives_at = arrival.at
      break
    }

    fueled.receive(arrival.at, arrival.liters)
  }

  prove every time in @dry_at..fueled.dry_at { time < @dry_at + @supplied_by(own, time) }
  prove every each in own { each.site_id == @site_id and arrivals.has(each) }
  prove every time in @dry_at..fueled.dry_at { @is_supplied_at(arrivals, time) }

  if fueled.dry_at >= horizon.end { return none }
  Shortfall { site_id: @site_id, importance: @importance, dry_at: fueled.dry_at, arrives_at }
}
