// Helpers that build a planner's inputs, with times in hours and places along the equator.
import ./gauge { Flows, Gauge }
import ./needs { Horizon, Need }
import ./places { Place }
import ./runs { Tanker }
import ./units { Liters, PositiveLiters, Seconds, drops_per_liter, hour }

pub const one_day = Horizon { now: 0, end: 24 * hour }

// A place that's just under this many minutes' drive east of the origin, at 60 km an hour.
pub fn minutes_away(minutes: Int) -> Place { Place(0.0, F64(minutes) / 144.56) }

// A site that was just dipped, and burns 5 to 10 liters an hour.
pub fn need(
  site_id: Int,
  liters: Liters,
  minutes: Int = 60,
  importance: Size = 1,
  tank: PositiveLiters = 1000,
  back_at: Seconds? = none,
) -> Need {
  var level = Gauge.unknown(tank, 0)
  level.dip(liters)
  flows = Flows { slowest: 5 * drops_per_liter / hour, fastest: 10 * drops_per_liter / hour }
  Need(
    site_id,
    minutes_away(minutes),
    importance,
    tank,
    level.estimate(flows),
    back_at.map(at => Moment.from_seconds(at)),
  )
}

pub fn tanker(id: Int, capacity: PositiveLiters, minutes: Int = 0) -> Tanker {
  Tanker { id, capacity, depot: minutes_away(minutes), speed: 60, free_at: 0 }
}
