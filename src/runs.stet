// One trip of a tanker, from its depot and back, and the rule that it never promises fuel that it
// doesn't carry.
import ./places { Place }
import ./units { Liters, PositiveLiters, Seconds, Speed, minute }

pub const loading_time: Seconds = 30 * minute
pub const stop_time: Seconds = 20 * minute

pub data Tanker { id: Int, capacity: PositiveLiters, depot: Place, speed: Speed, free_at: Seconds }

// The tanker is to arrive between `opens_at` and `due_at`.
pub data Stop {
  site_id: Int,
  place: Place,
  liters: PositiveLiters,
  opens_at: Seconds,
  due_at: Seconds,
}

pub type Run {
  pub readonly capacity: PositiveLiters,
  pub readonly loaded: Liters = 0,
  pub readonly stops: List<Stop> = [],
}
  claim @stops.sum(stop => stop.liters) == @loaded
  claim @loaded <= @capacity

pub fn Run.new(tanker: Tanker) -> Run { Run { capacity: tanker.capacity } }

pub fn Run.spare(self) -> Liters { @capacity - @loaded }

// The stop gets as much of its liters as there's room for.
pub fn Run.insert(edit self, position: Size, stop: Stop) {
  require position <= @stops.size and @spare() > 0

  liters = min(stop.liters, @spare())
  @stops.insert(position, Stop { ..stop, liters })
  @loaded += liters
}

// Adds up to `wanted` liters to a stop, and returns how many.
pub fn Run.top_up(edit self, position: Size, wanted: Liters) -> Liters {
  require position < @stops.size

  liters = min(wanted, @spare())
  @stops[position].liters += liters
  @loaded += liters
  liters
}

pub data Timetable { loads_at: Seconds, arrivals: List<Seconds>, returns_at: Seconds }

// The soonest times for a tanker that's at its depot from `ready_at`. It waits there, and not at
// its first stop, where a later plan couldn't use it.
pub fn Run.soonest(self, tanker: Tanker, ready_at: Seconds) -> Timetable {
  require not @stops.is_empty()

  first = @stops[0]
  loads_at =
    max(ready_at, first.opens_at - tanker.depot.drive_to(first.place, tanker.speed) - loading_time)
  var arrivals = List<Seconds>(), place = tanker.depot, leaves_at = loads_at + loading_time
  for stop in @stops {
    arrives_at = max(leaves_at + place.drive_to(stop.place, tanker.speed), stop.opens_at)
    arrivals.push(arrives_at)
    place = stop.place
    leaves_at = arrives_at + stop_time
  }

  Timetable {
    loads_at,
    arrivals,
    returns_at: leaves_at + place.drive_to(tanker.depot, tanker.speed),
  }
}

// The latest times at which every stop is still made when it's due, and the tanker is back by
// `returns_at`.
pub fn Run.latest(self, tanker: Tanker, returns_at: Seconds) -> Timetable {
  var arrivals = List<Seconds>(), place = tanker.depot, next_at = returns_at
  for stop in reverse @stops {
    next_at = min(next_at - stop.place.drive_to(place, tanker.speed) - stop_time, stop.due_at)
    arrivals.push(next_at)
    place = stop.place
  }

  arrivals.reverse()
  Timetable {
    loads_at: next_at - tanker.depot.drive_to(place, tanker.speed) - loading_time,
    arrivals,
    returns_at,
  }
}
