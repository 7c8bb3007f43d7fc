// One trip of a tanker, from its depot and back, and the rule that it never promises fuel that it
// doesn't carry.
import ./places { Place }
import ./units { Liters, PositiveLiters, Seconds, Speed, minute }

pub const loading_time: Seconds = 30 * minute
pub const stop_time: Seconds = 20 * minute

pub data Tanker { id: Int, capacity: PositiveLiters, depot: Place, speed: Speed, free_at: Seconds }

// How long it takes to get from one place to another by way of the depot, and load there.
pub fn Tanker.reload_time(self, from: Place, to: Place) -> Seconds {
  from.drive_to(@depot, @speed) + loading_time + @depot.drive_to(to, @speed)
}

// The tanker is to arrive between `opens_at` and `due_at`.
pub data Stop {
  site_id: Int,
  place: Place,
  liters: PositiveLiters,
  opens_at: Seconds,
  due_at: Seconds,
}

pub type Run {
  pub readonly capacity: PositiveLiters,
  pub readonly loaded: Liters = 0,
  pub readonly stops: List<Stop> = [],
}
  claim @stops.sum(stop => stop.liters) == @loaded
  claim @loaded <= @capacity

pub fn Run.new(tanker: Tanker) -> Run { Run { capacity: tanker.capacity } }

pub fn Run.spare(self) -> Liters { @capacity - @loaded }

// The stop gets as much of its liters as there's room for.
pub fn Run.insert(edit self, position: Size, stop: Stop) {
  require position <= @stops.size and @spare() > 0

  liters = min(stop.liters, @spare())
  @stops.insert(position, Stop { ..stop, liters })
  @loaded += liters
}

// Takes off the stops from `position` on, as a run of their own.
pub fn Run.split_off(edit self, position: Size) -> Run {
  require position <= @stops.size

  stops = @stops.split_off(position)
  loaded = stops.sum(stop => stop.liters)
  @loaded -= loaded
  Run { capacity: @capacity, loaded, stops }
}

// Adds up to `wanted` liters to a stop, and returns how many.
pub fn Run.top_up(edit self, position: Size, wanted: Liters) -> Liters {
  require position < @stops.size

  liters = min(wanted, @spare())
  @stops[position].liters += liters
  @loaded += liters
  liters
}

pub data Timetable { loads_at: Seconds, arrivals: List<Seconds>, returns_at: Seconds }

// A run's legs are numbered by the stop that they lead to, and the last leads back to the depot.
pub spec fn Timetable.starts_leg(self, leg: Int) -> Int {
  if @arrivals.get(leg - 1) is some(at) { at + stop_time } else { @loads_at + loading_time }
}

pub spec fn Timetable.ends_leg(self, leg: Int) -> Int { @arrivals.get(leg) else @returns_at }

pub spec fn Tanker.leg_time(self, stops: [Stop], leg: Int) -> Int {
  from = stops.get(leg - 1)?.place else @depot
  from.drive_to(stops.get(leg)?.place else @depot, @speed)
}

// There's time to load, to drive and to pump, and each stop is made when it's open and due.
pub spec fn Tanker.can_keep(self, stops: [Stop], times: Timetable) -> Bool {
  times.arrivals.size == stops.size
    and (every leg in 0..=stops.size {
      times.starts_leg(leg) + @leg_time(stops, leg) <= times.ends_leg(leg)
    })
    and every at, stop in stops { stop.opens_at <= times.arrivals[at] <= stop.due_at }
}

// From leaving one stop to reaching the next takes less than going back to the depot and loading.
pub spec fn Tanker.is_never_parked(self, stops: [Stop], times: Timetable) -> Bool {
  every leg in 1..stops.size {
    times.ends_leg(leg) - times.starts_leg(leg)
      < stops[leg - 1].place.drive_to(@depot, @speed)
        + loading_time
        + @depot.drive_to(stops[leg].place, @speed)
  }
}

// The soonest times for a tanker that's at its depot from `ready_at`. It waits there, and not at
// its first stop, where a later plan couldn't use it.
pub fn Run.soonest(self, tanker: Tanker, ready_at: Seconds) -> Timetable {
  require not @stops.is_empty()

  // If any timetable from then on can be kept, this one can, and it's back no later.
  claim every other: Timetable {
    if tanker.can_keep(@stops, other) and ready_at <= other.loads_at {
      tanker.can_keep(@stops, result) and result.returns_at <= other.returns_at
    }
  }

  claim result.loads_at >= ready_at

  first = @stops[0]
  loads_at =
    max(ready_at, first.opens_at - tanker.depot.drive_to(first.place, tanker.speed) - loading_time)
  var arrivals = List<Seconds>(), place = tanker.depot, leaves_at = loads_at + loading_time
  for at, stop in @stops {
    spec so_far = Timetable { loads_at, arrivals, returns_at: 0 }

    invariant arrivals.size == at and leaves_at == so_far.starts_leg(at)
    invariant identical(place, @stops.get(at - 1)?.place else tanker.depot)
    invariant every leg in 0..at {
      arrivals[leg]
        == max(so_far.starts_leg(leg) + tanker.leg_time(@stops, leg), @stops[leg].opens_at)
    }

    invariant every other: Timetable {
      if tanker.can_keep(@stops, other) and ready_at <= other.loads_at {
        every leg in 0..at { arrivals[leg] <= other.arrivals[leg] }
      }
    }

    arrives_at = max(leaves_at + place.drive_to(stop.place, tanker.speed), stop.opens_at)
    arrivals.push(arrives_at)
    place = stop.place
    leaves_at = arrives_at + stop_time
  }

  Timetable {
    loads_at,
    arrivals,
    returns_at: leaves_at + place.drive_to(tanker.depot, tanker.speed),
  }
}

// The latest times at which every stop is still made when it's due, and the tanker is back by
// `returns_at`.
pub fn Run.latest(self, tanker: Tanker, returns_at: Seconds) -> Timetable {
  // If any timetable that's back by then can be kept, this one can, and it loads no sooner.
  claim every other: Timetable {
    if tanker.can_keep(@stops, other) and other.returns_at <= returns_at {
      tanker.can_keep(@stops, result) and result.loads_at >= other.loads_at
    }
  }

  claim result.returns_at == returns_at

  var arrivals = List<Seconds>(), place = tanker.depot, next_at = returns_at
  for at, stop in reverse @stops {
    invariant arrivals.size == @stops.size - at and next_at == (arrivals.last() else returns_at)
    invariant identical(place, @stops.get(at)?.place else tanker.depot)
    invariant every i in at..@stops.size {
      arrivals[@stops.size - 1 - i] == min(
        (arrivals.get(@stops.size - 2 - i) else returns_at)
          - tanker.leg_time(@stops, i + 1)
          - stop_time,
        @stops[i].due_at,
      )
    }

    invariant every other: Timetable {
      if tanker.can_keep(@stops, other) and other.returns_at <= returns_at {
        every i in at..@stops.size { arrivals[@stops.size - 1 - i] >= other.arrivals[i] }
      }
    }

    next_at = min(next_at - stop.place.drive_to(place, tanker.speed) - stop_time, stop.due_at)
    arrivals.push(next_at)
    place = stop.place
  }

  arrivals.reverse()
  Timetable {
    loads_at: next_at - tanker.depot.drive_to(place, tanker.speed) - loading_time,
    arrivals,
    returns_at,
  }
}
