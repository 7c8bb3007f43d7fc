// A run once it has left the plan: what's really aboard, and what its stops can still be given.
import json { Json }
import sql { Row }
import ./units { Liters, PositiveLiters }

pub data Stop { site_id: Int, arrives_at: Moment, liters: Liters, is_done: Bool = false }
pub Stop is Json
pub Stop is Row

fn Stop.owed(self) -> Liters {
  if @is_done { 0 } else { @liters }
}

spec fn Stop.is_cut_from(self, before: Stop) -> Bool {
  @liters <= before.liters and Stop { ..self, liters: before.liters } == before
}

// Whether the driver has gone past this stop without making it.
pub fn is_missed(stops: [Stop], position: Size) -> Bool {
  not stops[position].is_done and stops[position + 1..].any(stop => stop.is_done)
}

// A stop that's been missed may never be made, and nor may one that was cut to nothing.
fn is_ahead(stops: [Stop], position: Size) -> Bool {
  stops[position].liters > 0 and stops[position..].all(stop => not stop.is_done)
}

// The stops that the driver is still expected to make.
pub fn ahead(stops: [Stop]) -> List<Stop> {
  positions = List.filled_by(stops.size, position => position)
  positions.filter(position => is_ahead(stops, position)).map(position => stops[position])
}

pub type Manifest { pub readonly aboard: Liters, pub readonly stops: List<Stop> }
  // The stops that are still to come are never owed more than is aboard.
  claim @stops.sum(stop => if stop.is_done { 0 } else { stop.liters }) <= @aboard

// If there's too little aboard, each stop loses the same share, so that none is left with nothing
// for being last.
pub fn Manifest.new(aboard: Liters, stops: [Stop]) -> Manifest {
  claim result.aboard == aboard and result.stops.size == stops.size

  // No more is cut than has to be.
  claim result.stops.sum(stop => stop.owed()) == min(stops.sum(stop => stop.owed()), aboard)

  // A stop is only ever cut: none gains what another loses, or changes in any other way.
  claim every at, stop in result.stops { stop.is_cut_from(stops[at]) }

  // A stop that's been made isn't cut, and nor is any if there's enough for all.
  spec is_enough = stops.sum(stop => stop.owed()) <= aboard
  claim every at, stop in result.stops {
    if stop.is_done or is_enough { stop == stops[at] }
  }

  var owed = stops.sum(stop => stop.owed())
  var left = min(owed, aboard), shared = List<Stop>()
  for at, stop in stops {
    invariant owed == stops[at..].sum(each => each.owed()) and 0 <= left <= owed
    invariant shared.sum(each => each.owed()) + left == min(stops.sum(each => each.owed()), aboard)

    invariant shared.size == at and every i, each in shared { each.is_cut_from(stops[i]) }
    invariant every i, each in shared {
      if each.is_done or is_enough { each == stops[i] }
    }

    invariant if is_enough { left == owed }

    if stop.owed() == 0 {
      shared.push(stop)
      continue
    }

    liters = stop.liters * left / owed
    shared.push(Stop { ..stop, liters })
    left -= liters
    owed -= stop.liters
  }

  Manifest { aboard, stops: shared }
}

fn Stop.time_from(self, at: Moment) -> Duration { max(@arrives_at - at, at - @arrives_at) }

// The stop that a delivery would be, if the run has one at its site still to make. That's the next
// one that's ahead of the driver, unless an earlier one is nearer to the delivery's time.
pub fn Manifest.stop_for(self, site_id: Int, at: Moment) -> Int? {
  claim (result is none) == @stops.all(stop => stop.site_id != site_id or stop.is_done)
  claim if result is some(position) {
    @stops.get(position) is some(stop) and stop.site_id == site_id and not stop.is_done
  }

  var nearest: Int? = none
  for position, stop in @stops {
    if stop.site_id != site_id or stop.is_done { continue }
    if nearest is not some(other) or stop.time_from(at) < @stops[other].time_from(at) {
      nearest = position
    }

    if is_ahead(@stops, position) { break }
  }

  nearest
}

// A driver may pump more than was scheduled, or stop at a site that wasn't. Returns none if that
// much isn't aboard.
pub fn Manifest.after_delivery(
  self,
  site_id: Int,
  liters: PositiveLiters,
  at: Moment,
) -> Manifest? {
  claim (result is none) == (liters > @aboard)
  claim if result is some(after) { after.aboard == @aboard - liters }

  // The other stops keep all that they were owed, as far as the rest of the fuel goes.
  spec made = if @stop_for(site_id, at) is some(position) { @stops[position].liters } else { 0 }
  claim if result is some(after) {
    after.stops.sum(stop => stop.owed())
      == min(@stops.sum(stop => stop.owed()) - made, after.aboard)
  }

  // That stop is ticked off, and the others are only ever cut.
  claim if result is some(after) {
    after.stops.size == @stops.size and every i, stop in @stops {
      after.stops[i].is_cut_from(Stop {
        ..stop,
        is_done: stop.is_done or @stop_for(site_id, at) == i,
      })
    }
  }

  @after(Pumped { liters, stop_position: @stop_for(site_id, at) })
}

// A delivery as its run sees it, with the stop that it ticked off, if any.
pub data Pumped { liters: PositiveLiters, stop_position: Int? }
pub Pumped is Row

fn Manifest.after(self, pumped: Pumped) -> Manifest? {
  if pumped.liters > @aboard { return none }
  var stops = copy @stops
  if pumped.stop_position is some(position) { stops[position].is_done = true }
  Manifest(@aboard - pumped.liters, stops)
}

// A stop as it now stands, and its liters before any delivery cut it.
pub data LoadedStop { stop: Stop, uncut_liters: Liters }
pub LoadedStop is Row

// The stops fitted the load, and each delivery ticked off one of its own and took no more than that
// stop's liters.
spec fn kept_to_schedule(loaded: Liters, stops: [LoadedStop], deliveries: [Pumped]) -> Bool {
  stops.sum(given => given.uncut_liters) <= loaded and every count, pumped in deliveries {
    pumped.stop_position is some(at)
      and 0 <= at < stops.size
      and stops[at].stop.is_done
      and pumped.liters <= stops[at].uncut_liters
      and every earlier in 0..count { deliveries[earlier].stop_position != at }
  }
}

// Makes a run's deliveries again, in order and with their present figures. So the stops that are
// left get back just what a wrong figure took. Returns none if that much wasn't loaded.
pub fn after_mend(loaded: Liters, stops: [LoadedStop], deliveries: [Pumped]) -> Manifest? {
  spec delivered = deliveries.sum(pumped => pumped.liters)
  claim (result is none) == (delivered > loaded)
  claim if result is some(after) { after.aboard == loaded - delivered }

  // No stop is moved, ticked or unticked. One that was made stays as it is, and no other gets more
  // than it had before any delivery.
  claim if result is some(after) {
    after.stops.size == stops.size and every at, given in stops {
      if given.stop.is_done {
        after.stops[at] == given.stop
      } else {
        after.stops[at].is_cut_from(Stop { ..given.stop, liters: given.uncut_liters })
      }
    }
  }

  // A figure that's been put right leaves no stop short.
  spec is_on_schedule = kept_to_schedule(loaded, stops, deliveries)
  claim if is_on_schedule and result is some(after) {
    every at, given in stops {
      given.stop.is_done or after.stops[at].liters == given.uncut_liters
    }
  }

  ticked = deliveries.filter_map(pumped => pumped.stop_position)
  var replayed = Manifest(loaded, List.filled_by(stops.size, position => {
    LoadedStop { stop, uncut_liters } = stops[position]
    Stop { ..stop, liters: uncut_liters, is_done: stop.is_done and not ticked.has(position) }
  }))

  for count, pumped in deliveries {
    invariant replayed.aboard == loaded - deliveries[..count].sum(each => each.liters)
    invariant replayed.stops.size == stops.size
      and every at, stop in replayed.stops { stop.liters <= stops[at].uncut_liters }
    invariant if is_on_schedule {
      every at, stop in replayed.stops {
        stop.liters == stops[at].uncut_liters and (stops[at].stop.is_done or not stop.is_done)
      }
    }

    invariant if is_on_schedule {
      every later in count..deliveries.size {
        deliveries[later].stop_position is some(at) and not replayed.stops[at].is_done
      }
    }

    replayed = try replayed.after(pumped)
  }

  Manifest(replayed.aboard, List.filled_by(stops.size, position => {
    stop = stops[position].stop
    if stop.is_done { stop } else { Stop { ..stop, liters: replayed.stops[position].liters } }
  }))
}
