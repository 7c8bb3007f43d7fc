// One tanker's runs, one after another, and where a new stop would fit without making any of the
// others late.
part proofs/itineraries

import ./needs { Arrival, Horizon, Need }
import ./places { Place }
import ./runs { Run, Stop, Tanker, Timetable, loading_time, stop_time }
import ./units { Liters, PositiveLiters, Seconds }

pub data Trip { run: Run, soonest: Timetable }

// `latest` has a timetable for each trip.
pub type Itinerary {
  pub readonly tanker: Tanker,
  pub readonly trips: List<Trip> = [],
  latest: List<Timetable> = [],
}
  // However many stops are booked, the tanker can make each by its due time.
  claim can_keep_in_turn(@tanker, @trips, @trips.map(trip => trip.soonest))
  claim can_keep_in_turn(@tanker, @trips, @latest)
  claim every trip in @trips { trip.run.capacity == @tanker.capacity }

  // It never waits on the road for long enough to have gone back and loaded.
  claim every trip in @trips { @tanker.is_never_parked(trip.run.stops, trip.soonest) }

  // No stop is ever dropped, or given a later due time.
  claim every method {
    identical(@tanker, old @tanker) and every site_id: Int, due_at: Int {
      if (old self).is_due(site_id, due_at) { @is_due(site_id, due_at) }
    }
  }

pub spec fn Itinerary.is_due(self, site_id: Int, due_at: Int) -> Bool {
  is_due_in(@trips, site_id, due_at)
}

spec fn is_due_in(trips: [Trip], site_id: Int, due_at: Int) -> Bool {
  any trip in trips, stop in trip.run.stops { stop.site_id == site_id and stop.due_at == due_at }
}

// Each trip can keep to its timetable, which begins once the tanker is free and back from the last.
pub spec fn can_keep_in_turn(tanker: Tanker, trips: [Trip], times: [Timetable]) -> Bool {
  times.size == trips.size
    and (every index, trip in trips {
      tanker.can_keep(trip.run.stops, times[index])
        and (times.get(index - 1)?.returns_at else tanker.free_at) <= times[index].loads_at
    })
    and (times.last()?.returns_at else 0) <= no_deadline
}

pub fn Itinerary.new(tanker: Tanker) -> Itinerary { Itinerary { tanker } }

type Position = new_trip(before: Size) | in_trip(trip: Size, before: Size)

pub type Slot {
  position: Position,
  pub readonly arrives_at: Seconds,
  pub readonly stop: Stop,
  lost_service: Int,  // In seconds of one tower.
  is_short: Bool,     // The run can't spare all that the site would take.
  cost: Seconds,      // The tanker's time that it takes up.
}

pub fn Slot.is_better_than(self, other: Slot) -> Bool {
  (@lost_service, @is_short, @cost) < (other.lost_service, other.is_short, other.cost)
}

// A leg of the itinerary, into which a stop might go.
type Gap {
  position: Position,
  from: Place,
  leaves_at: Seconds,
  to: Place,
  due_at: Seconds,
  spare: Liters,
}

// What's asked of every gap.
type Request { need: Need, opens_at: Seconds, wanted: Int, end: Seconds }

// A run isn't sent out of its way with less than this share of what a site would take.
const min_share_percent = 25

fn Itinerary.try_gap(self, gap: Gap, request: Request) -> Slot? {
  need = request.need
  speed = @tanker.speed
  there = gap.from.drive_to(need.place, speed)
  arrives_at = max(gap.leaves_at + there, request.opens_at)
  if arrives_at >= request.end { return none }

  onward = need.place.drive_to(gap.to, speed)
  if arrives_at + stop_time + onward > gap.due_at { return none }

  // A stop that would only be split off the front of a trip is offered as a trip of its own.
  if gap.position is :in_trip(index, 0) {
    wait = @trips[index].soonest.arrivals[0] - (arrives_at + stop_time)
    if wait >= @tanker.reload_time(need.place, gap.to) { return none }
  }

  would_take = min(min(request.wanted, need.room_at(arrives_at)), @tanker.capacity)
  if gap.spare * 100 < would_take * min_share_percent { return none }

  cost = match gap.position {
    :new_trip(_) => loading_time + there + onward
    :in_trip(_, _) => arrives_at - gap.leaves_at + onward - gap.from.drive_to(gap.to, speed)
  }

  // A stop that's late already mustn't be made any later.
  stop = Stop {
    site_id: need.site_id,
    place: need.place,
    liters: min(would_take, gap.spare),
    opens_at: request.opens_at,
    due_at: max(need.dry_at, arrives_at),
  }

  // When stops are late, the fleet is short of time, and what this one takes is lost to other
  // towers.
  lateness = arrives_at - need.dry_at
  lost_service = if lateness > 0 { lateness * need.importance + cost } else { 0 }
  Slot {
    position: gap.position,
    arrives_at,
    stop,
    lost_service,
    is_short: gap.spare < would_take,
    cost,
  }
}

// When the tanker is at its depot before trip `index`, or after its last.
fn Itinerary.ready_at(self, index: Size) -> Seconds {
  if index == 0 { @tanker.free_at } else { @trips[index - 1].soonest.returns_at }
}

// Nothing waits for the tanker after its last trip.
const no_deadline: Seconds = 1 << 40

fn Itinerary.gap_before_trip(self, index: Size) -> Gap {
  Gap {
    position: :new_trip(index),
    from: @tanker.depot,
    leaves_at: @ready_at(index) + loading_time,
    to: @tanker.depot,
    due_at: if index == @trips.size { no_deadline } else { @latest[index].loads_at },
    spare: @tanker.capacity,
  }
}

fn Itinerary.gap_in_trip(self, index: Size, before: Size) -> Gap {
  (trip, latest) = (@trips[index], @latest[index])
  (is_first, is_last) = (before == 0, before == trip.run.stops.size)
  Gap {
    position: :in_trip(index, before),
    from: if is_first { @tanker.depot } else { trip.run.stops[before - 1].place },
    leaves_at: if is_first {
      @ready_at(index) + loading_time
    } else {
      trip.soonest.arrivals[before - 1] + stop_time
    },
    to: if is_last { @tanker.depot } else { trip.run.stops[before].place },
    due_at: if is_last { latest.returns_at } else { latest.arrivals[before] },
    spare: trip.run.spare(),
  }
}

fn keep_better(edit best: Slot?, candidate: Slot?) {
  slot = candidate else return
  if best is not some(other) or slot.is_better_than(other) { best = slot }
}

// A tie goes to the later place, since the stops that are there already are more urgent.
pub fn Itinerary.best_slot(self, need: Need, horizon: Horizon) -> Slot? {
  claim if result is some(slot) { @has_room_for(slot) }

  // The stop is due before the site runs dry, or if it's late already, when the slot has it arrive.
  claim if result is some(slot) {
    slot.stop.site_id == need.site_id
      and identical(slot.stop.place, need.place)
      and slot.stop.due_at == max(need.dry_at, slot.arrives_at)
  }

  request = Request {
    need,
    opens_at: need.worth_visiting_from(horizon),
    wanted: need.wanted(horizon),
    end: need.end(horizon),
  }

  var best = @try_gap(@gap_before_trip(@trips.size), request)
  for index in reverse 0..@trips.size {
    for before in reverse 0..@trips[index].run.stops.size + 1 {
      keep_better(edit best, @try_gap(@gap_in_trip(index, before), request))
    }

    keep_better(edit best, @try_gap(@gap_before_trip(index), request))
  }

  best
}

// The slot has to be one that `best_slot` has just found.
pub fn Itinerary.book(edit self, slot: Slot) {
  proved require @has_room_for(slot)

  claim @is_due(slot.stop.site_id, slot.stop.due_at)

  // One way to make all the stops is at the soonest times up to the new one, and the latest after
  // it.
  spec soonest = @trips.map(trip => trip.soonest)
  spec var times = soonest
  match slot.position {
    :in_trip(index, before) => {
      spec spliced = Timetable {
        loads_at: if before == 0 { @back_before(index) } else { soonest[index].loads_at },
        arrivals: soonest[index].arrivals[..before]
          + [slot.arrives_at]
          + @latest[index].arrivals[before..],
        returns_at: @latest[index].returns_at,
      }

      spec times = soonest[..index] + [spliced] + @latest[index + 1..]
      @trips[index].run.insert(before, slot.stop)
      prove @tanker.can_keep(@trips[index].run.stops, spliced)
      prove can_keep_in_turn(@tanker, @trips, times)  // `time_soonest` relies on this.
    }
    :new_trip(index) => {
      var run = Run(@tanker)
      run.insert(0, slot.stop)
      spec alone = Timetable {
        loads_at: @back_before(index),
        arrivals: [slot.arrives_at],
        returns_at: @latest.get(index)?.loads_at else no_deadline,
      }

      spec times = soonest[..index] + [alone] + @latest[index..]
      @trips.insert(index, Trip { soonest: run.soonest(@tanker, @ready_at(index)), run })
      prove can_keep_in_turn(@tanker, @trips, times)  // `time_soonest` relies on this.
    }
  }

  time_soonest(edit @trips, @tanker, proof_only(times))
  split_at_long_waits(edit @trips, @tanker)
  @latest = latest_times(@trips, @tanker)
}

// `known` is one way to make the trips, which shows that the soonest is one too.
fn time_soonest(edit trips: List<Trip>, tanker: Tanker, known: ProofOnly<List<Timetable>>) {
  proved require can_keep_in_turn(tanker, trips, known)

  claim can_keep_in_turn(tanker, trips, trips.map(trip => trip.soonest))
  claim trips.size == old trips.size
    and every index, trip in trips { identical(trip.run, (old trips)[index].run) }

  var ready_at = tanker.free_at
  for index in 0..trips.size {
    invariant ready_at == (trips.get(index - 1)?.soonest.returns_at else tanker.free_at)
    invariant ready_at <= (known.get(index - 1)?.returns_at else tanker.free_at)
    invariant every i in 0..index {
      tanker.can_keep(trips[i].run.stops, trips[i].soonest)
        and (trips.get(i - 1)?.soonest.returns_at else tanker.free_at) <= trips[i].soonest.loads_at
    }

    prove tanker.can_keep(trips[index].run.stops, known[index])
    trips[index].soonest = trips[index].run.soonest(tanker, ready_at)
    ready_at = trips[index].soonest.returns_at
  }
}

// The first stop that comes so long after the last that the tanker could go back and load.
fn Trip.first_long_wait(self, tanker: Tanker) -> Size? {
  (stops, arrivals) = (@run.stops, @soonest.arrivals)
  for next in 1..stops.size {
    between = arrivals[next] - (arrivals[next - 1] + stop_time)
    if between >= tanker.reload_time(stops[next - 1].place, stops[next].place) { return next }
  }

  none
}

// Sends the tanker home before this stop, and returns the rest as a trip of its own. No stop moves.
fn Trip.split_off(edit self, position: Size, tanker: Tanker) -> Trip {
  proved require tanker.can_keep(@run.stops, @soonest) and @first_long_wait(tanker) == position

  claim tanker.can_keep(@run.stops, @soonest) and tanker.can_keep(result.run.stops, result.soonest)
  claim tanker.is_never_parked(@run.stops, @soonest)
  claim @soonest.loads_at == old @soonest.loads_at
    and @soonest.returns_at <= result.soonest.loads_at
    and result.soonest.returns_at == old @soonest.returns_at
  claim identical(@run.stops + result.run.stops, old @run.stops)
  claim @run.capacity == result.run.capacity == old @run.capacity

  (last, next) = (@run.stops[position - 1].place, @run.stops[position].place)
  rest = Timetable {
    loads_at: @soonest.arrivals[position]
      - tanker.depot.drive_to(next, tanker.speed)
      - loading_time,
    arrivals: @soonest.arrivals.split_off(position),
    returns_at: @soonest.returns_at,
  }

  @soonest.returns_at =
    @soonest.arrivals[position - 1] + stop_time + last.drive_to(tanker.depot, tanker.speed)
  Trip { run: @run.split_off(position), soonest: rest }
}

// This is done at each booking, so that the next can use the time and the room that it frees.
fn split_at_long_waits(edit trips: List<Trip>, tanker: Tanker) {
  proved require can_keep_in_turn(tanker, trips, trips.map(trip => trip.soonest))
  proved require every trip in trips { trip.run.capacity == tanker.capacity }

  claim can_keep_in_turn(tanker, trips, trips.map(trip => trip.soonest))
  claim every trip in trips { trip.run.capacity == tanker.capacity }
  claim every trip in trips { tanker.is_never_parked(trip.run.stops, trip.soonest) }
  claim every site_id: Int, due_at: Int {
    if is_due_in(old trips, site_id, due_at) { is_due_in(trips, site_id, due_at) }
  }

  var index = 0
  while index < trips.size {
    invariant can_keep_in_turn(tanker, trips, trips.map(trip => trip.soonest))
    invariant every trip in trips { trip.run.capacity == tanker.capacity }
    invariant 0 <= index <= trips.size
      and every i in 0..index { tanker.is_never_parked(trips[i].run.stops, trips[i].soonest) }
    invariant every site_id: Int, due_at: Int {
      if is_due_in(old trips, site_id, due_at) { is_due_in(trips, site_id, due_at) }
    }

    if trips[index].first_long_wait(tanker) is some(position) {
      rest = trips[index].split_off(position, tanker)
      trips.insert(index + 1, rest)
    }

    index += 1
  }
}

fn latest_times(trips: [Trip], tanker: Tanker) -> List<Timetable> {
  proved require can_keep_in_turn(tanker, trips, trips.map(trip => trip.soonest))

  claim can_keep_in_turn(tanker, trips, result)

  var latest = List<Timetable>()
  for index, trip in reverse trips {
    invariant latest.size == trips.size - index
    invariant every i in index..trips.size {
      times = latest[trips.size - 1 - i]
      tanker.can_keep(trips[i].run.stops, times)
        and times.loads_at >= trips[i].soonest.loads_at
        and times.returns_at == (latest.get(trips.size - 2 - i)?.loads_at else no_deadline)
    }

    latest.push(trip.run.latest(tanker, latest.last()?.loads_at else no_deadline))
  }

  latest.reverse()
  latest
}

// Shares each run's spare room among its stops, so that the sites can wait longer for the next.
// `sites` has each site by its id, as it will be once all that's booked has arrived.
pub fn Itinerary.top_up(edit self, edit sites: Map<Int, Need>) {
  for edit trip in @trips {
    // What a nearly full tank leaves of its even share goes to the others the second time.
    for is_even in [true, false] {
      for position, arrives_at in trip.soonest.arrivals {
        edit site = sites.get(trip.run.stops[position].site_id)
          else panic("every stop is at one of the sites")
        sharing = if is_even { trip.run.stops.size - position } else { 1 }
        added = trip.run.top_up(position, min(site.room_at(arrives_at), trip.run.spare() / sharing))
        site.receive(arrives_at, added)
      }
    }
  }
}

pub spec fn Trip.makes(self, position: Int, arrival: Arrival) -> Bool {
  @run.stops.get(position) is some(stop)
    and stop.site_id == arrival.site_id
    and stop.liters == arrival.liters
    and @soonest.arrivals.get(position) == arrival.at
}

pub spec fn liters_to(site_id: Int, arrivals: [Arrival]) -> Int {
  arrivals.sum(each => if each.site_id == site_id { each.liters } else { 0 })
}

pub spec fn Itinerary.liters_to(self, site_id: Int) -> Int {
  @trips.sum(trip => trip.run.stops.sum(stop => if stop.site_id == site_id {
    stop.liters
  } else {
    0
  }))
}

pub fn Itinerary.arrivals(self) -> List<Arrival> {
  // There's one for each stop, and no other.
  claim result.size == @trips.sum(trip => trip.run.stops.size)
  claim every trip in @trips, position in 0..trip.run.stops.size {
    any arrival in result { trip.makes(position, arrival) }
  }

  claim every arrival in result {
    any trip in @trips, position in 0..trip.run.stops.size { trip.makes(position, arrival) }
  }

  // So no stop's fuel is counted twice.
  claim every site_id: Int { liters_to(site_id, result) == @liters_to(site_id) }

  var found = List<Arrival>()
  for trip in @trips {
    for position, stop in trip.run.stops {
      found.push(Arrival {
        site_id: stop.site_id,
        at: trip.soonest.arrivals[position],
        liters: stop.liters,
      })
    }
  }

  found
}
