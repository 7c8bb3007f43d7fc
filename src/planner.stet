// Sends the tankers where they keep the most service running. The most urgent site is booked first,
// and nothing that's booked after it may make it late. That's a good plan, but not always the best.
import ./itineraries { Itinerary, Slot, liters_to }
import ./needs { Arrival, Horizon, Need, Shortfall }
import ./runs { Tanker }

// A site awaits the grid if it only falls short should the utility be later than has been allowed
// for.
pub type ListedAs = unreached | awaiting_grid(expected_back_at: Moment)

// A site that may run dry within the plan's hours, and which of the plan's two lists it's in.
pub data Listing { shortfall: Shortfall, listed_as: ListedAs }

pub data Plan { itineraries: List<Itinerary>, listings: List<Listing> }

spec fn Plan.is_unreached(self, site_id: Int) -> Bool {
  any each in @listings {
    each.shortfall.site_id == site_id and each.listed_as is :unreached
  }
}

spec fn Plan.is_awaiting(self, site_id: Int) -> Bool {
  any each in @listings {
    each.shortfall.site_id == site_id and each.listed_as is :awaiting_grid(_)
  }
}

// `on_the_road` is the fuel that runs which are underway will bring.
pub fn plan(sites: [Need], tankers: [Tanker], on_the_road: [Arrival], horizon: Horizon) -> Plan {
  // Each site lasts by itself, or gets fuel by its earliest dry time, or is listed. It's listed
  // as unreached unless it lasts to its own end.
  claim every site in sites {
    site.dry_at >= horizon.end
      or all_arrivals(result.itineraries, on_the_road)
        .any(each => each.site_id == site.site_id and each.at <= site.dry_at)
      or result.is_unreached(site.site_id)
      or (site.dry_at >= site.end(horizon) and result.is_awaiting(site.site_id))
  }

  // A site that isn't listed stays supplied from then until the plan ends, and one that's awaiting
  // the grid does until its own end.
  claim every site in sites, time in site.dry_at..horizon.end {
    site.is_supplied_at(all_arrivals(result.itineraries, on_the_road), time)
      or result.is_unreached(site.site_id)
      or (time >= site.end(horizon) and result.is_awaiting(site.site_id))
  }

  // No site is in both lists.
  claim if (every a in sites, b in sites {
    if a.site_id == b.site_id { identical(a, b) }
  }) {
    every site_id: Int {
      not (result.is_unreached(site_id) and result.is_awaiting(site_id))
    }
  }

  // Each itinerary is for one of the tankers, just as it was given.
  claim result.itineraries.size == tankers.size
    and every index, tanker in tankers { identical(result.itineraries[index].tanker, tanker) }

  booked = book_all(sites, tankers, on_the_road, horizon)

  // This goes by the finished runs, and not by what the booking believed as it went.
  arrivals = all_arrivals(booked, on_the_road)
  Plan { itineraries: booked, listings: sites.filter_map(site => listing(site, arrivals, horizon)) }
}

fn listing(site: Need, arrivals: [Arrival], horizon: Horizon) -> Listing? {
  shortfall = try site.shortfall(arrivals, horizon)
  listed_as: ListedAs = match site.expected_back_at {
    some(back_at) if shortfall.dry_at >= site.end(horizon) => :awaiting_grid(back_at)
    else => :unreached
  }

  Listing { shortfall, listed_as }
}

fn all_arrivals(booked: [Itinerary], on_the_road: [Arrival]) -> List<Arrival> {
  // No fuel is counted on but a booked stop's, and what's on the road.
  claim every arrival in result {
    on_the_road.has(arrival)
      or any itinerary in booked, trip in itinerary.trips, position in 0..trip.run.stops.size {
        trip.makes(position, arrival)
      }
  }

  claim result.size
    == on_the_road.size + booked.sum(itinerary => itinerary.trips.sum(trip => trip.run.stops.size))

  // Nor is any of it counted twice.
  claim every site_id: Int {
    liters_to(site_id, result)
      == liters_to(site_id, on_the_road) + booked.sum(itinerary => itinerary.liters_to(site_id))
  }

  on_the_road + booked.flat_map(itinerary => itinerary.arrivals())
}

// A site as it will be with the fuel that's been counted so far. `on_the_road` hasn't been counted
// yet, and has the soonest last.
type QueuedSite { need: Need, on_the_road: List<Arrival> }

fn is_more_urgent(a: Need, b: Need, horizon: Horizon) -> Bool {
  (-a.urgency(horizon), a.dry_at, a.site_id) < (-b.urgency(horizon), b.dry_at, b.site_id)
}

fn book_all(
  sites: [Need],
  tankers: [Tanker],
  on_the_road: [Arrival],
  horizon: Horizon,
) -> List<Itinerary> {
  var fleet = tankers.map(tanker => Itinerary(tanker))
  var queue = Heap<QueuedSite>(), settled = Map<Int, Need>()
  for need in sites {
    own = on_the_road.filter(each => each.site_id == need.site_id).sorted_by(each => -each.at)
    queue.push(
      QueuedSite { need, on_the_road: own },
      (a, b) => is_more_urgent(a.need, b.need, horizon),
    )
  }

  // A site with a small tank comes round again, for another visit.
  loop {
    var site = queue.pop((a, b) => is_more_urgent(a.need, b.need, horizon)) else break
    if site.add_fuel(edit fleet, horizon) {
      queue.push(site, (a, b) => is_more_urgent(a.need, b.need, horizon))
    } else {
      settled[site.need.site_id] = site.need
    }
  }

  for edit itinerary in fleet { itinerary.top_up(edit settled) }
  fleet
}

// Counts on a tanker that's on its way, or books another if the site would be dry before that one
// came and the other is sooner. Returns false if no more fuel is needed, or none can be had.
fn QueuedSite.add_fuel(edit self, edit fleet: List<Itinerary>, horizon: Horizon) -> Bool {
  end = @need.end(horizon)
  promised_at = @on_the_road.last()?.at else end
  if @need.dry_at < min(promised_at, end)
      and best_offer(fleet, @need, horizon) is some((index, slot))
      and slot.arrives_at < promised_at {
    fleet[index].book(slot)
    @need.receive(slot.arrives_at, slot.stop.liters)
    return true
  }

  arrival = @on_the_road.pop() else return false
  @need.receive(arrival.at, arrival.liters)
  true
}

fn best_offer(fleet: [Itinerary], need: Need, horizon: Horizon) -> (Int, Slot)? {
  claim if result is some((index, slot)) {
    0 <= index < fleet.size and fleet[index].has_room_for(slot)
  }

  var best: (Int, Slot)? = none
  for index, itinerary in fleet {
    slot = itinerary.best_slot(need, horizon) else continue
    if best is not some((_, other)) or slot.is_better_than(other) { best = (index, slot) }
  }

  best
}
