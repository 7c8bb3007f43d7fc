import random
import ./sample_needs { minutes_away, need, one_day, tanker }
import ./units { Seconds, hour, minute }

// Each stop as (site, minute of arrival, liters).
fn Plan.stops(self) -> List<(Int, Int, Int)> {
  all_arrivals(@itineraries, []).map(each => (each.site_id, each.at / minute, Int(each.liters)))
}

fn Plan.unreached(self) -> List<Shortfall> {
  @listings.filter(each => each.listed_as is :unreached).map(each => each.shortfall)
}

// Each with the time that its grid is expected back.
fn Plan.awaiting_grid(self) -> List<(Shortfall, Moment)> {
  @listings.filter_map(each => if each.listed_as is :awaiting_grid(at) {
    (each.shortfall, at)
  } else {
    none
  })
}

fn Plan.unreached_ids(self) -> List<Int> { @unreached().map(each => each.site_id) }

test "of two sites that can't both be saved, the one with more towers is" {
  sites = [need(1, 20), need(2, 25, minutes: -60, importance: 2)]
  found = plan(sites, [tanker(1, 1000)], [], one_day)
  expect found.stops() == [(2, 90, 497), (1, 230, 503)]
  expect found.unreached_ids() == [1]
  expect plan(sites, [tanker(1, 1000), tanker(2, 1000)], [], one_day).unreached().is_empty()
}

test "of two sites with as many towers, the one that runs dry first is" {
  sites = [need(1, 25), need(2, 20, minutes: -60)]
  expect plan(sites, [tanker(1, 1000)], [], one_day).unreached_ids() == [1]
}

test "a hub that's dark already comes before a lone tower that isn't" {
  sites = [need(1, 20), need(2, 0, minutes: -60, importance: 5)]
  expect plan(sites, [tanker(1, 1000)], [], one_day).stops()[0].0 == 2
}

test "a second tanker makes the same long trip to save a hub a few minutes, but not a lone tower" {
  fleet = [tanker(1, 1000), tanker(2, 1000)]
  first = need(1, 0, importance: 30)
  expect plan([first, need(2, 0)], fleet, [], one_day).stops() == [(1, 90, 500), (2, 110, 500)]
  expect plan([first, need(2, 0, importance: 20)], fleet, [], one_day).stops()
    == [(1, 90, 1000), (2, 90, 1000)]
}

test "a site that will last is left alone, and spare fuel fills the others to the brim" {
  expect plan([need(1, 240), need(2, 115)], [tanker(1, 5000)], [], one_day).stops()
    == [(2, 90, 900)]
}

test "a small tank is visited again and again" {
  found = plan([need(1, 100, tank: 100)], [tanker(1, 5000)], [], one_day)
  expect found.stops() == [(1, 300, 50), (1, 600, 50), (1, 900, 50)]
  expect found.unreached().is_empty()
}

test "with no tankers, every site that won't last is listed" {
  expect plan([need(1, 239), need(2, 240)], [], [], one_day).unreached_ids() == [1]
  expect plan([], [tanker(1, 5000)], [], one_day).stops().is_empty()
}

test "fuel that's on its way is only sent again if it would be late and another tanker is sooner" {
  on_the_road = [Arrival { site_id: 1, at: 5 * hour, liters: 500 }]
  expect plan([need(1, 50)], [tanker(1, 400)], on_the_road, one_day).stops().is_empty()
  expect plan([need(1, 49)], [tanker(1, 400)], on_the_road, one_day).stops() == [(1, 90, 400)]

  too_far = plan([need(1, 49)], [tanker(1, 400, minutes: 400)], on_the_road, one_day)
  expect too_far.stops().is_empty() and too_far.unreached()[0].arrives_at == 5 * hour
}

test "a site's next visit is ranked by when it runs dry after the last" {
  // The hub's first visit lasts it to hour 23, and the tanker can't be back from site 2 by then.
  (hub, lone) = (need(1, 20, importance: 5, tank: 215), need(2, 150, minutes: -600))
  expect plan([hub], [tanker(1, 1000)], [], one_day).unreached().is_empty()

  found = plan([hub, lone], [tanker(1, 1000)], [], one_day)
  expect found.unreached_ids() == [1] and found.unreached()[0].dry_at == 23 * hour
}

test "a site is only sent what it takes to last past its own end, if fuel is short" {
  sites = [need(1, 40, importance: 9, back_at: hour), need(2, 40)]
  expect plan(sites, [tanker(1, 350)], [], one_day).stops() == [(1, 90, 90), (2, 110, 260)]
}

test "no stop is booked at or after a site's own end" {
  soonest = 30 * minute + minutes_away(0).drive_to(minutes_away(390), 60)
  (spare, stops) = each((0, 0), (1, 1))
  site = need(1, 0, minutes: 390, back_at: soonest + spare - 6 * hour)
  expect plan([site], [tanker(1, 350)], [], one_day).stops().size == stops
}

// ## Generated outages
// These check a plan by the minute and the liter, with none of the planner's own sums.

type Minutes = Int where -300 <= it <= 300
type MinutesFromNow = Int where 0 <= it <= 1500  // The plan ends at 1,440.
type Volume = Int where 1 <= it <= 1500
type Percent = Int where 0 <= it <= 100
type Towers = Int where 1 <= it <= 9

data SampleSite {
  minutes: Minutes,
  tank: Volume,
  percent_full: Percent,
  towers: Towers,
  on_the_road: [(MinutesFromNow, Volume)?; 2],
  grid_back_in: MinutesFromNow?,
}

data SampleTanker { minutes: Minutes, capacity: Volume, free_in: MinutesFromNow? }

// A site's id, or a tanker's, is its position.
data Outage { sites: List<SampleSite>, tankers: List<SampleTanker> }

// Values that are drawn by type are good at extremes, but their sites seldom compete for a tanker.
type Drawn = by_type(Outage) | crowded(seed: u64)

fn Drawn.outage(self) -> Outage {
  match self {
    :by_type(outage) => outage
    :crowded(seed) => crowded_outage(seed)
  }
}

fn crowded_outage(seed: u64) -> Outage {
  var rng = random.new(seed)
  sites = List.filled_by(rng.between(4, 10), _ => SampleSite {
    minutes: rng.between(-150, 150),
    tank: rng.between(50, 400),
    percent_full: rng.between(0, 70),
    towers: rng.between(1, 4),
    on_the_road: [
      if rng.chance(0.3) { (rng.between(0, 900), rng.between(1, 200)) } else { none },
      if rng.chance(0.1) { (rng.between(0, 1500), rng.between(1, 200)) } else { none },
    ],
    grid_back_in: if rng.chance(0.3) { rng.between(1, 1200) } else { none },
  })

  tankers = List.filled_by(rng.between(1, 3), _ => SampleTanker {
    minutes: rng.between(-100, 100),
    capacity: rng.between(100, 1000),
    free_in: if rng.chance(0.5) { rng.between(0, 600) } else { none },
  })

  Outage { sites, tankers }
}

fn SampleSite.liters(self) -> Int { @tank * @percent_full / 100 }
fn SampleSite.back_at(self) -> Seconds? { @grid_back_in.map(minutes => minutes * minute) }

// When the plan ends for it.
fn SampleSite.end(self) -> Seconds { min((@grid_back_in else 1440) + 360, 1440) * minute }

fn SampleTanker.free_at(self) -> Seconds { (@free_in else 0) * minute }

fn Outage.on_the_road(self, id: Int) -> List<Arrival> {
  @sites[id].on_the_road.filter_map(each => each.map(((minutes, liters)) => Arrival {
    site_id: id,
    at: minutes * minute,
    liters,
  }))
}

fn Outage.ids(self) -> List<Int> { List.filled_by(@sites.size, id => id) }

fn Outage.plan_for(self, ids: [Int]) -> Plan {
  needs = ids.map(id => {
    site = @sites[id]
    need(id, site.liters(), site.minutes, site.towers, site.tank, site.back_at())
  })

  fleet = List.filled_by(@tankers.size, id => Tanker {
    ..tanker(id, @tankers[id].capacity, @tankers[id].minutes),
    free_at: @tankers[id].free_at(),
  })

  plan(needs, fleet, ids.flat_map(id => @on_the_road(id)), one_day)
}

fn Plan.visits_to(self, id: Int) -> List<Arrival> {
  var visits = List<Arrival>()
  for itinerary in @itineraries {
    for trip in itinerary.trips {
      for position, stop in trip.run.stops {
        at = trip.soonest.arrivals[position]
        if stop.site_id == id {
          visits.push(Arrival { site_id: id, at, liters: stop.liters })
        }
      }
    }
  }

  visits
}

// At 10 liters an hour, a liter lasts this many seconds. So a tank's level is kept in seconds.
const liter: Seconds = 360

// When a site first runs dry, and when fuel next comes. It also checks that each of the plan's
// stops fits in the tank. Fuel that was on the road already may not.
fn Outage.first_dark(self, id: Int, visits: [Arrival]) -> (Seconds, Seconds?) {
  site = @sites[id]
  arrivals = @on_the_road(id).map(each => (each, false)) + visits.map(each => (each, true))
  var level = site.liters() * liter, clock = 0, dark: (Seconds, Seconds?)? = none
  for (arrival, is_planned) in arrivals.sorted_by(((each, _)) => each.at) {
    if dark is none and clock + level < arrival.at { dark = (clock + level, some(arrival.at)) }
    level = max(level - (arrival.at - clock), 0) + arrival.liters * liter
    if is_planned { expect level <= site.tank * liter }
    level = min(level, site.tank * liter)
    clock = arrival.at
  }

  dark else (clock + level, none)
}

test "a tanker can drive its runs once it's free, with the fuel that it holds" (drawn: Drawn) {
  outage = drawn.outage()
  found = outage.plan_for(outage.ids())
  expect found.itineraries.size == outage.tankers.size
  for id, itinerary in found.itineraries {
    depot = minutes_away(outage.tankers[id].minutes)
    var clock = outage.tankers[id].free_at()
    for trip in itinerary.trips {
      expect trip.run.stops.sum(stop => stop.liters) <= outage.tankers[id].capacity
      expect trip.soonest.loads_at >= clock
      clock = trip.soonest.loads_at + 30 * minute

      var place = depot
      for position, stop in trip.run.stops {
        next = minutes_away(outage.sites[stop.site_id].minutes)
        arrives_at = trip.soonest.arrivals[position]
        expect clock + place.drive_to(next, 60)
          <= arrives_at
          <= min(stop.due_at, outage.sites[stop.site_id].end())
        clock = arrives_at + 20 * minute
        place = next
      }

      expect trip.soonest.returns_at == clock + place.drive_to(depot, 60)
      clock = trip.soonest.returns_at
    }
  }
}

test "no run waits between stops for long enough to have gone back and loaded" (drawn: Drawn) {
  outage = drawn.outage()
  for id, itinerary in outage.plan_for(outage.ids()).itineraries {
    depot = minutes_away(outage.tankers[id].minutes)
    for trip in itinerary.trips {
      places = trip.run.stops.map(stop => minutes_away(outage.sites[stop.site_id].minutes))
      for next in 1..places.size {
        left_at = trip.soonest.arrivals[next - 1] + 20 * minute
        loaded_at = left_at + places[next - 1].drive_to(depot, 60) + 30 * minute
        expect trip.soonest.arrivals[next] < loaded_at + depot.drive_to(places[next], 60)
      }
    }
  }
}

test "exactly the sites that run dry are listed, with their times, and no tank overflows" (
  drawn: Drawn,
) {
  outage = drawn.outage()
  found = outage.plan_for(outage.ids())
  short = outage.ids().filter_map(id => {
    (dry_at, arrives_at) = outage.first_dark(id, found.visits_to(id))
    if dry_at >= one_day.end { return none }
    Shortfall { site_id: id, importance: outage.sites[id].towers, dry_at, arrives_at }
  })

  expect found.unreached() == short.filter(each => each.dry_at < outage.sites[each.site_id].end())
  expect found.awaiting_grid().map(((shortfall, _)) => shortfall)
    == short.filter(each => not found.unreached().has(each))
  for (shortfall, expected_back_at) in found.awaiting_grid() {
    expect expected_back_at.seconds() == outage.sites[shortfall.site_id].back_at()
  }
}

test "no tanker is sent to a site that lasts on its own fuel and what's on the road" (
  drawn: Drawn,
) {
  outage = drawn.outage()
  found = outage.plan_for(outage.ids())
  for id in outage.ids() {
    if outage.first_dark(id, []).0 >= outage.sites[id].end() {
      expect found.visits_to(id).is_empty()
    }
  }
}

// The soonest that each tanker could get to a site, if it went nowhere else.
fn Outage.direct_arrivals(self, id: Int) -> List<Seconds> {
  place = minutes_away(@sites[id].minutes)
  @tankers.map(
    each => each.free_at() + 30 * minute + minutes_away(each.minutes).drive_to(place, 60)
  )
}

test "the most urgent site gets fuel in time if any tanker could bring it" (drawn: Drawn) {
  outage = drawn.outage()
  id = outage.sites.find_min_by(
    site => (-site.towers * (site.end() - site.liters() * liter), site.liters())
  ) else return
  dry_at = outage.sites[id].liters() * liter
  if dry_at < outage.sites[id].end() and outage.direct_arrivals(id).any(at => at <= dry_at) {
    arrivals = outage.on_the_road(id) + outage.plan_for(outage.ids()).visits_to(id)
    expect arrivals.any(each => each.at <= dry_at)
  }
}

// If fuel is on the road but late, a long trip that would be late as well may not be worth making.
test "a tanker isn't left idle if it could save a site, or reach one that no fuel is coming to" (
  drawn: Drawn,
) {
  outage = drawn.outage()
  found = outage.plan_for(outage.ids())
  for id in outage.ids() {
    (dry_at, next_at) = outage.first_dark(id, [])
    end = outage.sites[id].end()
    if dry_at >= end or not found.visits_to(id).is_empty() { continue }
    is_fuel_coming = next_at is some(at) and at < end
    for tanker_id, direct_at in outage.direct_arrivals(id) {
      if found.itineraries[tanker_id].trips.is_empty() {
        expect if is_fuel_coming { direct_at > dry_at } else { direct_at >= end }
      }
    }
  }
}

test "a site only waits beside an idle tanker if the trip would take longer than it saves" (
  drawn: Drawn,
) {
  outage = drawn.outage()
  found = outage.plan_for(outage.ids())
  for id in outage.ids() {
    (dry_at, next_at) = outage.first_dark(id, [])
    end = outage.sites[id].end()
    if dry_at >= end { continue }
    fuel_at = (found.visits_to(id).map(each => each.at) + [min(next_at else end, end)]).sorted()[0]
    for tanker_id, direct_at in outage.direct_arrivals(id) {
      if not found.itineraries[tanker_id].trips.is_empty() { continue }
      if direct_at <= dry_at { expect fuel_at <= dry_at }

      // The trip is its loading and the drive each way, and what it saves counts for each tower.
      trip = 2 * (direct_at - outage.tankers[tanker_id].free_at()) - 30 * minute
      expect (fuel_at - max(direct_at, dry_at)) * outage.sites[id].towers <= trip
    }
  }
}

// ## Urgency
// These plan for the most urgent sites alone, and see what those lose once the others are added.

// That takes a plan for each site, so there can't be hundreds.
fn Drawn.small_outage(self) -> Outage {
  outage = @outage()
  Outage { sites: outage.sites.first_items(10), tankers: outage.tankers.first_items(3) }
}

fn SampleSite.service_lost_from(self, dry_at: Seconds) -> Int { @towers * max(@end() - dry_at, 0) }

fn SampleSite.urgency(self) -> Int { @service_lost_from(@liters() * liter) }

fn Outage.by_urgency(self) -> List<Int> {
  @ids().sorted_by(id => (-@sites[id].urgency(), @sites[id].liters()))
}

test "a less urgent site never makes a more urgent one late" (drawn: Drawn) {
  outage = drawn.small_outage()
  ranked = outage.by_urgency()
  whole = outage.plan_for(outage.ids())
  largest_load = outage.tankers.map(each => each.capacity).max() else return
  for rank, id in ranked {
    site = outage.sites[id]
    dry_at = site.liters() * liter

    // A site wants enough for six hours past its end. Under a quarter of a load can only come as a
    // later visit.
    load = min(min((site.end() + 6 * hour) / liter - site.liters(), site.tank), largest_load)
    alone = outage.plan_for(ranked[..=rank]).visits_to(id)
    if alone.any(each => each.at <= dry_at and each.liters * 4 >= load) {
      expect (outage.on_the_road(id) + whole.visits_to(id)).any(each => each.at <= dry_at)
    }
  }
}

// Each stop as its site, the time by which it was booked to be there, and its arrival.
fn Plan.bookings(self) -> List<(Int, Seconds, Seconds)> {
  @itineraries.flat_map(itinerary => itinerary.trips.flat_map(trip => {
    stops = trip.run.stops
    List.filled_by(
      stops.size,
      at => (stops[at].site_id, stops[at].due_at, trip.soonest.arrivals[at]),
    )
  }))
}

test "a later visit, or one that's late already, only gives way to a site with more to lose" (
  drawn: Drawn,
) {
  outage = drawn.small_outage()
  ranked = outage.by_urgency()
  whole = outage.plan_for(outage.ids()).bookings()
  for rank, next in ranked {
    for (id, due_at, _) in outage.plan_for(ranked[..rank]).bookings() {
      if outage.sites[id].service_lost_from(due_at) > outage.sites[next].urgency() {
        expect whole.any(((site_id, due, at)) => site_id == id and due == due_at and at <= due_at)
      }
    }
  }
}
