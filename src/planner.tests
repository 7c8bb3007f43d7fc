import ./sample_needs { minutes_away, need, one_day, tanker }
import ./units { hour, minute }

// Each stop as (site, minute of arrival, liters).
fn Plan.stops(self) -> List<(Int, Int, Int)> {
  all_arrivals(@itineraries, []).map(each => (each.site_id, each.at / minute, Int(each.liters)))
}

fn Plan.unreached_ids(self) -> List<Int> { @unreached.map(each => each.site_id) }

test "of two sites that can't both be saved, the one with more towers is" {
  sites = [need(1, 20), need(2, 25, minutes: -60, importance: 2)]
  found = plan(sites, [tanker(1, 1000)], [], one_day)
  expect found.stops() == [(2, 90, 497), (1, 230, 503)]
  expect found.unreached_ids() == [1]
  expect plan(sites, [tanker(1, 1000), tanker(2, 1000)], [], one_day).unreached.is_empty()
}

test "of two sites with as many towers, the one that runs dry first is" {
  sites = [need(1, 25), need(2, 20, minutes: -60)]
  expect plan(sites, [tanker(1, 1000)], [], one_day).unreached_ids() == [1]
}

test "a hub that's dark already comes before a lone tower that isn't" {
  sites = [need(1, 20), need(2, 0, minutes: -60, importance: 5)]
  expect plan(sites, [tanker(1, 1000)], [], one_day).stops()[0].0 == 2
}

test "a second tanker makes the same long trip to save a hub a few minutes, but not a lone tower" {
  fleet = [tanker(1, 1000), tanker(2, 1000)]
  first = need(1, 0, importance: 30)
  expect plan([first, need(2, 0)], fleet, [], one_day).stops() == [(1, 90, 500), (2, 110, 500)]
  expect plan([first, need(2, 0, importance: 20)], fleet, [], one_day).stops()
    == [(1, 90, 1000), (2, 90, 1000)]
}

test "a site that will last is left alone, and spare fuel fills the others to the brim" {
  expect plan([need(1, 240), need(2, 115)], [tanker(1, 5000)], [], one_day).stops()
    == [(2, 90, 900)]
}

test "a small tank is visited again and again" {
  found = plan([need(1, 100, tank: 100)], [tanker(1, 5000)], [], one_day)
  expect found.stops() == [(1, 300, 50), (1, 600, 50), (1, 900, 50)]
  expect found.unreached.is_empty()
}

test "with no tankers, every site that won't last is listed" {
  expect plan([need(1, 239), need(2, 240)], [], [], one_day).unreached_ids() == [1]
  expect plan([], [tanker(1, 5000)], [], one_day).stops().is_empty()
}

test "fuel that's on its way is only sent again if it would be late and another tanker is sooner" {
  promised = [Arrival { site_id: 1, at: 5 * hour, liters: 500 }]
  expect plan([need(1, 50)], [tanker(1, 400)], promised, one_day).stops().is_empty()
  expect plan([need(1, 49)], [tanker(1, 400)], promised, one_day).stops() == [(1, 90, 400)]

  too_far = plan([need(1, 49)], [tanker(1, 400, minutes: 400)], promised, one_day)
  expect too_far.stops().is_empty() and too_far.unreached[0].arrives_at == 5 * hour
}

// ## Generated outages
// These check a plan by the minute and the liter, with none of the planner's own sums.

type Minutes = Int where -300 <= it <= 300
type Volume = Int where 1 <= it <= 1500
type Percent = Int where 0 <= it <= 100
type Towers = Int where 1 <= it <= 9
data SampleSite { minutes: Minutes, tank: Volume, percent_full: Percent, towers: Towers }
data SampleTanker { minutes: Minutes, capacity: Volume }

fn SampleSite.liters(self) -> Int { @tank * @percent_full / 100 }

fn plan_for(sites: [SampleSite], tankers: [SampleTanker]) -> Plan {
  plan(
    List.filled_by(
      sites.size,
      id => need(id, sites[id].liters(), sites[id].minutes, sites[id].towers, sites[id].tank),
    ),
    List.filled_by(tankers.size, id => tanker(id, tankers[id].capacity, tankers[id].minutes)),
    [],
    one_day,
  )
}

test "a tanker can drive its runs with the fuel that it holds" (
  sites: List<SampleSite>,
  tankers: List<SampleTanker>,
) {
  for id, itinerary in plan_for(sites, tankers).itineraries {
    depot = minutes_away(tankers[id].minutes)
    var clock = 0
    for trip in itinerary.trips {
      expect trip.run.stops.sum(stop => stop.liters) <= tankers[id].capacity
      expect trip.soonest.loads_at >= clock
      clock = trip.soonest.loads_at + 30 * minute

      var place = depot
      for position, stop in trip.run.stops {
        next = minutes_away(sites[stop.site_id].minutes)
        arrives_at = trip.soonest.arrivals[position]
        expect clock + place.drive_to(next, 60) <= arrives_at <= min(stop.due_at, one_day.end)
        clock = arrives_at + 20 * minute
        place = next
      }

      expect trip.soonest.returns_at == clock + place.drive_to(depot, 60)
      clock = trip.soonest.returns_at
    }
  }
}

test "exactly the sites that run dry are listed, and no tank overflows" (
  sites: List<SampleSite>,
  tankers: List<SampleTanker>,
) {
  found = plan_for(sites, tankers)
  arrivals = all_arrivals(found.itineraries, []).sorted_by(each => each.at)

  // At 10 liters an hour, a liter lasts 360 seconds, so the level is kept in seconds.
  for id, site in sites {
    var level = site.liters() * 360, clock = 0, runs_dry = false
    for arrival in arrivals.filter(each => each.site_id == id) {
      if level < arrival.at - clock { runs_dry = true }
      level = max(level - (arrival.at - clock), 0) + arrival.liters * 360
      clock = arrival.at
      expect level <= site.tank * 360
    }

    expect found.unreached_ids().has(id) == (runs_dry or clock + level < one_day.end)
  }
}

test "the most urgent site gets fuel in time if any tanker could bring it" (
  sites: List<SampleSite>,
  tankers: List<SampleTanker>,
) {
  id = sites.find_min_by(site => (-site.towers * (240 - site.liters()), site.liters())) else return
  (dry_at, place) = (sites[id].liters() * 360, minutes_away(sites[id].minutes))
  can_be_reached =
    tankers.any(each => 30 * minute + minutes_away(each.minutes).drive_to(place, 60) <= dry_at)
  if dry_at < one_day.end and can_be_reached {
    expect all_arrivals(plan_for(sites, tankers).itineraries, [])
      .any(each => each.site_id == id and each.at <= dry_at)
  }
}
