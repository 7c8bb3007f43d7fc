import ./sample_needs { need, one_day, tanker }
import ./units { minute }

// Books the sites in order, and lists each trip's stops as (site, minute of arrival, liters).
fn booked(capacity: PositiveLiters, sites: [Need]) -> List<List<(Int, Int, Int)>> {
  var itinerary = Itinerary(tanker(1, capacity))
  for site in sites {
    if itinerary.best_slot(site, one_day) is some(slot) { itinerary.book(slot) }
  }

  itinerary.trips.map(trip => List.filled_by(trip.run.stops.size, at => {
    stop = trip.run.stops[at]
    (stop.site_id, trip.soonest.arrivals[at] / minute, Int(stop.liters))
  }))
}

test "neighbors share a run, in the order that they were booked" {
  expect booked(1000, [need(1, 100), need(2, 200)]) == [[(1, 90, 200), (2, 110, 100)]]
}

test "a stop goes ahead of another if that's the only way to be in time" {
  expect booked(1000, [need(1, 200), need(2, 20, minutes: -60)]) == [[(2, 90, 280), (1, 230, 100)]]
}

test "a stop is late rather than make an earlier booking late" {
  expect booked(1000, [need(1, 30), need(2, 20, minutes: -60)]) == [[(1, 90, 270), (2, 230, 280)]]
}

test "a full tanker goes back to load again" {
  expect booked(250, [need(1, 100), need(2, 100)]) == [[(1, 90, 200)], [(2, 260, 200)]]
}

test "a short delivery in time is better than a whole one that's late" {
  expect booked(400, [need(1, 30), need(2, 30)]) == [[(1, 90, 270), (2, 110, 130)]]
}

test "a site that's beyond the horizon has no slot" {
  expect booked(1000, [need(1, 10, minutes: 1500)]).is_empty()
}

// A full tank of 200 isn't worth a visit until minute 600.
test "a stop that's long before a run's first gets a run, and a whole load, of its own" {
  expect booked(200, [need(1, 200, tank: 200), need(2, 0)]) == [[(2, 90, 200)], [(1, 600, 100)]]
}

test "a tanker waits between stops, unless it has time to go back and load" {
  // Site 1 is left at minute 50, and site 2 is worth a visit once its tank is half empty.
  (liters, trips) = each((113, 1), (114, 2))
  sites = [need(2, liters, minutes: 0, tank: 200), need(1, 0, minutes: 0)]
  expect booked(1000, sites).size == trips
}

test "a run is split for a stop that only fits between two of its others" {
  sites = [
    need(1, 10, minutes: 10),
    need(2, 200, minutes: -400),
    need(3, 80, minutes: 10, tank: 80),
  ]
  expect booked(1000, sites) == [[(1, 40, 290)], [(3, 240, 40), (2, 669, 100)]]
}
