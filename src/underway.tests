import ./sample_history { at_hour }
import ./sample_needs { minutes_away }
import ./units { minute }

// Site n is due at hour 2n, and site 3 was cut to nothing. The tanker is due back at hour 10. The
// sites are this many minutes from the depot, which it left at hour 0.
fn outlook_of(done: [Int], now: Seconds, minutes: [Int], last_delivery: Departure?) -> Outlook? {
  stops = [1, 2, 3, 4].map(n => Stop {
    site_id: n,
    arrives_at: at_hour(2 * n),
    liters: if n == 3 { 0 } else { 50 },
    is_done: done.has(n),
  })

  trail = Trail {
    loaded: Departure { place: minutes_away(0), at: 0 },
    last_delivery,
    places: Map.of([1, 2, 3, 4], n => (n, minutes_away(minutes[n - 1]))),
  }

  outlook(stops, at_hour(10), trail, minutes_away(0), 60, now)
}

// The hours of the arrivals, and of the return.
fn hours(done: [Int], now: Seconds) -> (List<Int>, Int)? {
  found = try outlook_of(done, now, [60, 60, 60, 60], none)
  (found.arrivals.map(each => each.at / hour), found.back_at / hour)
}

// The arrivals and the return, to the nearest minute.
fn minutes(done: [Int], minutes_out: [Int], last_delivery: Departure? = none) -> List<Int> {
  found = outlook_of(done, 0, minutes_out, last_delivery) else panic("it isn't behind")
  (found.arrivals.map(each => each.at) + [found.back_at]).map(at => (at + 30) / minute)
}

test "the stops that are ahead of the driver are counted on" {
  expect hours([], 0) is some(([2, 4, 8], 10))
  expect hours([2], 5 * hour) is some(([8], 10))
}

test "a run is counted on until it's over an hour behind" {
  expect hours([], 3 * hour) is some(([3, 5, 9], 11))
  expect hours([], 3 * hour + 1) is none
  expect hours([4], 11 * hour) is some(([], 11))
  expect hours([4], 11 * hour + 1) is none
}

test "a longer drive puts off what follows until a wait takes it up, and nothing moves earlier" {
  expect minutes([], [0, 0, 0, 0]) == [120, 240, 480, 600]
  expect minutes([], [200, 150, 900, 60]) == [200, 270, 480, 600]
  expect minutes([], [60, 60, 60, 300]) == [120, 240, 500, 820]
}

test "a tanker drives on from its last stop, or from a delivery that came after that" {
  expect minutes([1], [200, 0, 0, 0]) == [340, 480, 600]

  // The timetable has it leave site 1 at minute 140.
  (place, at, arrives) = each((0, 141, 240), (0, 140, 340), (300, 100, 400), (200, 150, 350))
  delivery = Departure { place: minutes_away(place), at: at * minute }
  expect minutes([1], [200, 0, 0, 0], delivery)[0] == arrives
}
