import ./sample_history { at_hour }

// Site n is due at hour 2n, and site 3 was cut to nothing. The tanker is due back at hour 10.
// Returns the hours of the arrivals, and of the return.
fn hours(done: [Int], now: Seconds) -> (List<Int>, Int)? {
  stops = [1, 2, 3, 4].map(n => Stop {
    site_id: n,
    arrives_at: at_hour(2 * n),
    liters: if n == 3 { 0 } else { 50 },
    is_done: done.has(n),
  })

  found = try outlook(stops, at_hour(10), now)
  (found.arrivals.map(each => each.at / hour), found.back_at / hour)
}

test "the stops that are ahead of the driver are counted on" {
  expect hours([], 0) is some(([2, 4, 8], 10))
  expect hours([2], 5 * hour) is some(([8], 10))
}

test "a run is counted on until it's over an hour behind" {
  expect hours([], 3 * hour) is some(([3, 5, 9], 11))
  expect hours([], 3 * hour + 1) is none
  expect hours([4], 11 * hour) is some(([], 11))
  expect hours([4], 11 * hour + 1) is none
}
