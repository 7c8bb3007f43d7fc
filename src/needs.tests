import ./sample_needs { need, one_day }

test "urgency is the service that would be lost, from the earliest dry time" {
  expect need(1, 40).urgency(one_day) == 20 * hour
  expect need(1, 140, importance: 3).urgency(one_day) == 30 * hour
  expect need(1, 240, importance: 9).urgency(one_day) == 0
}

test "a site wants enough for the plan and six hours more" {
  expect need(1, 40).wanted(one_day) == 260
  expect need(1, 40).room_at(0) == 960 and need(1, 40).room_at(9 * hour) == 1000
}

test "a plan ends for a site six hours after its grid is expected, unless it ends sooner" {
  soon = need(1, 40, importance: 2, back_at: hour)
  expect soon.end(one_day) == 7 * hour and soon.urgency(one_day) == 6 * hour
  expect soon.wanted(one_day) == 90
  expect need(1, 70, back_at: hour).urgency(one_day) == 0
  expect need(1, 40, back_at: 19 * hour).end(one_day) == 24 * hour
}

test "a small tank is left until it's half empty" {
  expect need(1, 100, tank: 100).worth_visiting_from(one_day) == 5 * hour
  expect need(1, 100).worth_visiting_from(one_day) < 0
}

fn shortfall_hours(site: Need, visits: [(Int, PositiveLiters)]) -> (Int, Int?)? {
  arrivals = visits.map(((hours, liters)) => Arrival { site_id: 1, at: hours * hour, liters })
  found = try site.shortfall(arrivals, one_day)
  (found.dry_at / hour, found.arrives_at.map(at => at / hour))
}

test "a site falls short if fuel comes late, or too little comes, or none" {
  expect shortfall_hours(need(1, 40), [(4, 200)]) is none
  expect shortfall_hours(need(1, 40), [(5, 900)]) is some((4, some(5)))
  expect shortfall_hours(need(1, 40), [(4, 190)]) is some((23, none))
  expect shortfall_hours(need(1, 40), [(15, 200), (2, 100)]) is some((14, some(15)))
  expect shortfall_hours(need(2, 40), [(1, 900)]) is some((4, none))
}

test "fuel that wouldn't fit in the tank isn't counted on" {
  expect shortfall_hours(need(1, 100, tank: 100), [(1, 100), (2, 100)]) is some((12, none))
}
