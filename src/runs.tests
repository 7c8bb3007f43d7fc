import ./sample_needs { minutes_away, tanker }

fn stop(minutes: Int, liters: PositiveLiters, opens: Int = 0, due: Int = 1000) -> Stop {
  Stop {
    site_id: minutes,
    place: minutes_away(minutes),
    liters,
    opens_at: opens * minute,
    due_at: due * minute,
  }
}

fn run_of(stops: [Stop]) -> Run {
  var run = Run(tanker(1, 1000))
  for position, each in stops { run.insert(position, each) }
  run
}

fn Timetable.minutes(self) -> List<Int> {
  ([@loads_at] + @arrivals + [@returns_at]).map(at => at / minute)
}

test "a run takes no more than its tanker holds" {
  var run = run_of([stop(10, 600)])
  expect run.top_up(0, 100) == 100
  run.insert(0, stop(20, 600))
  expect run.stops.map(each => each.liters) == [300, 700]
  expect run.top_up(1, 100) == 0
}

test "a run's times allow for loading, driving and pumping" {
  run = run_of([stop(60, 1), stop(90, 1)])
  expect run.soonest(tanker(1, 1000), 0).minutes() == [0, 90, 140, 250]
}

test "a tanker waits at the depot for its first stop, and on the road for a later one" {
  run = run_of([stop(60, 1, opens: 200), stop(90, 1, opens: 300)])
  expect run.soonest(tanker(1, 1000), 0).minutes() == [110, 200, 300, 410]
}

test "the latest times work back from what's due" {
  run = run_of([stop(60, 1, due: 200), stop(90, 1)])
  expect run.latest(tanker(1, 1000), 500 * minute).minutes() == [110, 200, 390, 500]
  expect run.latest(tanker(1, 1000), 300 * minute).minutes() == [50, 140, 190, 300]
}
