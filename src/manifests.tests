import ./sample_history { at_hour }

// Sites 0, 1 and so on are scheduled these liters.
fn loaded(aboard: Liters, scheduled: [Liters]) -> Manifest {
  Manifest(aboard, List.filled_by(scheduled.size, site_id => Stop {
    site_id,
    arrives_at: Moment.epoch(),
    liters: scheduled[site_id],
  }))
}

fn Manifest.owed(self) -> List<Int> { @stops.map(stop => Int(stop.owed())) }

fn owed_after(site_id: Int, liters: PositiveLiters) -> List<Int>? {
  loaded(600, [100, 200, 300]).after_delivery(site_id, liters, Moment.epoch())?.owed()
}

test "a short load is shared in proportion, and a larger one changes nothing" {
  expect loaded(300, [100, 200, 300]).owed() == [50, 100, 150]
  expect loaded(2, [1, 1, 1]).owed() == [0, 1, 1]
  expect loaded(900, [100, 200, 300]).owed() == [100, 200, 300]
}

test "pumping more than was scheduled leaves less for the other stops" {
  expect owed_after(0, 50) == [0, 200, 300]
  expect owed_after(0, 350) == [0, 100, 150]
  expect owed_after(9, 300) == [50, 100, 150]
  expect owed_after(2, 600) == [0, 0, 0]
  expect owed_after(2, 601) is none
}

// A run goes to site 1 at hours 2, 6 and 10, and to site 2 at hour 3.
fn stop_for(hours: Int, is_past_first: Bool, first_liters: Liters = 50) -> Int? {
  Manifest(200, [
    Stop { site_id: 1, arrives_at: at_hour(2), liters: first_liters },
    Stop { site_id: 2, arrives_at: at_hour(3), liters: 50, is_done: is_past_first },
    Stop { site_id: 1, arrives_at: at_hour(6), liters: 50 },
    Stop { site_id: 1, arrives_at: at_hour(10), liters: 50 },
  ]).stop_for(1, at_hour(hours))
}

test "a delivery is the site's next stop however late it is, or a missed one that's nearer" {
  expect [0, 2, 6, 20].all(hours => stop_for(hours, false) == 0)
  expect [0, 2, 4].all(hours => stop_for(hours, true) == 0)
  expect [5, 6, 10, 20].all(hours => stop_for(hours, true) == 2)
  expect stop_for(2, false, first_liters: 0) == 0 and stop_for(6, false, first_liters: 0) == 2
}
