// Sites 0, 1 and so on are scheduled these liters.
fn loaded(aboard: Liters, scheduled: [Liters]) -> Manifest {
  Manifest(aboard, List.filled_by(scheduled.size, site_id => Stop {
    site_id,
    arrives_at: Moment.epoch(),
    liters: scheduled[site_id],
  }))
}

fn Manifest.owed(self) -> List<Int> { @stops.map(stop => Int(stop.owed())) }

fn owed_after(site_id: Int, liters: PositiveLiters) -> List<Int>? {
  loaded(600, [100, 200, 300]).after_delivery(site_id, liters)?.owed()
}

test "a short load is shared in proportion, and a larger one changes nothing" {
  expect loaded(300, [100, 200, 300]).owed() == [50, 100, 150]
  expect loaded(2, [1, 1, 1]).owed() == [0, 1, 1]
  expect loaded(900, [100, 200, 300]).owed() == [100, 200, 300]
}

test "pumping more than was scheduled leaves less for the other stops" {
  expect owed_after(0, 50) == [0, 200, 300]
  expect owed_after(0, 350) == [0, 100, 150]
  expect owed_after(9, 300) == [50, 100, 150]
  expect owed_after(2, 600) == [0, 0, 0]
  expect owed_after(2, 601) is none
}
