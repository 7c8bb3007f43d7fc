import ./units { hour }

// From 5 to 10 liters an hour.
const usual = Flows { slowest: 5 * drops_per_liter / hour, fastest: 10 * drops_per_liter / hour }

fn dipped(liters: Liters) -> Gauge {
  var gauge = Gauge.unknown(1000, 0)
  gauge.dip(liters)
  gauge
}

fn Gauge.liters(self) -> (Liters, Liters) { @estimate(usual).liters_at(@at) }

fn Gauge.dry_times(self) -> (Seconds, Seconds) {
  estimate = @estimate(usual)
  (estimate.earliest_dry, estimate.latest_dry)
}

test "a tank that nobody has dipped could be dry already" {
  expect Gauge.unknown(1000, 7).liters() == (0, 1000)
  expect Gauge.unknown(1000, 7).dry_times() == (7, 7 + 200 * hour)
}

test "the range widens while the generator runs, and a reading closes it" {
  var gauge = dipped(100)
  gauge.run(4 * hour, usual)
  expect gauge.liters() == (60, 80) and gauge.dry_times() == (10 * hour, 20 * hour)

  gauge.dip(30)
  expect gauge.liters() == (30, 30) and gauge.dry_times() == (7 * hour, 10 * hour)
}

test "a generator that's off burns nothing" {
  var gauge = dipped(100)
  gauge.rest(4 * hour)
  expect gauge.liters() == (100, 100) and gauge.dry_times() == (14 * hour, 24 * hour)
}

test "a dry tank remembers when it ran dry, and owes nothing to the next delivery" {
  var gauge = dipped(100)
  gauge.run(30 * hour, usual)
  gauge.run(40 * hour, usual)
  expect gauge.liters() == (0, 0) and gauge.dry_times() == (10 * hour, 20 * hour)

  gauge.deliver(50)
  expect gauge.liters() == (50, 50) and gauge.dry_times() == (45 * hour, 50 * hour)
}

test "a delivery stops at the brim" {
  var gauge = dipped(900)
  gauge.run(10 * hour, usual)
  gauge.deliver(180)
  expect gauge.liters() == (980, 1000)
}

test "later liters are rounded outward, and stop at empty" {
  estimate = dipped(100).estimate(usual)
  expect estimate.liters_at(-5) == (100, 100)
  expect estimate.liters_at(1) == (99, 100)
  expect estimate.liters_at(15 * hour) == (0, 25)
}

test "a reading is compared with the middle of the range for its time" {
  estimate = dipped(100).estimate(usual)
  expect estimate.compare(50, 4 * hour) == Comparison { least: 60, most: 80, difference: -20 }
  expect estimate.compare(99, 1) == Comparison { least: 99, most: 100, difference: 0 }
}
