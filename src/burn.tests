import ./history { Period, Report }
import ./sample_history { delivered, dipped, logged }

// The tank holds 1,000 liters, and the generator is rated at 8 an hour.
fn learned(periods: [Period], reports: [Report]) -> Text {
  rates = learn(history.spans(periods, reports), 1000, 8)
  "{rates.slowest} to {rates.fastest} from {rates.samples}"
}

const as_rated: Str = "6.00 to 10.00 from 0"

// Readings that are ten hours apart, at full load.
fn learned_from(readings: [Liters]) -> Text {
  learned([logged(0, 100, 100)], List.filled_by(readings.size, i => dipped(10 * i, readings[i])))
}

test "the rated burn gives way to what's measured" {
  expect learned_from([1000]) == as_rated
  expect learned_from([1000, 880]) == "7.20 to 13.20 from 1"
  expect learned_from([1000, 880, 760]) == "10.80 to 13.20 from 2"
}

test "only the last three samples count" {
  expect learned_from([1000, 800, 700, 600]) == "9.00 to 22.00 from 3"
  expect learned_from([1000, 800, 700, 600, 500]) == "9.00 to 11.00 from 3"
}

test "deliveries, part loads and stops are allowed for" {
  // Ten hours at 20% burn as much as four at full load.
  periods = [logged(0, 10, 20), logged(10, 50, 0), logged(50, 56, 100)]
  reports = [dipped(0, 100), delivered(5, 400), dipped(56, 380)]
  expect learned(periods, reports) == "7.20 to 13.20 from 1"
}

test "readings that are close together are measured as one stretch" {
  reports = [dipped(0, 1000), dipped(5, 900), dipped(10, 880)]
  expect learned([logged(0, 10, 100)], reports) == "7.20 to 13.20 from 1"
  expect learned_from([1000, 951]) == as_rated
  expect learned_from([1000, 951, 900]) == "4.50 to 8.80 from 1"
}

test "a little unlogged time widens a sample, and a lot spoils it" {
  reports = [dipped(0, 1000), dipped(11, 890), dipped(22, 780)]
  expect learned([logged(1, 21, 100)], reports) == "9.00 to 12.10 from 2"
  expect learned([logged(2, 20, 100)], reports) == as_rated
}

test "fuel that appears from nowhere teaches nothing, and learning goes on after it" {
  expect learned_from([500, 900]) == as_rated
  expect learned_from([500, 900, 780]) == "7.20 to 13.20 from 1"
}

test "an empty tank can only raise the rate" {
  expect learned_from([50, 0]) == as_rated
  expect learned_from([200, 0]) == "7.20 to 22.00 from 1"
}

test "any one of a sample's deliveries can show that the tank may have run dry" {
  // It burns 10 liters an hour, and has 80 or 40 left at the second delivery of three.
  (second_at, rates) = each((22, "7.20 to 11.00 from 1"), (26, as_rated))
  refills = [delivered(5, 100), delivered(second_at, 300), delivered(35, 100)]
  expect learned([logged(0, 40, 100)], [dipped(0, 200), dipped(40, 300)] + refills) == rates
}

test "a dip before pumping keeps a true sample, if that dip ends one" {
  periods = [logged(0, 40, 100)]
  refilled = [delivered(20, 400), dipped(40, 220)]
  expect learned(periods, [dipped(0, 220)] + refilled) == as_rated
  expect learned(periods, [dipped(0, 220), dipped(20, 20)] + refilled) == "9.00 to 11.00 from 2"
  expect learned(periods, [dipped(16, 60), dipped(20, 20)] + refilled) == as_rated
}

test "one sample can span decades of the largest deliveries" {
  refills = List.filled_by(240, i => delivered(1000 * (i + 1), 90_000))
  reports = [dipped(0, 100_000), dipped(241_000, 10_000)] + refills
  rates = learn(history.spans([logged(0, 241_000, 100)], reports), 100_000, 90)
  expect rates == Rates { slowest: 81, fastest: 99, samples: 1 }
}

test "a rate that no generator has is left out" {
  reports = [dipped(0, 1000), delivered(1, 100_000), dipped(10, 900)]
  expect learned([logged(0, 10, 100)], reports) == as_rated
}
