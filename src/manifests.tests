import ./sample_history { at_hour }

// Sites 0, 1 and so on are scheduled these liters.
fn loaded(aboard: Liters, scheduled: [Liters]) -> Manifest {
  Manifest(aboard, List.filled_by(scheduled.size, site_id => Stop {
    site_id,
    arrives_at: Moment.epoch(),
    liters: scheduled[site_id],
  }))
}

fn Manifest.owed(self) -> List<Int> { @stops.map(stop => Int(stop.owed())) }

fn owed_after(site_id: Int, liters: PositiveLiters) -> List<Int>? {
  loaded(600, [100, 200, 300]).after_delivery(site_id, liters, Moment.epoch())?.owed()
}

test "a short load is shared in proportion, and a larger one changes nothing" {
  expect loaded(300, [100, 200, 300]).owed() == [50, 100, 150]
  expect loaded(2, [1, 1, 1]).owed() == [0, 1, 1]
  expect loaded(900, [100, 200, 300]).owed() == [100, 200, 300]
}

test "pumping more than was scheduled leaves less for the other stops" {
  expect owed_after(0, 50) == [0, 200, 300]
  expect owed_after(0, 350) == [0, 100, 150]
  expect owed_after(9, 300) == [50, 100, 150]
  expect owed_after(2, 600) == [0, 0, 0]
  expect owed_after(2, 601) is none
}

// A run goes to site 1 at hours 2, 6 and 10, and to site 2 at hour 3.
fn stop_for(hours: Int, is_past_first: Bool, first_liters: Liters = 50) -> Int? {
  Manifest(200, [
    Stop { site_id: 1, arrives_at: at_hour(2), liters: first_liters },
    Stop { site_id: 2, arrives_at: at_hour(3), liters: 50, is_done: is_past_first },
    Stop { site_id: 1, arrives_at: at_hour(6), liters: 50 },
    Stop { site_id: 1, arrives_at: at_hour(10), liters: 50 },
  ]).stop_for(1, at_hour(hours))
}

test "a delivery is the site's next stop however late it is, or a missed one that's nearer" {
  expect [0, 2, 6, 20].all(hours => stop_for(hours, false) == 0)
  expect [0, 2, 4].all(hours => stop_for(hours, true) == 0)
  expect [5, 6, 10, 20].all(hours => stop_for(hours, true) == 2)
  expect stop_for(2, false, first_liters: 0) == 0 and stop_for(6, false, first_liters: 0) == 2
}

// The run once each site has been reported to get those liters, and what it keeps of the reports.
fn driven(start: Manifest, reports: [(Int, PositiveLiters)]) -> (Manifest, List<Pumped>)? {
  var manifest = copy start, deliveries = List<Pumped>()
  for (site_id, liters) in reports {
    deliveries.push(Pumped { liters, stop_position: manifest.stop_for(site_id, Moment.epoch()) })
    manifest = try manifest.after_delivery(site_id, liters, Moment.epoch())
  }

  (manifest, deliveries)
}

// The report at `index` is then mended to `liters`.
fn mended(
  start: Manifest,
  reports: [(Int, PositiveLiters)],
  index: Size,
  liters: PositiveLiters,
) -> Manifest? {
  (now, sent) = driven(start, reports) else panic("those were aboard")
  var deliveries = sent
  deliveries[index].liters = liters
  stops = List.filled_by(now.stops.size, at => LoadedStop {
    stop: now.stops[at],
    uncut_liters: start.stops[at].liters,
  })

  after_mend(start.aboard, stops, deliveries)
}

test "a mend gives back what the wrong figure took, and not what a short load or another delivery did" {
  (full, short) = (loaded(600, [100, 200, 300]), loaded(300, [100, 200, 300]))
  expect mended(full, [(0, 600)], 0, 60)?.owed() == [0, 200, 300]
  expect mended(full, [(0, 600)], 0, 350)?.owed() == [0, 100, 150]
  expect mended(short, [(0, 200)], 0, 20)?.owed() == [0, 100, 150]
  expect mended(full, [(0, 350), (1, 240)], 1, 24)?.owed() == [0, 0, 150]
  expect mended(full, [(0, 350), (1, 240)], 0, 35)?.owed() == [0, 0, 300]
  expect mended(full, [(0, 350), (1, 240)], 0, 361) is none
}

type SiteId = Int where 0 <= it <= 5  // The run has no stop at the last two.
type Amount = Int where 1 <= it <= 250
type Load = Int where 1000 <= it <= 1500
type Share = Int where 0 <= it <= 500
type Index = Int where 0 <= it <= 3

test "a mended run owes what it would if that figure had been reported" (
  aboard: Load,
  scheduled: [Share; 4],
  sent: [(SiteId, Amount); 4],
  index: Index,
  figure: Share,
) {
  start = loaded(aboard, scheduled.map(liters => Liters(liters)))
  reports = sent.map(((site_id, liters)) => (Int(site_id), PositiveLiters(liters)))
  var right = copy reports
  right[index].1 = figure + 1

  found = mended(start, reports, index, figure + 1)
  expected = driven(start, right)?.0
  expect found?.aboard == expected?.aboard and found?.owed() == expected?.owed()
}
