// Small outages that scenes start from, each with its sites, its tankers and a first plan.
import /src/main { admin }
import ./fleet_api { add_tanker, an_hour_east, load, make_plan, scheduled, timetable }
import ./site_api { dipped_site }

// Plans run 1, which takes 500 liters each to sites 1 and 2, at 10:30 and 10:50.
pub fn plan_two_stops() {
  for name in ["Ridge", "Ford"] { _ = dipped_site(name, an_hour_east, 100) }
  _ = add_tanker(1000)
  _ = make_plan()
  expect scheduled(1) == [500, 500]
}

// Plans runs 1 and 3 to site 1, and run 2 to site 2, which is on the other side of the depot.
pub fn plan_east_and_west() {
  _ = dipped_site("East", an_hour_east, 20)
  _ = dipped_site("West", -an_hour_east, 60)
  _ = add_tanker(200)
  _ = make_plan()
  expect [1, 2, 3].map(timetable) == ["09:00 10:30 11:50", "11:50 13:20 14:40", "14:40 16:10 17:30"]
}

// Tankers 1 and 2 each get several runs.
pub fn plan_four_sites() {
  for (name, hours_east, liters) in [("A", 1, 20), ("B", 1, 90), ("C", -1, 60), ("D", -2, 0)] {
    _ = dipped_site(name, an_hour_east * F64(hours_east), liters)
  }

  _ = (add_tanker(200), add_tanker(400), make_plan())
}

pub const shuttle: Str = "09:30 14:00 14:20 19:00 19:20 00:00 00:20 04:40"

// Loads run 1, which stays out all day and goes to and fro between two small tanks, at sites 1 and
// 2.
pub fn load_shuttle() {
  for name in ["Ridge", "Ford"] {
    id = dipped_site(name, 4.0 * an_hour_east, 100)
    _ = admin().patch("/sites/{id}", `{"tank_liters":100}`)
  }

  _ = add_tanker(1000)
  expect load(1, make_plan().int_at("runs.0.loaded_liters")).status() == 200
  expect timetable(1) == shuttle
}

// Loads run 1, for sites 1, 2 and 3, which are that many hours from the depot.
pub fn load_near_mid_and_far() {
  for at, name in ["Near", "Mid", "Far"] { _ = dipped_site(name, an_hour_east * F64(at + 1), 100) }
  _ = (add_tanker(3000), make_plan())
  expect load(1, 2784).status() == 200 and timetable(1) == "09:00 10:30 11:50 13:10 16:30"
}
