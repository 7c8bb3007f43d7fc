// Plans that are made after a site or a depot has moved, or a speed has changed, during a run.
import sql
import server/scenarios { Reply, wait }
import /src/main { admin, with_older_database, with_server }
import /src/places { Place }
import /src/saved_runs { RunView }
import /src/units
import ./helpers/drawn { HalfHours, SiteIndex, Tenths }
import ./helpers/fleet_api {
  add_tanker, an_hour_east, finish, held_plan, load, make_plan, pump, runs_where, stops_of,
  unreached_json, while_reading,
}
import ./helpers/plain_plans { plan_and_check }
import ./helpers/site_api { dipped_site, patch_grid }
import ./helpers/timing { start_plus, time_at, wait_until }

with main

// Plans run 1, which takes site 1 its fuel 52 minutes from now. That may run dry in two hours.
fn plan_one_stop() {
  _ = (dipped_site("A", 0.1, 20), add_tanker(1000))
  expect make_plan().int_at("runs.0.loaded_liters") == 988
}

fn patch_number(path: Str, field: Str, value: F64) {
  expect admin().patch(path, "\{\"{field}\":{value}}").status() == 200
}

fn move_site(id: Int, longitude: F64) { patch_number("/sites/{id}", "longitude", longitude) }

fn move_depot(id: Int, longitude: F64) {
  patch_number("/tankers/{id}", "depot_longitude", longitude)
}

fn set_speed(id: Int, speed: Int) { patch_number("/tankers/{id}", "speed_kmh", F64(speed)) }

// The only site that the plan lists, with its `dry_at` and `arrives_at`.
fn only_unreached(plan: Reply) -> (Int, Duration, Duration) {
  expect plan.int_at("unreached.size") == 1
  (
    plan.int_at("unreached.0.site_id"),
    time_at(plan, "unreached.0.dry_at"),
    time_at(plan, "unreached.0.arrives_at"),
  )
}

test "a run leaves from where it loaded, and has to get back to where its depot now is" {
  is_delivered = each(false, true)
  with_server(() => {
    plan_one_stop()
    _ = load(1, 988)
    if is_delivered { expect pump(1, 1, 988).status() == 201 }
    move_depot(1, 2.0)
    b = dipped_site("B", 2.1, 40)
    plan = make_plan()
    expect time_at(plan, "runs.0.loads_at") == 8h + 4m and only_unreached(plan) == (b, 4h, 8h + 55m)
    expect time_at(admin().get("/runs/1"), "returns_at") == 1h + 33m
  })
}

test "a site that's further than was thought is listed, whether that's found before or after the load" {
  is_before = each(false, true)
  with_server(() => {
    plan_one_stop()
    if is_before { move_site(1, 1.0) }
    _ = load(1, 988)
    if not is_before { move_site(1, 1.0) }
    expect only_unreached(make_plan()) == (1, 2h, 4h + 7m)
  })
}

test "a site is listed if its tanker is slower than was thought" {
  with_server(() => {
    plan_one_stop()
    _ = load(1, 988)
    set_speed(1, 5)
    expect only_unreached(make_plan()) == (1, 2h, 3h + 23m)
  })
}

test "a tanker that's faster than was thought is free no sooner than its run shows" {
  with_server(() => {
    plan_one_stop()
    _ = load(1, 988)
    set_speed(1, 80)
    b = dipped_site("B", 0.1, 20)
    plan = make_plan()
    expect time_at(plan, "runs.0.loads_at") == 1h + 33m
    expect only_unreached(plan) == (b, 2h, 2h + 14m)
  })
}

test "a run that loads late, at a depot that has moved, leaves from there and then" {
  with_server(() => {
    plan_one_stop()
    move_depot(1, 1.1)
    wait_until(start_plus(1))
    _ = load(1, 988)
    move_depot(1, 0.0)
    expect only_unreached(make_plan()) == (1, 2h, 4h + 37m)
  })
}

test "a run with longer drives is only behind once it's late for those" {
  with_server(() => {
    plan_one_stop()
    _ = load(1, 988)
    set_speed(1, 5)
    wait_until(start_plus(4) + 20m)
    expect only_unreached(make_plan()) == (1, 2h, 4h + 20m)
    wait(5m)
    expect make_plan().json_at("unreached") == unreached_json(1, start_plus(2))
  })
}

// Run 1 was loaded on time, and is on its way to a site that was never dipped.
const older_run: Sql = """
  insert into site values (1, 'A', 0, 0.1, 1000, 8, false);
  insert into forecast values (1, 6, 10, 0, 0, 0, 144000000000, 61800, 400000, 0, 2330097);
  insert into tanker values (1, 'Tanker', 1000, 0, 0, 40, true);
  insert into plan values (default, '2027-03-01 09:00Z', '2027-03-02 09:00Z');
  insert into run values (default, 1, 1, 'underway', 1000, '2027-03-01 09:00Z', '2027-03-01 10:34Z');
  insert into stop values (1, 0, 1, '2027-03-01 09:52Z', 1000)
  """

test "a run that an older build loaded left from where its depot was at the first start" {
  with_older_database(before: :track_loads, rows: older_run, () => {
    move_depot(1, 2.0)
    expect time_at(make_plan(), "unreached.0.arrives_at") == 52m
    move_site(1, 1.0)
    expect time_at(make_plan(), "unreached.0.arrives_at") == 4h + 7m
  })
}

test "a stop at a site that has the grid back still takes its drive" {
  with_server(() => {
    plan_one_stop()
    _ = (load(1, 988), patch_grid(1, true), dipped_site("B", 0.0, 100))
    move_site(1, 1.0)
    expect time_at(make_plan(), "runs.0.loads_at") == 8h + 4m

    // So a plan that knows where it is knows more than one that doesn't.
    (slow, _) = held_plan(while_reading, () => {
      move_site(1, 2.0)
      expect make_plan().status() == 201
    })

    expect slow.status() == 409 and slow.text_at("code") == "plan_overtaken"
  })
}

// Where a tanker was. A depot stays where it was then, and a site is wherever it's now said to be.
type Spot = depot(longitude: F64) | site(id: Int)

// What the test has told the server of tanker 1 and the sites, and where that tanker has been.
type Journey {
  longitudes: List<F64>,
  depot: F64 = 0.0,
  speed: units.Speed = 40,
  on_timetable: (Spot, Moment)? = none,
  detour: (Spot, Moment)? = none,
}

fn Journey.drive(self, from: Spot, to: Spot) -> Duration {
  [start, end] = [from, to].map(spot => Place(0.0, match spot {
    :depot(longitude) => longitude
    :site(id) => @longitudes[id - 1]
  })) else panic("there are two")

  1s * start.drive_to(end, @speed)
}

// The run with each stop that's ahead, and its return, no sooner than the tanker can get there.
fn Journey.timed(self, out: RunView) -> RunView {
  var left = [@on_timetable, @detour].filter_map(each => each)
  var run = copy out
  for position, was in out.stops {
    if was.liters == 0 or out.stops[position..].any(stop => stop.is_done) { continue }
    edit stop = run.stops[position]
    for (spot, at) in left {
      stop.arrives_at = max(stop.arrives_at, at + @drive(spot, :site(stop.site_id)))
    }

    left = [(:site(stop.site_id), stop.arrives_at + 20m)]
  }

  for (spot, at) in left {
    run.returns_at = max(run.returns_at, at + @drive(spot, :depot(@depot)))
  }

  run
}

fn whole_seconds(at: Moment) -> Moment { Moment.from_seconds(at.seconds()) }

fn Journey.load_next(edit self) {
  run = runs_where("status=planned").first() else return
  expect load(run.id, run.loaded_liters).status() == 200
  @on_timetable = (:depot(@depot), max(run.loads_at + 30m, whole_seconds(Clock.now())))
  @detour = none
}

fn Journey.deliver_at(edit self, before: RunView, site_id: Int) {
  at = whole_seconds(Clock.now())
  expect pump(before.id, site_id, 1, at).status() == 201
  after = stops_of(before.id)
  last_made = after.find_last_where(stop => stop.is_done)
  if last_made is some(position) and not before.stops[position].is_done {
    @on_timetable = (:site(site_id), max(at, after[position].arrives_at + 20m))
    @detour = none
  } else {
    @detour = (:site(site_id), at)
    if @on_timetable is some((_, left_at)) and left_at < at { @on_timetable = none }
  }
}

type HoursEast = Int where -3 <= it <= 3

type JourneyStep =
  | deliver_at(SiteIndex)
  | next_run
  | move_site(SiteIndex, HoursEast)
  | move_depot(HoursEast)
  | set_speed(Tenths)

fn Journey.apply(edit self, step: JourneyStep) {
  out = runs_where("status=underway")
  match step {
    :deliver_at(index) => if out is [run] { @deliver_at(run, index + 1) }
    :next_run => {
      if out is [run] { expect finish(run.id).status() == 200 }

      @load_next()
    }
    :move_site(index, hours) => {
      @longitudes[index] = an_hour_east * F64(hours)
      move_site(index + 1, @longitudes[index])
    }
    :move_depot(hours) => {
      @depot = an_hour_east * F64(hours)
      move_depot(1, @depot)
    }
    :set_speed(tenths) => {
      @speed = 8 * tenths
      set_speed(1, @speed)
    }
  }
}

test "whatever is moved or slowed, a new plan counts on just the drives that can be made" (
  first: JourneyStep,
  steps: [(HalfHours, JourneyStep); 5],
) {
  set_time_limit(2m)
  with_server(() => {
    var journey = Journey { longitudes: [1.0, 2.0, 2.0, -1.0].map(hours => an_hour_east * hours) }
    site_ids = List.filled_by(4, at => dipped_site("{at}", journey.longitudes[at], 20 + 25 * at))
    _ = (add_tanker(700), make_plan())
    journey.apply(first)
    journey.apply(:next_run)
    for (half_hours, step) in steps {
      wait_until(whole_seconds(Clock.now()) + 30m * half_hours + 1s)
      journey.apply(step)
      plan_and_check(site_ids, [true], runs_where("status=underway").map(out => journey.timed(out)))
    }
  })
}
