// How far a late load or delivery puts off its run, and the tanker's later ones.
import sql
import tasks
import server/scenarios { wait }
import /src/main { admin, is_refused, with_older_database, with_server }
import ./helpers/drawn { DriveOrPlan, Pause }
import ./helpers/fleet_api {
  add_tanker, an_hour_east, finish, load, make_plan, pump, runs_where, timetable,
}
import ./helpers/plain_plans { put_off }
import ./helpers/sample_plans { plan_east_and_west, plan_four_sites, plan_two_stops }
import ./helpers/site_api { dip, dipped_site }
import ./helpers/timing { start_plus, wait_until }

with main

test "a late load or delivery puts off the tanker's later runs, which are then on time" {
  with_server(() => {
    plan_east_and_west()
    wait_until(start_plus(2) + 30m)
    _ = load(1, 200)
    expect [1, 2, 3].map(timetable)
      == ["09:00 12:30 13:50", "13:50 15:20 16:40", "16:40 18:10 19:30"]
    expect admin().get("/plans/1").json_at("runs") == admin().get("/runs").json_at("items")

    wait_until(start_plus(4) + 20m)
    _ = pump(1, 1, 200)
    put_off: List<Text> = ["09:00 12:30 14:20", "14:20 15:50 17:10", "17:10 18:40 20:00"]
    expect [1, 2, 3].map(timetable) == put_off

    _ = finish(1)
    wait_until(start_plus(5) + 50m)
    expect load(2, 200).status() == 200
    expect [1, 2, 3].map(timetable) == put_off
  })
}

test "a delivery that's none of a run's stops puts it off until it can drive on from there" {
  with_server(() => {
    plan_east_and_west()
    _ = load(1, 200)

    // West is two hours from East, where the run is due at 10:30.
    wait_until(start_plus(1) + 50m)
    _ = pump(1, 2, 50, start_plus(1) + 50m)
    expect [1, 2, 3].map(timetable)
      == ["09:00 12:50 14:10", "14:10 15:40 17:00", "17:00 18:30 19:50"]
  })
}

test "a delivery after a run's last stop puts off its return, and the tanker's later runs" {
  with_server(() => {
    plan_east_and_west()
    _ = load(1, 200)
    wait_until(start_plus(5))
    _ = pump(1, 1, 100, start_plus(1) + 40m)
    _ = pump(1, 1, 50, start_plus(1) + 50m)
    expect timetable(1) == "09:00 10:30 11:50"

    _ = pump(1, 1, 50, start_plus(5))
    expect [1, 2, 3].map(timetable)
      == ["09:00 10:30 15:00", "15:00 16:30 17:50", "17:50 19:20 20:40"]
  })
}

test "a late run puts off a newer plan's runs, and not those that it canceled" {
  with_server(() => {
    plan_east_and_west()
    _ = load(1, 200)
    _ = make_plan()
    as_planned: List<Text> = ["11:50 13:20 14:40", "14:40 16:10 17:30"]
    expect [4, 5].map(timetable) == as_planned

    wait_until(start_plus(2) + 50m)
    _ = pump(1, 1, 200)
    expect [1, 4, 5].map(timetable)
      == ["09:00 10:30 12:50", "12:50 14:20 15:40", "15:40 17:10 18:30"]
    expect [2, 3].map(timetable) == as_planned
  })
}

test "a wait at the depot takes up a late run's delay" {
  with_server(() => {
    id = dipped_site("East", an_hour_east, 100)
    _ = admin().patch("/sites/{id}", `{"tank_liters":100}`)
    _ = add_tanker(200)
    _ = make_plan()
    expect [1, 2, 3].map(timetable)
      == ["12:30 14:00 15:20", "17:30 19:00 20:20", "22:30 00:00 01:20"]

    wait_until(start_plus(7))
    _ = load(1, 50)
    expect [1, 2, 3].map(timetable)
      == ["12:30 17:00 18:20", "18:20 19:50 21:10", "22:30 00:00 01:20"]
  })
}

test "runs are put off past the plan's end, and its unreached sites stay as they were" {
  with_server(() => {
    plan_east_and_west()
    unreached = admin().get("/plans/1").json_at("unreached")
    wait_until(start_plus(48) + 30m)
    _ = load(1, 200)

    plan = admin().get("/plans/1")
    expect plan.text_at("runs.2.returns_at") == "{start_plus(56) + 30m}"
    expect plan.json_at("unreached") == unreached
  })
}

test "a run that's put off during planning is back before the new plan's runs" {
  with_server(() => {
    // The driver has gone past site 1, so a plan doesn't expect the time that going back takes.
    plan_two_stops()
    _ = load(1, 1000)
    _ = pump(1, 2, 500)
    _ = dip(1, 1000)
    _ = dipped_site("Mill", an_hour_east, 100)
    late = start_plus(2) + 50m
    wait_until(late)

    statuses = simulate(
      only: [],
      () => tasks.map_index(
        2,
        i => (if i == 0 { make_plan() } else { pump(1, 1, 100, late) }).status(),
      ),
    )
    expect statuses == [201, 201]
    expect timetable(1) == "09:00 10:30 10:50 12:50"
    expect timetable(admin().get("/plans/latest").int_at("runs.0.id")) == "12:50 14:20 15:40"
  })
}

test "the database won't have a tanker load before it's back" {
  with_server(() => {
    plan_east_and_west()
    _ = load(1, 200)
    expect is_refused("update run set returns_at = returns_at + interval '1 second' where id = 1")
    expect is_refused("update run set loads_at = loads_at - interval '1 second' where id = 3")
    expect is_refused("""
      insert into run (plan_id, tanker_id, status, loaded_liters, loads_at, returns_at)
      select plan_id, tanker_id, status, loaded_liters, loads_at, returns_at from run where id = 3
      """)
    expect not is_refused("update run set returns_at = returns_at + interval '1 hour' where id = 3")
  })
}

// Run 1 was late, and the runs after it weren't put off. Each takes two hours, and stops after one.
const overlapping_runs: Sql = """
  insert into site values (1, 'East', 0, 0, 1000, 8, false);
  insert into tanker select id, 'Tanker', 200, 0, 0, 40, true from generate_series(1, 2) id;
  insert into plan values (1, '2027-03-01 09:00Z', '2027-03-02 09:00Z');
  insert into run
    select id, 1, tanker_id, status, 200, at::timestamptz, at::timestamptz + interval '2 hours'
    from (values
      (1, 1, 'underway', '2027-03-01 09:00Z'), (2, 1, 'canceled', '2027-03-01 11:00Z'),
      (3, 1, 'planned', '2027-03-01 11:00Z'), (4, 1, 'planned', '2027-03-01 14:00Z'),
      (5, 1, 'planned', '2027-03-01 20:00Z'), (6, 2, 'planned', '2027-03-01 11:00Z')
    ) given (id, tanker_id, status, at);
  insert into stop select id, 0, 1, loads_at + interval '1 hour', 200 from run;
  update run set returns_at = '2027-03-01 13:30Z' where id = 1
  """

test "runs that an older build left overlapping are put off at startup" {
  with_older_database(before: :new_run_follows_in_turn, rows: overlapping_runs, () => {
    expect [1, 2, 3, 4, 5, 6].map(timetable) == [
      "09:00 10:00 13:30",
      "11:00 12:00 13:00",
      "13:30 14:30 15:30",
      "15:30 16:30 17:30",
      "20:00 21:00 22:00",
      "11:00 12:00 13:00",
    ]
  })
}

test "however runs are driven, each follows the last, and moves no more than that takes" (
  moves: [(Pause, DriveOrPlan); 10],
) {
  set_time_limit(2m)
  with_server(() => {
    plan_four_sites()
    for (hours, move) in moves {
      wait(1h * hours)
      before = runs_where("")
      driven_id = move.make()
      after = runs_where("")
      var back_at = Map<Int, Moment>()
      for at, run in after {
        if run.status is :finished | :canceled { continue }
        ready_at = back_at.get(run.tanker_id) else Moment.epoch()
        expect run.loads_at >= ready_at
        back_at[run.tanker_id] = run.returns_at

        if at < before.size and driven_id != run.id {
          expect run == put_off(before[at], max(ready_at - before[at].loads_at, 0s))
        }
      }

      for at, run in before {
        if run.status is :finished | :canceled { expect after[at] == run }
      }
    }
  })
}
