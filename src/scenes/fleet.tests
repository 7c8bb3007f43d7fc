// Changing a tanker, and taking it out of service.
import sql
import tasks
import /src/main { admin, is_refused, with_older_database, with_server }
import /src/saved_runs { RunView }
import ./helpers/drawn { DatabaseCalls, DriveOrPlan, TankerId }
import ./helpers/fleet_api {
  add_tanker, finish, held_plan, load, make_plan, pump, run_statuses, runs_where, set_in_service,
  while_reading,
}
import ./helpers/sample_plans { plan_east_and_west, plan_four_sites, plan_two_stops }

with main

// ## Tankers

test "a tanker's details can change, but not its capacity" {
  with_server(() => {
    id = add_tanker(2000)
    expect admin().patch("/tankers/{id}", `{"speed_kmh":25}`).status() == 200
    expect admin().patch("/tankers/{id}", `{"speed_kmh":0}`).status() == 400
    expect admin().patch("/tankers/{id}", `{"capacity_liters":10}`).status() == 400

    listed = admin().get("/tankers")
    expect listed.int_at("items.0.speed_kmh") == 25
    expect listed.int_at("items.0.capacity_liters") == 2000
  })
}

// ## Tankers that are out of service

test "taking a tanker out of service cancels its planned runs for good" {
  with_server(() => {
    plan_east_and_west()
    set_in_service(1, false)
    expect run_statuses() == "canceled canceled canceled"
    plan = admin().get("/plans/latest")
    expect plan.json_at("runs") == admin().get("/runs").json_at("items")
    expect plan.int_at("unreached.size") == 0
    refused = load(1, 200)
    expect refused.status() == 409 and refused.text_at("code") == "wrong_status"

    set_in_service(1, true)
    expect run_statuses() == "canceled canceled canceled"
    expect make_plan().int_at("runs.size") == 3
    expect run_statuses() == "canceled canceled canceled planned planned planned"
  })
}

test "a run that's underway goes on when its tanker is taken out of service" {
  with_server(() => {
    plan_east_and_west()
    _ = load(1, 200)
    expect admin().patch("/tankers/1", `{"name":"Old Faithful"}`).status() == 200
    expect run_statuses() == "underway planned planned"

    set_in_service(1, false)
    expect run_statuses() == "underway canceled canceled"
    expect pump(1, 1, 200).status() == 201
    expect finish(1).status() == 200
  })
}

test "a plan is refused if a tanker that it took to be in service no longer is" {
  // The plan has no use for tanker 2, which is far away, and tanker 3 was never in service.
  (tanker_id, comes_back, status) =
    each((1, false, 409), (2, false, 409), (1, true, 201), (3, false, 201), (3, true, 201))
  with_server(() => {
    plan_two_stops()
    _ = (add_tanker(1000, 90.0), add_tanker(1000))
    set_in_service(3, false)
    (slow, _) = held_plan(while_reading, () => {
      set_in_service(tanker_id, false)
      if comes_back { set_in_service(tanker_id, true) }
    })

    expect slow.status() == status
    if status == 409 { expect slow.text_at("code") == "fleet_changed" }
    expect admin().get("/plans/latest").int_at("id") == if status == 409 { 1 } else { 2 }
  })
}

test "the database won't have a tanker that's out of service planned or loaded" {
  with_server(() => {
    plan_east_and_west()
    expect is_refused("update tanker set is_in_service = false")
    expect not is_refused("update run set status = 'canceled'")
    expect not is_refused("update tanker set is_in_service = false")
    for status in ["planned", "underway"] {
      expect is_refused("update run set status = {status} where id = 1")
      expect is_refused("""
        insert into run (plan_id, tanker_id, status, loaded_liters, loads_at, returns_at)
        select plan_id, tanker_id, {status}, loaded_liters, loads_at, returns_at from run where id = 1
        """)
    }
  })
}

test "whatever the fleet is doing, a change of service cancels just that tanker's planned runs" (
  changes: [(DriveOrPlan, TankerId, Bool); 5],
) {
  set_time_limit(2m)
  with_server(() => {
    plan_four_sites()
    var is_in_service = [true, true]
    for (move, id, is_now_in_service) in changes {
      _ = move.make()
      before = runs_where("")
      expect before.all(run => run.status is not :planned or is_in_service[run.tanker_id - 1])

      unreached = admin().get("/plans/latest").json_at("unreached")
      set_in_service(id, is_now_in_service)
      is_in_service[id - 1] = is_now_in_service
      expect admin().get("/plans/latest").json_at("unreached") == unreached
      expect runs_where("") == before.map(run => {
        is_lost = run.tanker_id == id and run.status is :planned and not is_now_in_service
        if is_lost { RunView { ..run, status: :canceled } } else { run }
      })
    }
  })
}

test "wherever a plan is held up, it leaves no run for a tanker that's taken out of service" (
  calls: DatabaseCalls,
) {
  set_time_limit(2m)
  with_server(() => {
    plan_two_stops()
    (held, _) = held_plan(calls, () => set_in_service(1, false))
    expect held.status() == 201 or held.text_at("code") == "fleet_changed"
    expect runs_where("status=planned").is_empty()
  })
}

test "a tanker that's loaded, planned for and taken out of service at once has no planned run" {
  with_server(() => {
    plan_east_and_west()
    statuses = simulate(
      only: [],
      () => tasks.map_index(
        3,
        i => (match i {
          0 => load(1, 200)
          1 => make_plan()
          else => admin().patch("/tankers/1", `{"is_in_service":false}`)
        }).status(),
      ),
    )
    expect [200, 409].has(statuses[0]) and [201, 409].has(statuses[1]) and statuses[2] == 200
    expect runs_where("status=planned").is_empty()
    expect runs_where("status=underway").size == Int(statuses[0] == 200)
  })
}

// Tanker 1 is out of service, and has a run of each status. Tanker 2 is in service.
const stranded_runs: Sql = """
  insert into site values (1, 'East', 0, 0, 1000, 8, false);
  insert into tanker select id, 'Tanker', 200, 0, 0, 40, id = 2 from generate_series(1, 2) id;
  insert into plan values (1, '2027-03-01 09:00Z', '2027-03-02 09:00Z');
  insert into run
    select id, 1, tanker_id, status, 200, now() + id * interval '2 hours', now() + (id + 1) * interval '2 hours'
    from (values (1, 1, 'finished'), (2, 1, 'underway'), (3, 1, 'planned'), (4, 1, 'canceled'), (5, 2, 'planned'))
      given (id, tanker_id, status);
  insert into stop select id, 0, 1, loads_at + interval '1 hour', 200 from run
  """

test "runs that an older build left with a tanker that's out of service are canceled at startup" {
  with_older_database(before: :new_run_is_in_service, rows: stranded_runs, () => {
    expect run_statuses() == "finished underway canceled canceled planned"
  })
}
