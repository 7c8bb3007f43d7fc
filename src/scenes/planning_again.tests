// Plans that are made while runs are underway, or while other requests go by.
import json
import tasks
import server/scenarios { wait }
import /src/main { admin, with_server }
import /src/saved_runs { RunView }
import ./helpers/drawn { DatabaseCalls, GridNews, HalfHours, TankerId, Tower, drive_on }
import ./helpers/fleet_api {
  add_tanker, an_hour_east, finish, held_plan, load, make_plan, pump, runs_where, set_in_service,
  while_reading,
}
import ./helpers/plain_plans { plan_and_check }
import ./helpers/sample_plans { plan_two_stops }
import ./helpers/site_api { dip, dipped_site, relay, report_grid }
import ./helpers/timing { start_plus }

with main

// ## Planning again

test "a new plan counts on a run that's underway, and has its tanker once it's back" {
  with_server(() => {
    plan_two_stops()
    back_at = load(1, 1000).text_at("returns_at")
    mill = dipped_site("Mill", an_hour_east, 100)

    plan = make_plan()
    expect plan.int_at("runs.size") == 1 and plan.text_at("runs.0.loads_at") == back_at
    expect plan.int_at("runs.0.stops.size") == 1 and plan.int_at("runs.0.stops.0.site_id") == mill
    expect plan.int_at("unreached.size") == 0
    expect admin().get("/runs/1").text_at("status") == "underway"
  })
}

test "a run that's long overdue, or whose tanker is out of service, isn't counted on" {
  with_server(() => {
    plan_two_stops()
    _ = load(1, 1000)
    if each(true, false) {
      wait(3h)
    } else {
      _ = admin().patch("/tankers/1", `{"is_in_service":false}`)
    }

    plan = make_plan()
    expect plan.int_at("runs.size") == 0 and plan.int_at("unreached.size") == 2
  })
}

test "a tanker that's loaded during planning isn't booked twice" {
  with_server(() => {
    plan_two_stops()
    statuses = simulate(
      only: [],
      () => tasks.map_index(2, i => (if i == 0 { make_plan() } else { load(1, 1000) }).status()),
    )
    expect [[201, 409], [409, 200], [201, 200]].any(allowed => allowed == statuses)

    // Either the old run was loaded, or a new one took its place.
    standing = ["planned", "underway"].sum(
      status => admin().get("/runs?status={status}").int_at("items.size")
    )
    expect standing == 1
  })
}

test "a slow plan doesn't replace one that knew more" {
  news = each("reading", "link", "expectation", "tanker")
  with_server(() => {
    plan_two_stops()
    (slow, _) = held_plan(while_reading, () => {
      told = match news {
        "reading" => dip(1, 1000)
        "link" => relay(1, [2])
        "expectation" => report_grid([1], false, none, start_plus(1))
        else => admin().patch("/tankers/1", `{"speed_kmh":25}`)
      }

      expect told.status() < 300 and make_plan().status() == 201
    })

    expect slow.status() == 409 and slow.text_at("code") == "plan_overtaken"
    expect admin().get("/plans/latest").text_at("runs.0.status") == "planned"
  })
}

test "a plan is refused if a whole run was reported while it was being made" {
  with_server(() => {
    plan_two_stops()
    (slow, _) = held_plan(while_reading, () => {
      _ = (load(1, 1000), pump(1, 1, 500), pump(1, 2, 500))
      expect finish(1).status() == 200
    })

    expect slow.status() == 409 and slow.text_at("code") == "fleet_changed"
  })
}

type ActDuringPlanning = fill_ridge | fill_ford | plan | drive_a_run

// Does it, and returns the id of the plan that it made or drove from, if any. `low` has the sites
// that need fuel.
fn ActDuringPlanning.perform(self, edit low: List<Int>) -> Int? {
  match self {
    :fill_ridge | :fill_ford => {
      site_id = if self is :fill_ridge { 1 } else { 2 }
      expect dip(site_id, 1000).status() == 201
      low.retain(id => id != site_id)
      none
    }
    :plan => {
      plan = make_plan()
      expect [201, 409].has(plan.status())
      if plan.status() == 201 { plan.int_at("id") } else { none }
    }
    :drive_a_run => {
      run = try runs_where("status=planned").first()
      if load(run.id, run.loaded_liters).status() == 409 { return none }
      for stop in run.stops {
        expect pump(run.id, stop.site_id, stop.liters).status() == 201
        low.retain(id => id != stop.site_id)
      }

      expect finish(run.id).status() == 200
      run.plan_id
    }
  }
}

data AfterAct { plan_id: Int?, low: List<Int> }

// The first is from before any of them.
fn perform_all(acts: [ActDuringPlanning]) -> List<AfterAct> {
  var low: List<Int> = [1, 2]
  var states: List<AfterAct> = [AfterAct { plan_id: none, low }]
  for act in acts {
    plan_id = act.perform(edit low)
    states.push(AfterAct { plan_id, low })
  }

  states
}

test "wherever a plan is held up, it knows all that the plans and runs before it did" (
  calls: DatabaseCalls,
  acts: [ActDuringPlanning; 3],
) {
  set_time_limit(2m)
  with_server(() => {
    plan_two_stops()
    (held, states) = held_plan(calls, () => perform_all(acts))

    if held.status() == 409 {
      // Readings alone never stop a plan, and nor do other plans alone.
      expect states.any(state => state.plan_id is not none)
      expect states.any(state => state.low != [1, 2])
      return
    }

    last_before =
      states.find_last_where(state => state.plan_id is some(id) and id < held.int_at("id"))
    planned = json.decode<List<RunView>>(held.json_at("runs"))
    visited = planned.flat_map(run => run.stops.map(stop => stop.site_id)).sorted()
    expect states[(last_before else 0)..].any(state => state.low == visited)
  })
}

// ## Planning in the middle of an outage

type DriveOrChangeService = drive(TankerId) | skip(TankerId) | change_service(TankerId)

test "a new plan lists just the sites that run dry, whatever is on the road" (
  events: [(HalfHours, DriveOrChangeService); 5],
) {
  set_time_limit(2m)
  with_server(() => {
    site_ids = [(1, 20), (1, 90), (-1, 60), (-2, 0), (2, 45)].map(((hours_east, liters)) => {
      dipped_site("{hours_east} {liters}", an_hour_east * F64(hours_east), liters)
    })

    _ = (add_tanker(300), add_tanker(600))
    var is_in_service = [true, true]
    plan_and_check(site_ids, is_in_service)
    _ = drive_on(2, false)
    for (half_hours, event) in events {
      wait(30m * half_hours)
      match event {
        :drive(tanker_id) => _ = drive_on(tanker_id, false)
        :skip(tanker_id) => _ = drive_on(tanker_id, true)
        :change_service(id) => {
          is_in_service[id - 1] = not is_in_service[id - 1]
          set_in_service(id, is_in_service[id - 1])
        }
      }

      plan_and_check(site_ids, is_in_service)
    }
  })
}

test "as the grid comes and goes, each site that may run dry is in just the right list" (
  steps: [(HalfHours, Tower, GridNews, TankerId); 4],
) {
  set_time_limit(2m)
  with_server(() => {
    site_ids = [(1, 20), (1, 150), (-1, 100), (-2, 0), (2, 200)].map(((hours_east, liters)) => {
      dipped_site("{hours_east} {liters}", an_hour_east * F64(hours_east), liters)
    })

    _ = (add_tanker(100), add_tanker(200), report_grid(site_ids, false, none, start_plus(2)))
    plan_and_check(site_ids, [true, true])
    for (half_hours, tower, news, tanker_id) in steps {
      wait(30m * half_hours)
      _ = drive_on(tanker_id, false)
      before = admin().get("/plans/latest").body
      back_at: Moment? = if news is :loss_until(hours) {
        Clock.now() + 1h * hours + 10m
      } else {
        none
      }

      expect report_grid([site_ids[tower]], news is :power_on, none, back_at).status() == 201
      expect admin().get("/plans/latest").body == before
      plan_and_check(site_ids, [true, true])
    }
  })
}
