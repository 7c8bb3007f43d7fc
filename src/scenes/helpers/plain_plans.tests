// The scenes' own reckoning of runs and plans, written from NOTES.md. It uses none of the logic
// that it checks, so keep the two apart.
import json
import server/scenarios { Reply }
import /src/manifests { Stop }
import /src/saved_runs { RunView }
import ./fleet_api { make_plan, runs_where }
import ./site_api { is_on_grid, site }

pub fn put_off(run: RunView, delay: Duration) -> RunView {
  RunView {
    ..run,
    loads_at: run.loads_at + delay,
    returns_at: run.returns_at + delay,
    stops: run.stops.map(stop => Stop { ..stop, arrives_at: stop.arrives_at + delay }),
  }
}

// The stops that NOTES.md says a plan counts on, and when the tanker is back. It's none if the run
// is too far behind.
pub fn still_to_come(out: RunView, now: Moment) -> (List<Stop>, Moment)? {
  var ahead = List<Stop>()
  for stop in out.stops {
    if stop.is_done { ahead.clear() } else if stop.liters > 0 { ahead.push(stop) }
  }

  behind = max(now - (ahead.first()?.arrives_at else out.returns_at), 0s)
  if behind > 1h { return none }
  (
    ahead.map(stop => Stop { ..stop, arrives_at: stop.arrives_at + behind }),
    out.returns_at + behind,
  )
}

// When a site that burns a liter in six minutes first runs dry, with these stops to come.
fn runs_dry_at(site_id: Int, stops: [Stop]) -> Moment {
  shown = site(site_id)
  var dry_at = json.decode<Moment>(shown.json_at("earliest_dry_at"))
  for stop in stops.filter(each => each.site_id == site_id).sorted_by(each => each.arrives_at) {
    if stop.arrives_at > dry_at { break }
    dry_at = min(dry_at + 6m * stop.liters, stop.arrives_at + 6m * shown.int_at("tank_liters"))
  }

  dry_at
}

// Each site in one of a plan's lists, with its `dry_at`, by id.
fn dry_sites(plan: Reply, list: Str) -> List<(Int, Moment)> {
  List
    .filled_by(plan.int_at("{list}.size"), at => {
      (plan.int_at("{list}.{at}.site_id"), json.decode<Moment>(plan.json_at("{list}.{at}.dry_at")))
    })
    .sorted_by(((id, _)) => id)
}

// `retimed` has the runs that are underway, if they can't keep the times that they show.
pub fn plan_and_check(site_ids: [Int], is_in_service: [Bool], retimed: List<RunView>? = none) {
  underway = retimed else runs_where("status=underway")
  plan = make_plan()
  now = json.decode<Moment>(plan.json_at("made_at"))
  planned = json.decode<List<RunView>>(plan.json_at("runs"))
  var stops = planned.flat_map(run => run.stops)
  for at, is_usable in is_in_service {
    var free_at: Moment? = if is_usable { now } else { none }
    if is_usable and underway.filter(out => out.tanker_id == at + 1) is [out] {
      free_at = still_to_come(out, now)?.1
      stops.append(still_to_come(out, now)?.0 else [])
    }

    for run in planned.filter(each => each.tanker_id == at + 1) {
      expect free_at is some(ready_at) and ready_at <= run.loads_at
    }
  }

  off_grid = site_ids.filter(id => not is_on_grid(id))
  expect planned.all(run => run.stops.all(stop => off_grid.has(stop.site_id)))
  short =
    off_grid.map(id => (id, runs_dry_at(id, stops))).filter(((_, dry_at)) => dry_at < now + 24h)
  awaiting = short.filter(((id, dry_at)) => {
    back_at = json.decode<Moment?>(site(id).json_at("expected_back_at")) else return false
    back_at > now and dry_at >= back_at + 6h
  })

  expect dry_sites(plan, "awaiting_grid") == awaiting
  expect dry_sites(plan, "unreached") == short.filter(each => not awaiting.has(each))
}
