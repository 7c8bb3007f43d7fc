// Makes a plan from the sites and the fleet as they are now, and saves it in place of the last.
import error
import format { Flat }
import json { Json }
import sql { Row }
import server/db { Tx }
import server/http { Created }
import server/row
import server/verbs { Verbs }
import ./access { Driver, Operator }
import ./dispatch
import ./itineraries { Trip }
import ./links { Network }
import ./manifests
import ./needs { Arrival, Horizon, Need }
import ./planner { Listing, Plan }
import ./runs
import ./saved_runs { RunView, SavedRun, StopRow }
import ./sites { Site }
import ./tankers
import ./trails
import ./underway { Trail }
import ./units { hour }

pub fn add_routes(edit router: http.Router<Text>) {
  router.with(
    http.Options { time_limit: 120s },
    group => group.change_after("POST /plans", draft_plan, save_plan),
  )
  router.query("GET /plans/latest", show_latest)
  router.query("GET /plans/:id", show_plan)
}

// ## Drafting

type Hours = Int where 1 <= it <= 72
data NewPlan is Json { hours: Hours = 24 }

type Situation {
  sites: List<Site>,
  network: Network,
  tankers: List<tankers.Tanker>,
  underway: List<SavedRun>,
  trails: Map<Int, Trail>,  // Of the runs that are underway.
}

fn read_situation(edit tx: Tx) -> Situation {
  out = saved_runs.underway(edit tx)
  Situation {
    sites: tx.all<Site>("select * from {sites.rows()} where not has_grid_power order by id"),
    network: links.load(edit tx),
    tankers: tx.all<tankers.Tanker>(
      "select * from {access.tankers()} where is_in_service order by id"
    ),
    trails: trails.of_runs(edit tx, out),
    underway: out,
  }
}

fn Situation.is_same_as(self, other: Situation) -> Bool {
  @sites == other.sites
    and @network.is_same_as(other.network)
    and @tankers == other.tankers
    and @underway == other.underway
    and @trails == other.trails
}

fn need_of(site: Site, network: Network, now: Moment) -> Need {
  // Urgency uses the earliest dry time, and the importance of this very site.
  claim result.dry_at == site.forecast.estimate.earliest_dry
  claim result.importance == network.importance(site.id)

  // An expectation counts until it comes due.
  claim every at: Moment {
    (result.expected_back_at == at) == (site.expected_back_at == at and at > now)
  }

  Need(
    site.id,
    site.details.place(),
    network.importance(site.id),
    site.details.tank_liters,
    site.forecast.estimate,
    if site.expected_back_at is some(at) and at > now { at } else { none },
  )
}

// `now` is the moment of planning, which `horizon` only has to the second.
fn Situation.plan(self, horizon: Horizon, now: Moment) -> Plan {
  // The planner is given every site, with its own earliest dry time and importance.
  claim before planner.plan(given, _, _, _) {
    given.size == @sites.size and every at, site in @sites {
      given[at].site_id == site.id
        and given[at].dry_at == site.forecast.estimate.earliest_dry
        and given[at].importance == @network.importance(site.id)
        and (given[at].expected_back_at is not some(back_at)
          or (site.expected_back_at == back_at and back_at > now))
    }
  }

  var fleet = List<runs.Tanker>(), on_the_road = List<Arrival>()
  for tanker in @tankers {
    (depot, speed) = (tanker.details.depot(), tanker.details.speed_kmh)
    var free_at = horizon.now
    if @underway.first_where(each => each.row.tanker_id == tanker.id) is some(out) {
      outlook = underway.outlook(
        out.stops,
        out.row.returns_at,
        @trails[out.row.id],
        depot,
        speed,
        horizon.now,
      ) else continue
      on_the_road.extend(outlook.arrivals)
      free_at = outlook.back_at
    }

    fleet.push(runs.Tanker {
      id: tanker.id,
      capacity: tanker.capacity_liters,
      depot,
      speed,
      free_at,
    })
  }

  planner.plan(@sites.map(site => need_of(site, @network, now)), fleet, on_the_road, horizon)
}

// How far the plans and runs have got. Each count only ever goes up.
data Progress is Row { plans: Int, runs_loaded: Int, runs_finished: Int }

fn read_progress(edit tx: Tx) -> Progress {
  row.required(tx.one<Progress>("""
    select (select count(*) from {access.plans()}) as plans, count(*) as runs_loaded,
      count(*) filter (where status = 'finished') as runs_finished
    from {access.runs()} where status in ('underway', 'finished')
    """))
}

type Draft { plan: Plan, horizon: Horizon, situation: Situation, progress: Progress }

// This comes before the transaction that saves it, since a large plan takes seconds, and drivers go
// on reporting meanwhile.
fn draft_plan(_: Operator, take _key: http.CallKey, request: http.Request, new: NewPlan) -> Draft {
  (situation, progress) = db.snapshot(tx => (read_situation(edit tx), read_progress(edit tx)))
  now = Clock.now()
  horizon = Horizon { now: now.seconds(), end: now.seconds() + new.hours * hour }
  Draft { plan: request.compute(() => situation.plan(horizon, now)), horizon, situation, progress }
}

// ## Saving

data PlanRow is Row { id: Int, made_at: Moment, ends_at: Moment }

data ListedSite { site_id: Int, importance: Int, dry_at: Moment, arrives_at: Moment? }
ListedSite is Json { writes_null = true }

// Both of a plan's lists are kept in one table, whose key keeps a site from being in both. A row
// with `expected_back_at` is one of `awaiting_grid`.
data ListingRow is Row { plan_id: Int, site: ListedSite, expected_back_at: Moment? }

fn ListingRow.new(plan_id: Int, listing: Listing) -> ListingRow {
  shortfall = listing.shortfall
  site = ListedSite {
    site_id: shortfall.site_id,
    importance: shortfall.importance,
    dry_at: Moment.from_seconds(shortfall.dry_at),
    arrives_at: shortfall.arrives_at.map(at => Moment.from_seconds(at)),
  }

  expected_back_at: Moment? = match listing.listed_as {
    :unreached => none
    :awaiting_grid(at) => at
  }

  ListingRow { plan_id, site, expected_back_at }
}

fn Draft.check_not_overtaken(self, edit tx: Tx) {
  // It would book a tanker that has since left, or count on stops that were given up.
  now = read_progress(edit tx)
  if now.runs_loaded != @progress.runs_loaded or now.runs_finished != @progress.runs_finished {
    fail error.conflict("a run began or ended during planning, so ask again", code: "fleet_changed")
  }

  // It may book a tanker that's now out of service, or count on the stops of one that's on the
  // road.
  ids = @situation.tankers.map(tanker => tanker.id)
  withdrawn = tx.one<Int>(
    "select id from {access.tankers()} where id = any({ids}) and not is_in_service order by id limit 1"
  )
  if withdrawn is some(id) {
    fail error.conflict(
      "tanker {id} went out of service during planning, so ask again",
      code: "fleet_changed",
    )
  }

  // It would replace a plan that may know more than it does.
  if now.plans != @progress.plans and not read_situation(edit tx).is_same_as(@situation) {
    fail error.conflict("another plan was saved during planning", code: "plan_overtaken")
  }
}

fn save_plan(operator: Operator, edit tx: Tx, draft: Draft) -> Created<PlanView> {
  draft.check_not_overtaken(edit tx)
  tx.execute(
    "update {access.runs_to_plan(operator)} set status = 'canceled' where status = 'planned'"
  )
  plan = row.required(tx.execute_one<PlanRow>("""
    insert into {access.plans_for(operator)} (made_at, ends_at)
    values ({Moment.from_seconds(draft.horizon.now)}, {Moment.from_seconds(draft.horizon.end)})
    returning *
    """))

  for itinerary in draft.plan.itineraries {
    for trip in itinerary.trips {
      save_run(operator, edit tx, plan.id, itinerary.tanker.id, trip)
    }
  }

  // A late delivery may have put off a tanker's return since the draft was begun.
  for out in saved_runs.underway(edit tx) {
    dispatch.put_off_runs_after(operator.caller, edit tx, out.row)
  }

  listed = draft.plan.listings.map(listing => ListingRow(plan.id, listing))
  _ = tx.insert_all(access.listings_for(operator), listed)
  Created(view(edit tx, plan))
}

fn save_run(operator: Operator, edit tx: Tx, plan_id: Int, tanker_id: Int, trip: Trip) {
  run_id = row.required(tx.execute_one<Int>("""
    insert into {access.runs_to_plan(operator)} (plan_id, tanker_id, status, loaded_liters, loads_at, returns_at)
    values ({plan_id}, {tanker_id}, 'planned', {trip.run.loaded},
      {Moment.from_seconds(trip.soonest.loads_at)}, {Moment.from_seconds(trip.soonest.returns_at)})
    returning id
    """))

  stops = List.filled_by(trip.run.stops.size, position => StopRow {
    run_id,
    position,
    stop: manifests.Stop {
      site_id: trip.run.stops[position].site_id,
      arrives_at: Moment.from_seconds(trip.soonest.arrivals[position]),
      liters: trip.run.stops[position].liters,
    },
  })

  _ = tx.insert_all(access.stops_to_plan(operator), stops)
}

// ## Showing

data SiteAwaitingGrid is Json { site: Flat<ListedSite>, expected_back_at: Moment }

data PlanView is Json {
  plan: Flat<PlanRow>,
  runs: List<RunView>,
  unreached: List<ListedSite>,
  awaiting_grid: List<SiteAwaitingGrid>,
}

fn view(edit tx: Tx, plan: PlanRow) -> PlanView {
  listed = tx.all<ListingRow>("""
    select * from {access.listings()} where plan_id = {plan.id}
    order by importance desc, dry_at, site_id
    """)
  PlanView {
    plan: Flat(plan),
    runs: saved_runs.of_plan(edit tx, plan.id).map(run => run.view()),
    unreached: listed.filter(each => each.expected_back_at is none).map(each => each.site),
    awaiting_grid: listed.filter_map(each => SiteAwaitingGrid {
      site: Flat(each.site),
      expected_back_at: try each.expected_back_at,
    }),
  }
}

fn show_plan(_: Driver, edit tx: Tx, id: Int) -> PlanView {
  plan = error.found(tx.find<PlanRow>(access.plans(), id))
  view(edit tx, plan)
}

fn show_latest(_: Driver, edit tx: Tx) -> PlanView {
  plan = error.found(tx.one<PlanRow>("select * from {access.plans()} order by id desc limit 1"))
  view(edit tx, plan)
}
