// Keeps each site's forecast in step with its history, its tank and its rating.
import error
import sql { Row }
import server/db { Tx }
import ./access
import ./checks
import ./forecast { Forecast }
import ./history { GridChange, Period, Report }
import ./tanks { Tank }
import ./units { Liters }

const end_of_history = Moment.from_seconds(253_402_300_799)

// A forecast starts from this many readings ago, so that it doesn't slow as the years go by.
const readings_used = 50

// A reading is corrected if the next is at most this long after it, with no delivery between them.
const correction_time = 10m

data Amount is Row { site_id: Int, at: Moment, liters: Liters }
data Logged is Row { site_id: Int, period: Period }
data Switched is Row { site_id: Int, change: GridChange }

// Each site's last readings up to `until` that hadn't been corrected by then. The level loses
// nothing by the others, since the reading that corrects one also resets it.
fn standing_readings(edit tx: Tx, ids: [Int], until: Moment) -> List<Amount> {
  tx.all<Amount>("""
    select standing.* from unnest((select {ids}::int8[])) wanted (id), lateral (
      select site_id, at, liters from (
        select site_id, at, liters, lag(at) over (order by at desc) as next_at
        from {access.readings()} where site_id = wanted.id and at <= {until}
      ) dip
      where next_at is null or next_at > at + {correction_time} or exists (
        select 1 from {access.deliveries()}
        where delivery.site_id = wanted.id and delivery.at between dip.at and dip.next_at)
      order by at desc limit {readings_used}
    ) standing
    """)
}

// Each of the next three takes `site_id` from these rows, so that Postgres knows that it's in order
// and can stop at a limit.
data Wanted is Row { id: Int, since: Moment }

// The order keeps the subquery from becoming a join, which may scan the whole table.
fn pumped(sites: sql.Rows<Wanted>, until: Moment) -> sql.Rows<Amount> {
  """
    select wanted.id as site_id, pumped.* from {sites} wanted, lateral (
      select at, liters from {access.deliveries()}
      where site_id = wanted.id and at between wanted.since and {until} order by at
    ) pumped
    """
}

// Runs from before `since` don't bear on the level, but their last week may set the usual load.
fn logged(sites: sql.Rows<Wanted>, until: Moment) -> sql.Rows<Logged> {
  """
    select wanted.id as site_id, logged.* from {sites} wanted, lateral (
      select started_at, least(ended_at, {until}) as ended_at, load_percent from {access.logs()}
      where site_id = wanted.id and ended_at > wanted.since and started_at < {until}
      union all (
        select started_at, ended_at, load_percent from {access.logs()}
        where site_id = wanted.id and ended_at <= wanted.since and load_percent > 0
          and ended_at > (
            select max(ended_at) - {forecast.load_window} from {access.logs()}
            where site_id = wanted.id and ended_at <= wanted.since and load_percent > 0))
    ) logged
    """
}

// The last change from before `since` says whether the site was on the grid then.
fn switched(sites: sql.Rows<Wanted>, until: Moment) -> sql.Rows<Switched> {
  """
    select wanted.id as site_id, switched.* from {sites} wanted, lateral (
      select at, has_grid_power from {access.grid_changes()}
      where site_id = wanted.id and at between wanted.since and {until}
      union all (
        select at, has_grid_power from {access.grid_changes()}
        where site_id = wanted.id and at < wanted.since order by at desc limit 1)
    ) switched
    """
}

// What one site's forecast is made from. Nothing from before `since` bears on its level.
type History {
  tank: Tank,
  since: Moment = checks.oldest,
  reports: List<Report> = [],
  periods: List<Period> = [],
  grid: List<GridChange> = [],
}

// Only this many sites' histories are in memory at once, and only this many rows of each kind,
// unless one site has more.
const sites_per_batch = 200
const rows_per_batch = 100_000

// Reads one kind of row for the sites, which are in the order of their ids. If there are too many,
// it drops sites from the end, but never the first. So each site that's left has all of its rows.
fn read_rows<R: Row + Owned + sql.Named>(
  edit tx: Tx,
  edit sites: Map<Int, History>,
  rows_for: fn(sql.Rows<Wanted>) -> sql.Rows<R>,
  site_of: fn(R) -> Int,
) -> List<R> {
  loop {
    (ids, starts) = (sites.keys(), sites.map((_, site) => site.since))
    rows = rows_for("""
      select * from unnest((select {ids}::int8[]), (select {starts}::timestamptz[])) given (id, since)
      order by id
      """)
    limit: Int? = if ids.size > 1 { rows_per_batch } else { none }
    var found = tx.all<R>("select * from {rows} order by site_id limit {limit}")
    if found.size != limit { return found }

    cut_short = site_of(found[found.size - 1])
    sites.retain((id, _) => id < cut_short or id == ids[0])
    if cut_short == ids[0] { continue }
    found.retain(each => site_of(each) < cut_short)
    return found
  }
}

// The histories of as many of the first sites as fit in a batch, leaving out all that happened
// after `until`. The tanks have to be in the order of their ids.
fn read_histories(edit tx: Tx, tanks: [Tank], until: Moment) -> Map<Int, History> {
  var found = Map.of(tanks.first_items(sites_per_batch), tank => (tank.id, History { tank }))
  for each in standing_readings(edit tx, found.keys(), until) {
    found[each.site_id].reports.push(Report { at: each.at, fuel: :reading(each.liters) })
  }

  for _, edit site in found {
    times = site.reports.map(reading => reading.at)
    if times.size == readings_used { site.since = times.sorted()[0] }
  }

  for each in read_rows(edit tx, edit found, sites => pumped(sites, until), row => row.site_id) {
    found[each.site_id].reports.push(Report { at: each.at, fuel: :delivery(each.liters) })
  }

  for each in read_rows(edit tx, edit found, sites => logged(sites, until), row => row.site_id) {
    found[each.site_id].periods.push(each.period)
  }

  for each in read_rows(edit tx, edit found, sites => switched(sites, until), row => row.site_id) {
    found[each.site_id].grid.push(each.change)
  }

  found
}

fn History.forecast(self, now: Moment) -> Forecast {
  forecast.of(
    @periods,
    @reports,
    @tank.tank_liters,
    @tank.rated_liters_per_hour,
    now.seconds(),
    @grid,
  )
}

// The forecast that the site's history gives, leaving out all that happened after `until`.
pub fn forecast_at(edit tx: Tx, tank: Tank, until: Moment) -> Forecast {
  read_histories(edit tx, [tank], until)[tank.id].forecast(min(until, Clock.now()))
}

data Saved is Row { site_id: Int, forecast: Forecast }

// What the sites' forecasts are, or would be after a grid change that hasn't been saved.
fn forecasts(edit tx: Tx, tanks: [Tank], unsaved: GridChange? = none) -> List<Saved> {
  in_order = tanks.sorted_by(tank => tank.id)
  var found = List<Saved>()
  while found.size < in_order.size {
    var histories = read_histories(edit tx, in_order[found.size..], end_of_history)
    for site_id, edit known in histories {
      if unsaved is some(change) {
        known.grid.retain(other => other.at != change.at)
        known.grid.push(change)
      }

      found.push(Saved { site_id, forecast: known.forecast(Clock.now()) })
    }
  }

  found
}

fn save(edit tx: Tx, saved: [Saved]) {
  _ = tx.insert_all(access.forecasts_to_refresh(), saved, on_conflict: """
    (site_id) do update set revision = forecast.revision + 1,
      slowest_rate = excluded.slowest_rate, fastest_rate = excluded.fastest_rate, samples = excluded.samples,
      as_of = excluded.as_of, least_drops = excluded.least_drops, most_drops = excluded.most_drops,
      slowest_flow = excluded.slowest_flow, fastest_flow = excluded.fastest_flow,
      earliest_dry = excluded.earliest_dry, latest_dry = excluded.latest_dry
    """)
}

// This needs a serializable transaction, or a lock on each forecast.
pub fn refresh(edit tx: Tx, tanks: [Tank]) { save(edit tx, forecasts(edit tx, tanks)) }

// A forecast's revision goes up with every write to anything that it's made from.
data Revision is Row { site_id: Int, revision: Int }

// Forecasts that were worked out ahead of a grid change, each with the revision that it's to
// follow.
pub type Drafts { forecasts: List<Saved> = [], revisions: List<Revision> = [] }

pub fn Drafts.new() -> Drafts { Drafts {} }

// `tx` has to be a snapshot, from which the tanks were read too.
pub fn draft(edit tx: Tx, tanks: [Tank], change: GridChange) -> Drafts {
  ids = tanks.map(tank => tank.id)
  Drafts {
    forecasts: forecasts(edit tx, tanks, change),
    revisions: tx.all<Revision>("select * from {access.forecasts()} where site_id = any({ids})"),
  }
}

// Saves a grid change by `write`, which returns the sites whose forecasts it alters. A draft is
// only used if nothing has been written to its site since.
//
// This is safe at read committed, since every report writes its site's forecast. One that hasn't
// committed by the lock waits, conflicts with this, and is run again.
pub fn change_grid(
  edit tx: Tx,
  ids: [Int],
  drafts: Drafts,
  write: fn(edit Tx) -> List<Tank> fails error.Error,
) {
  // Until this commits, Postgres can't free the predicate locks of reports that commit meanwhile,
  // and may run out of room for them. So a large change has the other sites' reports wait too.
  var held = access.forecasts_to_refresh()
  if ids.size <= sites_per_batch { held = held.where("site_id = any({ids})") }
  locked = tx.all<Revision>("select * from {held} order by site_id for no key update")
  unchanged = Set.of(locked).intersection(Set.of(drafts.revisions))
  drafted = Set.of(unchanged.keys().map(each => each.site_id))

  altered = write(edit tx)
  save(edit tx, drafts.forecasts.filter(each => drafted.has(each.site_id)))
  refresh(edit tx, altered.filter(tank => not drafted.has(tank.id)))

  // Even a change that alters nothing may cut short another that's being drafted.
  others = Set.of(ids).difference(Set.of(altered.map(tank => tank.id))).keys()
  tx.execute(
    "update {access.forecasts_to_refresh()} set revision = revision + 1 where site_id = any({others})"
  )
}

// Permission to write one site's rows. access.stet asks for it before it gives out a table that a
// forecast is made from, and only `change_site` can lend one. So no write can forget to refresh.
pub unique type Change { pub readonly tank: Tank }

pub fn change_site<T: Owned>(
  edit tx: Tx,
  site_id: Int,
  write: fn(edit Tx, Change) -> T fails error.Error,
) -> T {
  written = write(edit tx, Change { tank: tanks.find(edit tx, site_id) })

  // The write may have been to the tank or the rating, so they're read again.
  refresh(edit tx, [tanks.find(edit tx, site_id)])
  written
}
