// Reads sites' histories from the database, a batch at a time, so that memory stays bounded.
import sql { Row }
import server/db { Tx }
import ./access
import ./checks
import ./forecast { Forecast }
import ./history { GridChange, Period, Report }
import ./tanks { Tank }
import ./units { Liters }

// What one site's forecast is made from.
pub type History {
  tank: Tank,
  reports: List<Report> = [],
  periods: List<Period> = [],
  grid: List<GridChange> = [],
}

pub fn History.forecast(self, now: Moment) -> Forecast {
  forecast.of(
    @periods,
    @reports,
    @tank.tank_liters,
    @tank.rated_liters_per_hour,
    now.seconds(),
    @grid,
  )
}

// This replaces any change at the same instant, as saving it would.
pub fn History.assume(edit self, change: GridChange) {
  @grid.retain(other => other.at != change.at)
  @grid.push(change)
}

// ## Each kind of row

// A forecast starts from this many readings ago, so that it doesn't slow as the years go by.
const readings_used = 50

// A reading is corrected if the next is at most this long after it, with no delivery between them.
const correction_time = 10m

data Amount is Row { site_id: Int, at: Moment, liters: Liters }
data Logged is Row { site_id: Int, period: Period }
data Switched is Row { site_id: Int, change: GridChange }

// Each site's last readings up to `until` that hadn't been corrected by then. The level loses
// nothing by the others, since the reading that corrects one also resets it.
fn standing_readings(edit tx: Tx, ids: [Int], until: Moment) -> List<Amount> {
  tx.all<Amount>("""
    select standing.* from unnest((select {ids}::int8[])) wanted (id), lateral (
      select site_id, at, liters from (
        select site_id, at, liters, lag(at) over (order by at desc) as next_at
        from {access.readings()} where site_id = wanted.id and at <= {until}
      ) dip
      where next_at is null or next_at > at + {correction_time} or exists (
        select 1 from {access.deliveries()}
        where delivery.site_id = wanted.id and delivery.at between dip.at and dip.next_at)
      order by at desc limit {readings_used}
    ) standing
    """)
}

// A site whose other rows are wanted. Nothing from before `since` bears on its level. Each of the
// three queries below takes `site_id` from these, so that Postgres knows that it's in order and can
// stop at a limit.
data Wanted is Row { id: Int, since: Moment }

fn Wanted.new(id: Int, readings: [Report]) -> Wanted {
  times = readings.map(reading => reading.at)
  Wanted { id, since: if times.size == readings_used { times.sorted()[0] } else { checks.oldest } }
}

// The order keeps the subquery from becoming a join, which may scan the whole table.
fn pumped(sites: sql.Rows<Wanted>, until: Moment) -> sql.Rows<Amount> {
  """
    select wanted.id as site_id, pumped.* from {sites} wanted, lateral (
      select at, liters from {access.deliveries()}
      where site_id = wanted.id and at between wanted.since and {until} order by at
    ) pumped
    """
}

// Runs from before `since` don't bear on the level, but their last week may set the usual load.
fn logged(sites: sql.Rows<Wanted>, until: Moment) -> sql.Rows<Logged> {
  """
    select wanted.id as site_id, logged.* from {sites} wanted, lateral (
      select started_at, least(ended_at, {until}) as ended_at, load_percent from {access.logs()}
      where site_id = wanted.id and ended_at > wanted.since and started_at < {until}
      union all (
        select started_at, ended_at, load_percent from {access.logs()}
        where site_id = wanted.id and ended_at <= wanted.since and load_percent > 0
          and ended_at > (
            select max(ended_at) - {forecast.load_window} from {access.logs()}
            where site_id = wanted.id and ended_at <= wanted.since and load_percent > 0))
    ) logged
    """
}

// The last change from before `since` says whether the site was on the grid then.
fn switched(sites: sql.Rows<Wanted>, until: Moment) -> sql.Rows<Switched> {
  """
    select wanted.id as site_id, switched.* from {sites} wanted, lateral (
      select at, has_grid_power from {access.grid_changes()}
      where site_id = wanted.id and at between wanted.since and {until}
      union all (
        select at, has_grid_power from {access.grid_changes()}
        where site_id = wanted.id and at < wanted.since order by at desc limit 1)
    ) switched
    """
}

// ## Batches

// Only this many sites' histories are in memory at once, and only this many rows of each kind,
// unless one site has more.
const sites_per_batch = 200
const rows_per_batch = 100_000

fn as_rows(sites: [Wanted]) -> sql.Rows<Wanted> {
  (ids, starts) = (sites.map(site => site.id), sites.map(site => site.since))
  """
    select * from unnest((select {ids}::int8[]), (select {starts}::timestamptz[])) given (id, since)
    order by id
    """
}

fn read_by_site<R: Row + Owned + sql.Named>(
  edit tx: Tx,
  rows: sql.Rows<R>,
  limit: Int?,
) -> List<R> {
  tx.all<R>("select * from {rows} order by site_id limit {limit}")
}

// Reads one kind of row for as many of the first sites as fit, which is at least one. Returns those
// sites, and all of their rows.
fn read_what_fits<R: Row + Owned + sql.Named>(
  edit tx: Tx,
  sites: [Wanted],
  rows_for: fn(sql.Rows<Wanted>) -> sql.Rows<R>,
  site_of: fn(R) -> Int,
) -> (List<Wanted>, List<R>) {
  if sites.size > 1 {
    var rows = read_by_site(edit tx, rows_for(as_rows(sites)), rows_per_batch)
    if rows.size < rows_per_batch { return (sites, rows) }

    cut_short = site_of(rows[rows.size - 1])
    if cut_short != sites[0].id {
      rows.retain(row => site_of(row) < cut_short)
      return (sites.filter(site => site.id < cut_short), rows)
    }
  }

  // The first site is alone, or fills a batch by itself.
  (sites[..1], read_by_site(edit tx, rows_for(as_rows(sites[..1])), none))
}

// The histories of as many of the first sites as fit in a batch, by id, leaving out all that
// happened after `until`. The tanks have to be in the order of their ids.
pub fn read_batch(edit tx: Tx, tanks: [Tank], until: Moment) -> Map<Int, History> {
  var found = Map.of(tanks.first_items(sites_per_batch), tank => (tank.id, History { tank }))
  for each in standing_readings(edit tx, found.keys(), until) {
    found[each.site_id].reports.push(Report { at: each.at, fuel: :reading(each.liters) })
  }

  wanted = found.map((id, site) => Wanted(id, site.reports))
  (with_deliveries, deliveries) =
    read_what_fits(edit tx, wanted, sites => pumped(sites, until), row => row.site_id)
  for each in take deliveries {
    found[each.site_id].reports.push(Report { at: each.at, fuel: :delivery(each.liters) })
  }

  (with_logs, logs) =
    read_what_fits(edit tx, with_deliveries, sites => logged(sites, until), row => row.site_id)
  for each in take logs { found[each.site_id].periods.push(each.period) }

  (complete, changes) =
    read_what_fits(edit tx, with_logs, sites => switched(sites, until), row => row.site_id)
  for each in take changes { found[each.site_id].grid.push(each.change) }

  last_id = complete[complete.size - 1].id
  found.retain((id, _) => id <= last_id)
  found
}
