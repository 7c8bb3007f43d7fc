// The towers, each with a generator and its tank.
import error
import format { Flat }
import json { Json }
import sql { Row }
import server/db { Page, Tx }
import server/http { Created }
import server/row
import server/row_ids { Id }
import server/verbs { Verbs }
import ./access { Driver, Operator, Paging, Sites }
import ./forecast { Forecast }
import ./fuel
import ./grid
import ./places { Place }
import ./tanks { Tank }
import ./units { BurnRate, Latitude, Liters, LitersPerHour, Longitude, Name, PositiveLiters }

pub fn add_routes(edit router: http.Router<Text>) {
  router.change("POST /sites", add_site)
  router.read("GET /sites", list_sites)
  router.query("GET /sites/:id", show_site)
  router.change("PATCH /sites/:id", change_site)
}

// What an operator says about a site.
pub data Details {
  name: Name,
  latitude: Latitude,
  longitude: Longitude,
  tank_liters: PositiveLiters,
  rated_liters_per_hour: BurnRate,
  has_grid_power: Bool = false,
}

Details is Json

pub fn Details.place(self) -> Place { Place(@latitude, @longitude) }

pub data Site { id: Int, details: Details, expected_back_at: Moment?, forecast: Forecast }
pub Site is Row

pub fn rows() -> sql.Rows<Site> {
  "select site.*, forecast.* from {access.sites()} join {access.forecasts()} on site_id = id"
}

// The site has to exist.
pub fn place_of(edit tx: Tx, id: Int) -> Place {
  row.required(tx.find<Editable>(access.sites(), id)).details.place()
}

// Where each of these sites is, by its id.
pub fn places_of(edit tx: Tx, ids: [Int]) -> Map<Int, Place> {
  found = tx.all<Editable>("select * from {access.sites()} where id = any({ids})")
  Map.of(found, site => (site.id, site.details.place()))
}

data SiteView {
  id: Id<Sites>,
  details: Flat<Details>,
  expected_back_at: Moment?,
  least_liters: Liters,
  most_liters: Liters,
  earliest_dry_at: Moment?,
  latest_dry_at: Moment?,
  slowest_liters_per_hour: LitersPerHour,
  fastest_liters_per_hour: LitersPerHour,
  burn_samples: Int,
}

SiteView is Json { writes_null = true }
SiteView is row_ids.Searchable { skip details }

fn Site.view(self, now: Moment) -> SiteView {
  (rates, is_on_grid) = (@forecast.rates, @details.has_grid_power)
  estimate = if is_on_grid {
    @forecast.estimate.rested_until(now.seconds())
  } else {
    @forecast.estimate
  }

  (least_liters, most_liters) = estimate.liters_at(now.seconds())
  SiteView {
    id: Id<Sites>(@id),
    details: Flat(@details),
    expected_back_at: @expected_back_at,
    least_liters,
    most_liters,
    earliest_dry_at: if is_on_grid { none } else { Moment.from_seconds(estimate.earliest_dry) },
    latest_dry_at: if is_on_grid { none } else { Moment.from_seconds(estimate.latest_dry) },
    slowest_liters_per_hour: rates.slowest,
    fastest_liters_per_hour: rates.fastest,
    burn_samples: rates.samples,
  }
}

fn find_view(edit tx: Tx, id: Int) -> SiteView {
  error.found(tx.find<Site>(rows(), id)).view(Clock.now())
}

fn name_taken() -> error.Error {
  error.conflict("another site has that name", code: "name_taken")
}

fn add_site(operator: Operator, edit tx: Tx, new: Details) -> Created<SiteView> {
  tank = tx.execute_one<Tank>("""
    insert into {access.new_sites_for(operator)}
      (name, latitude, longitude, tank_liters, rated_liters_per_hour, has_grid_power)
    values ({new.name}, {new.latitude}, {new.longitude}, {new.tank_liters},
      {new.rated_liters_per_hour}, {new.has_grid_power})
    on conflict (name) do nothing returning *
    """)
    else fail name_taken()

  fuel.refresh(edit tx, [tank])
  if new.has_grid_power { grid.switch_now(operator, edit tx, tank.id, true) }
  Created(find_view(edit tx, tank.id))
}

data Editable is Row { id: Int, details: Details }

fn change_site(operator: Operator, edit tx: Tx, id: Int, patch: http.Patch<Details>) -> SiteView {
  before = error.found(tx.find<Editable>(access.sites(), id))
  details = patch.applied_to(before.details)
  namesake =
    tx.one<Int>("select id from {access.sites()} where name = {details.name} and id <> {id}")
  if namesake is not none { fail name_taken() }

  fuel.write_and_refresh(edit tx, id, (edit within, permit) => {
    within.save(access.site_for(operator, permit), before, Editable { id, details })
  })

  if details.has_grid_power != before.details.has_grid_power {
    grid.switch_now(operator, edit tx, id, details.has_grid_power)
  }

  find_view(edit tx, id)
}

fn show_site(_: Driver, edit tx: Tx, id: Int) -> SiteView { find_view(edit tx, id) }

data Ranked is Row { site: Site, dry_rank: Int? }

// The first to run dry comes first. A site on the grid has no rank, and so comes last.
fn list_sites(_: Driver, paging: Paging) -> Page<SiteView> {
  ranked: sql.Rows<Ranked> =
    "select *, case when not has_grid_power then earliest_dry end as dry_rank from {rows()}"
  page = db.page<Ranked>(ranked, "dry_rank, id", paging.page())
  now = Clock.now()
  Page { items: page.items.map(each => each.site.view(now)), next: page.next }
}
