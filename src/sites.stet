// The towers, each with a generator and its tank.
import error
import format { Flat }
import json { Json }
import sql { Row }
import server/db { Page, Tx }
import server/http { Created }
import server/row
import server/row_ids { Id }
import server/verbs { Verbs }
import ./access { Driver, Operator, Paging, Sites }
import ./forecast { Forecast }
import ./fuel
import ./places { Place }
import ./units { BurnRate, Latitude, Liters, LitersPerHour, Longitude, Name, PositiveLiters }

pub fn add_routes(edit router: http.Router<Text>) {
  router.change("POST /sites", add_site)
  router.read("GET /sites", list_sites)
  router.query("GET /sites/:id", show_site)
  router.change("PATCH /sites/:id", change_site)
}

// What an operator says about a site.
pub data Details {
  name: Name,
  latitude: Latitude,
  longitude: Longitude,
  tank_liters: PositiveLiters,
  rated_liters_per_hour: BurnRate,
  has_grid_power: Bool = false,
}

Details is Json

pub fn Details.place(self) -> Place { Place(@latitude, @longitude) }

pub data Site { id: Int, details: Details, forecast: Forecast }
pub Site is Row

pub fn rows() -> sql.Rows<Site> {
  "select site.*, forecast.* from {access.sites()} join {access.forecasts()} on site_id = id"
}

// The site has to exist.
pub fn place_of(edit tx: Tx, id: Int) -> Place {
  row.required(tx.find<Editable>(access.sites(), id)).details.place()
}

data SiteView is Json {
  id: Id<Sites>,
  details: Flat<Details>,
  least_liters: Liters,
  most_liters: Liters,
  earliest_dry_at: Moment,
  latest_dry_at: Moment,
  slowest_liters_per_hour: LitersPerHour,
  fastest_liters_per_hour: LitersPerHour,
  burn_samples: Int,
}

SiteView is row_ids.Searchable { skip details }

fn Site.view(self, now: Moment) -> SiteView {
  Forecast { rates, estimate } = @forecast
  (least_liters, most_liters) = estimate.liters_at(now.seconds())
  SiteView {
    id: Id<Sites>(@id),
    details: Flat(@details),
    least_liters,
    most_liters,
    earliest_dry_at: Moment.from_seconds(estimate.earliest_dry),
    latest_dry_at: Moment.from_seconds(estimate.latest_dry),
    slowest_liters_per_hour: rates.slowest,
    fastest_liters_per_hour: rates.fastest,
    burn_samples: rates.samples,
  }
}

fn find_view(edit tx: Tx, id: Int) -> SiteView {
  error.found(tx.find<Site>(rows(), id)).view(Clock.now())
}

fn name_taken() -> error.Error {
  error.conflict("another site has that name", code: "name_taken")
}

fn add_site(operator: Operator, edit tx: Tx, new: Details) -> Created<SiteView> {
  tank = tx.execute_one<fuel.Tank>("""
    insert into {access.new_sites_for(operator)}
      (name, latitude, longitude, tank_liters, rated_liters_per_hour, has_grid_power)
    values ({new.name}, {new.latitude}, {new.longitude}, {new.tank_liters},
      {new.rated_liters_per_hour}, {new.has_grid_power})
    on conflict (name) do nothing returning *
    """)
    else fail name_taken()

  fuel.refresh(edit tx, [tank])
  Created(find_view(edit tx, tank.id))
}

data Editable is Row { id: Int, details: Details }

fn change_site(operator: Operator, edit tx: Tx, id: Int, patch: http.Patch<Details>) -> SiteView {
  before = error.found(tx.find<Editable>(access.sites(), id))
  details = patch.applied_to(before.details)
  namesake =
    tx.one<Int>("select id from {access.sites()} where name = {details.name} and id <> {id}")
  if namesake is not none { fail name_taken() }

  fuel.change_site(edit tx, id, (edit within, change) => {
    within.save(access.site_for(operator, change), before, Editable { id, details })
  })

  find_view(edit tx, id)
}

fn show_site(_: Driver, edit tx: Tx, id: Int) -> SiteView { find_view(edit tx, id) }

// The first to run dry comes first.
fn list_sites(_: Driver, paging: Paging) -> Page<SiteView> {
  page = db.page<Site>(rows(), "earliest_dry, id", paging.page())
  now = Clock.now()
  Page { items: page.items.map(site => site.view(now)), next: page.next }
}
