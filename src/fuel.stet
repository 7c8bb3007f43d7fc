// Keeps each site's forecast in step with its history, its tank and its rating.
import error
import sql { Row }
import server/db { Tx }
import ./access
import ./forecast { Forecast }
import ./history { GridChange }
import ./stored_history
import ./tanks { Tank }

part grid_drafts

const end_of_history = Moment.from_seconds(253_402_300_799)

// The forecast that the site's history gives, leaving out all that happened after `until`.
pub fn forecast_at(edit tx: Tx, tank: Tank, until: Moment) -> Forecast {
  stored_history.read_batch(edit tx, [tank], until)[tank.id].forecast(min(until, Clock.now()))
}

data ForecastRow is Row { site_id: Int, forecast: Forecast }

// What the sites' forecasts are, or would be after a grid change that hasn't been saved.
fn forecasts(edit tx: Tx, tanks: [Tank], unsaved: GridChange? = none) -> List<ForecastRow> {
  in_order = tanks.sorted_by(tank => tank.id)
  var found = List<ForecastRow>()
  while found.size < in_order.size {
    var histories = stored_history.read_batch(edit tx, in_order[found.size..], end_of_history)
    for site_id, edit known in histories {
      if unsaved is some(change) { known.assume(change) }
      found.push(ForecastRow { site_id, forecast: known.forecast(Clock.now()) })
    }
  }

  found
}

fn save(edit tx: Tx, rows: [ForecastRow]) {
  _ = tx.insert_all(access.forecasts_to_refresh(), rows, on_conflict: """
    (site_id) do update set revision = forecast.revision + 1,
      slowest_rate = excluded.slowest_rate, fastest_rate = excluded.fastest_rate, samples = excluded.samples,
      as_of = excluded.as_of, least_drops = excluded.least_drops, most_drops = excluded.most_drops,
      slowest_flow = excluded.slowest_flow, fastest_flow = excluded.fastest_flow,
      earliest_dry = excluded.earliest_dry, latest_dry = excluded.latest_dry
    """)
}

// This needs a serializable transaction, or a lock on each forecast.
pub fn refresh(edit tx: Tx, tanks: [Tank]) { save(edit tx, forecasts(edit tx, tanks)) }

// Permission to write one site's rows. access.stet asks for it before it gives out a table that a
// forecast is made from, and only `write_and_refresh` can lend one. So no write can forget to
// refresh.
pub unique type Permit { pub readonly tank: Tank }

pub fn write_and_refresh<T: Owned>(
  edit tx: Tx,
  site_id: Int,
  write: fn(edit Tx, Permit) -> T fails error.Error,
) -> T {
  written = write(edit tx, Permit { tank: tanks.find(edit tx, site_id) })

  // The write may have been to the tank or the rating, so they're read again.
  refresh(edit tx, [tanks.find(edit tx, site_id)])
  written
}
