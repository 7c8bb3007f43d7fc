// Reads where each run that's underway has been and is going, for a new plan to time it by.
import sql { Row }
import server/db { Tx }
import ./access
import ./manifests { Stop }
import ./places { Place }
import ./runs { loading_time }
import ./saved_runs { SavedRun }
import ./sites
import ./underway { Departure, Trail }
import ./units { Latitude, Longitude }

// A run's load, and its latest delivery if it has one.
data TrailRow is Row {
  id: Int,
  latitude: Latitude,
  longitude: Longitude,
  delayed_load_at: Moment,
  site_id: Int?,
  at: Moment?,
}

fn TrailRow.trail(self, stops: [Stop], places: Map<Int, Place>) -> Trail {
  Trail {
    loaded: Departure {
      place: Place(@latitude, @longitude),
      at: @delayed_load_at.seconds() + loading_time,
    },
    last_delivery: if @site_id is some(site_id) and @at is some(at) {
      Departure { place: places[site_id], at: at.seconds() }
    } else {
      none
    },
    places: Map.of(stops, stop => (stop.site_id, places[stop.site_id])),
  }
}

// The trail of each of these runs, by its id.
pub fn of_runs(edit tx: Tx, out: [SavedRun]) -> Map<Int, Trail> {
  stops = Map.of(out, run => (run.row.id, run.stops))

  // An older build that's still serving doesn't record where a run loaded.
  rows = tx.all<TrailRow>("""
    select run.id, coalesce(loaded_latitude, depot_latitude) as latitude,
      coalesce(loaded_longitude, depot_longitude) as longitude,
      loads_at + load_delay as delayed_load_at, latest.site_id, latest.at
    from {access.runs()} join {access.tankers()} on tanker.id = tanker_id left join lateral (
      select site_id, at from {access.deliveries()} where run_id = run.id order by at desc, id desc limit 1
    ) latest on true
    where run.id = any({stops.keys()})
    """)
  places = sites.places_of(
    edit tx,
    out.flat_map(run => run.stops.map(stop => stop.site_id)) + rows.filter_map(row => row.site_id),
  )

  Map.of(rows, row => (row.id, row.trail(stops[row.id], places)))
}
