// A grid change may alter thousands of forecasts, so they're drafted before its transaction, and
// saved under locks. This is a part of fuel.stet, so that no other module can save a forecast.
part of fuel

// A forecast's revision goes up with every write to anything that it's made from.
data Revision is Row { site_id: Int, revision: Int }

// Forecasts that were worked out ahead of a grid change, each with the revision that it's to
// follow.
pub type Drafts { forecasts: List<ForecastRow> = [], revisions: List<Revision> = [] }

pub fn Drafts.new() -> Drafts { Drafts {} }

// `tx` has to be a snapshot, from which the tanks were read too.
pub fn draft(edit tx: Tx, tanks: [Tank], change: GridChange) -> Drafts {
  ids = tanks.map(tank => tank.id)
  Drafts {
    forecasts: forecasts(edit tx, tanks, change),
    revisions: tx.all<Revision>("select * from {access.forecasts()} where site_id = any({ids})"),
  }
}

// Until a grid change commits, Postgres can't free the predicate locks of reports that commit
// meanwhile, and may run out of room for them. So a change for more sites than this locks every
// forecast, which has the other sites' reports wait too.
const max_sites_locked_by_id = 200

// Saves a grid change by `write`, which returns the sites whose forecasts it alters. A draft is
// only used if nothing has been written to its site since.
//
// This is safe at read committed, since every report writes its site's forecast. One that hasn't
// committed by the lock waits, conflicts with this, and is run again.
pub fn change_grid(
  edit tx: Tx,
  ids: [Int],
  drafts: Drafts,
  write: fn(edit Tx) -> List<Tank> fails error.Error,
) {
  var held = access.forecasts_to_refresh()
  if ids.size <= max_sites_locked_by_id { held = held.where("site_id = any({ids})") }
  locked = tx.all<Revision>("select * from {held} order by site_id for no key update")
  unchanged = Set.of(locked).intersection(Set.of(drafts.revisions))
  drafted = Set.of(unchanged.keys().map(each => each.site_id))

  altered = write(edit tx)
  save(edit tx, drafts.forecasts.filter(each => drafted.has(each.site_id)))
  refresh(edit tx, altered.filter(tank => not drafted.has(tank.id)))

  // Even a change that alters nothing may cut short another that's being drafted.
  others = Set.of(ids).difference(Set.of(altered.map(tank => tank.id))).keys()
  tx.execute(
    "update {access.forecasts_to_refresh()} set revision = revision + 1 where site_id = any({others})"
  )
}
