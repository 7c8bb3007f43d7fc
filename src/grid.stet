// When each site lost the grid and got it back, and when the utility expects it back.
import json { Json }
import sql { Row }
import server/db { Page, Tx }
import server/http
import server/verbs { Verbs }
import ./access { Driver, Operator, Paging }
import ./fuel { Tank }

pub fn add_routes(edit router: http.Router<Text>) {
  router.query("GET /sites/:site_id/grid", list_changes)
}

data Change is Row { at: Moment, has_grid_power: Bool, expected_back_at: Moment? }
Change is Json { writes_null = true }

// This is the only way to write a grid change, so that each site's row and forecast follow it.
fn save(operator: Operator, edit tx: Tx, ids: [Int], change: Change) {
  // For the other sites, it only repeats what was known, and so changes no estimate.
  switched = tx.all<Tank>("""
    select * from {access.sites()} where id = any({ids}) and {change.has_grid_power} <> coalesce((
      select known.has_grid_power from {access.grid_changes()} known
      where known.site_id = site.id and known.at <= {change.at} order by known.at desc limit 1), false)
    order by id
    """)

  tx.execute("""
    insert into {access.grid_changes_for(operator)} (site_id, at, has_grid_power, expected_back_at)
    select unnest({ids}::int8[]), {change.at}, {change.has_grid_power}, {change.expected_back_at}
    on conflict (site_id, at) do update
    set has_grid_power = excluded.has_grid_power, expected_back_at = excluded.expected_back_at
    """)

  tx.execute("""
    update {access.sites_to_switch(operator)}
    set has_grid_power = {change.has_grid_power}, expected_back_at = {change.expected_back_at}
    where id = any({ids}) and not exists (
      select 1 from {access.grid_changes()} later where later.site_id = site.id and later.at > {change.at})
    """)

  fuel.refresh(edit tx, switched)
}

pub fn switch_now(operator: Operator, edit tx: Tx, site_id: Int, has_grid_power: Bool) {
  save(operator, edit tx, [site_id], Change {
    at: Clock.now(),
    has_grid_power,
    expected_back_at: none,
  })
}

fn list_changes(_: Driver, edit tx: Tx, site_id: Int, paging: Paging) -> Page<Change> {
  tank = fuel.find_tank(edit tx, site_id)
  tx.page<Change>(access.grid_changes().where("site_id = {tank.id}"), "at desc", paging.page())
}
