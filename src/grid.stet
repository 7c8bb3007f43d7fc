// When each site lost the grid and got it back, and when the utility expects it back.
import error
import json { Json }
import sql { Row }
import server/db { Page, Tx }
import server/http { Created }
import server/repeats
import server/verbs { Verbs }
import ./access { Driver, Operator, Paging }
import ./fuel { Tank }

pub fn add_routes(edit router: http.Router<Text>) {
  // The body has room for the most sites, with the longest ids.
  router.with(
    http.Options { max_body: 1 << 20, time_limit: 120s, cpu: 60s },
    group => group.write("POST /grid", take_change),
  )
  router.query("GET /sites/:site_id/grid", list_changes)
}

data Change is Row { at: Moment, has_grid_power: Bool, expected_back_at: Moment? }
Change is Json { writes_null = true }

// This is the only way to write a grid change, so that each site's row and forecast follow it.
fn save(operator: Operator, edit tx: Tx, ids: [Int], change: Change) {
  // This holds off other grid changes and PATCHes of these sites, but no report.
  found = tx.all<Int>(
    "select id from {access.sites_to_switch(operator)} where id = any({ids}) order by id for no key update"
  )
  if found.size != ids.size { fail refusal("site_ids", "must be the ids of sites") }

  // For the other sites, it only repeats what was known, and so changes no estimate.
  switched = tx.all<Tank>("""
    select * from {access.sites()} where id = any({ids}) and {change.has_grid_power} <> coalesce((
      select known.has_grid_power from {access.grid_changes()} known
      where known.site_id = site.id and known.at <= {change.at} order by known.at desc limit 1), false)
    order by id
    """)

  tx.execute("""
    insert into {access.grid_changes_for(operator)} (site_id, at, has_grid_power, expected_back_at)
    select unnest({ids}::int8[]), {change.at}, {change.has_grid_power}, {change.expected_back_at}
    on conflict (site_id, at) do update
    set has_grid_power = excluded.has_grid_power, expected_back_at = excluded.expected_back_at
    """)

  tx.execute("""
    update {access.sites_to_switch(operator)}
    set has_grid_power = {change.has_grid_power}, expected_back_at = {change.expected_back_at}
    where id = any({ids}) and not exists (
      select 1 from {access.grid_changes()} later where later.site_id = site.id and later.at > {change.at})
    """)

  fuel.refresh_amid_reports(edit tx, switched)
}

pub fn switch_now(operator: Operator, edit tx: Tx, site_id: Int, has_grid_power: Bool) {
  save(operator, edit tx, [site_id], Change {
    at: Clock.now(),
    has_grid_power,
    expected_back_at: none,
  })
}

const max_sites = 10_000

data NewChange is Json {
  site_ids: List<Int>,
  has_grid_power: Bool,
  at: Moment?,
  expected_back_at: Moment?,
}

data Saved { sites: Int }
Saved is Json { is_saved = true }

fn refusal(field: Str, why: error.Sentence) -> error.Error {
  error.with_field(error.bad_request(why), field)
}

// Over thousands of sites, a serializable transaction keeps conflicting with drivers' reports, and
// can use up the database's room for tracking them. So this one runs at read committed, and relies
// on its locks. `router.change` can't do that, so it also sees to its own idempotency key.
fn take_change(operator: Operator, request: http.Request, new: NewChange) -> Created<Saved> {
  key = request.header("idempotency-key")
    .map(text => repeats.key(request, operator.caller.id, text, new))
  match db.read_committed(tx => tx.once(key, same => add_change(operator, edit same, new))) {
    :first(saved) | :repeat(saved) => Created(saved)
    :different => fail error.conflict("that key was used for another request", code: "key_reused")
    :running => fail repeats.still_running()
  }
}

fn add_change(operator: Operator, edit tx: Tx, new: NewChange) -> Saved {
  ids = Set.of(new.site_ids).keys()
  if not (1 <= ids.size <= max_sites) { fail refusal("site_ids", "must name 1 to 10,000 sites") }

  at = new.at else Clock.now()
  fuel.check_past("at", at)
  if new.expected_back_at is some(back_at) {
    if new.has_grid_power { fail refusal("expected_back_at", "can't come with power on") }
    if back_at <= at { fail refusal("expected_back_at", "must be after at") }
  }

  save(operator, edit tx, ids, Change {
    at,
    has_grid_power: new.has_grid_power,
    expected_back_at: new.expected_back_at,
  })

  Saved { sites: ids.size }
}

fn list_changes(_: Driver, edit tx: Tx, site_id: Int, paging: Paging) -> Page<Change> {
  tank = fuel.find_tank(edit tx, site_id)
  tx.page<Change>(access.grid_changes().where("site_id = {tank.id}"), "at desc", paging.page())
}
