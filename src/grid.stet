// When each site lost the grid and got it back, and when the utility expects it back.
import error
import format { Flat }
import json { Json }
import sql { Row }
import server/db { Page, Tx }
import server/http { Created }
import server/repeats
import server/verbs { Verbs }
import ./access { Driver, Operator, Paging }
import ./checks { bad_field, check_past }
import ./fuel { Drafts }
import ./history { GridChange }
import ./tanks { Tank }

pub fn add_routes(edit router: http.Router<Text>) {
  // The body has room for the most sites, with the longest ids. With a year of hourly logs each,
  // they take minutes to read.
  router.with(
    http.Options { max_body: 1 << 20, time_limit: 10m, cpu: 60s },
    group => group.write("POST /grid", add_change),
  )
  router.query("GET /sites/:site_id/grid", list_changes)
}

// A change as it was reported. The utility's expectation bears on plans, but on no estimate.
data Notice is Row { change: GridChange, expected_back_at: Moment? }

// For the other sites, the change only repeats what was known, and so alters no estimate.
fn switched_by(edit tx: Tx, ids: [Int], change: GridChange) -> List<Tank> {
  tx.all<Tank>("""
    select * from {access.sites()} where id = any({ids}) and {change.has_grid_power} <> coalesce((
      select known.has_grid_power from {access.grid_changes()} known
      where known.site_id = site.id and known.at <= {change.at} order by known.at desc limit 1), false)
    order by id
    """)
}

// This is the only way to write a grid change, so that each site's row and forecast follow it.
fn save(operator: Operator, edit tx: Tx, ids: [Int], notice: Notice, drafts: Drafts) {
  Notice { change, expected_back_at } = notice

  // Sites are locked before their forecasts, as they are by a PATCH.
  found = tx.all<Int>(
    "select id from {access.sites_to_switch(operator)} where id = any({ids}) order by id for no key update"
  )
  if found.size != ids.size { fail bad_field("site_ids", "must be the ids of sites") }

  fuel.change_grid(edit tx, ids, drafts, within => {
    switched = switched_by(edit within, ids, change)
    within.execute("""
      insert into {access.grid_changes_for(operator)} (site_id, at, has_grid_power, expected_back_at)
      select unnest({ids}::int8[]), {change.at}, {change.has_grid_power}, {expected_back_at}
      on conflict (site_id, at) do update
      set has_grid_power = excluded.has_grid_power, expected_back_at = excluded.expected_back_at
      """)

    within.execute("""
      update {access.sites_to_switch(operator)}
      set has_grid_power = {change.has_grid_power}, expected_back_at = {expected_back_at}
      where id = any({ids}) and not exists (
        select 1 from {access.grid_changes()} later where later.site_id = site.id and later.at > {change.at})
      """)

    switched
  })
}

pub fn switch_now(operator: Operator, edit tx: Tx, site_id: Int, has_grid_power: Bool) {
  change = GridChange { at: Clock.now(), has_grid_power }
  save(operator, edit tx, [site_id], Notice { change, expected_back_at: none }, Drafts())
}

const max_sites = 10_000

data NewChange is Json {
  site_ids: List<Int>,
  has_grid_power: Bool,
  at: Moment?,
  expected_back_at: Moment?,
}

data SiteCount { sites: Int }
SiteCount is Json { is_saved = true }

// Returns its sites, each once, and the notice.
fn NewChange.checked(self, now: Moment) -> (List<Int>, Notice) {
  ids = Set.of(@site_ids).keys()
  if not (1 <= ids.size <= max_sites) { fail bad_field("site_ids", "must name 1 to 10,000 sites") }

  at = @at else now
  check_past("at", at)
  if @expected_back_at is some(back_at) {
    if @has_grid_power {
      fail bad_field("expected_back_at", "can't come with power on")
    }

    if back_at <= at { fail bad_field("expected_back_at", "must be after at") }
  }

  change = GridChange { at, has_grid_power: @has_grid_power }
  (ids, Notice { change, expected_back_at: @expected_back_at })
}

// This comes before the transaction that saves it, since 10,000 forecasts take seconds, and drivers
// go on reporting meanwhile.
fn draft(new: NewChange, now: Moment) -> Drafts {
  // It's refused later, unless it's a repeat of one that was valid at the time.
  (ids, notice) = new.checked(now) catch _ { return Drafts() }
  db.snapshot(tx => fuel.draft(edit tx, switched_by(edit tx, ids, notice.change), notice.change))
}

// Over thousands of sites, a serializable transaction keeps conflicting with drivers' reports. So
// this one runs at read committed, and relies on its locks. `router.change` can't do that, so it
// also sees to its own idempotency key.
fn add_change(operator: Operator, request: http.Request, new: NewChange) -> Created<SiteCount> {
  now = Clock.now()
  drafts = draft(new, now)
  key = request.header("idempotency-key")
    .map(text => repeats.key(request, operator.caller.id, text, new))
  outcome = db.read_committed(tx => tx.once(key, same => {
    (ids, notice) = new.checked(now)
    save(operator, edit same, ids, notice, drafts)
    SiteCount { sites: ids.size }
  }))

  match outcome {
    :first(count) | :repeat(count) => Created(count)
    :different => fail error.conflict("that key was used for another request", code: "key_reused")
    :running => fail repeats.still_running()
  }
}

data NoticeView { change: Flat<GridChange>, expected_back_at: Moment? }
NoticeView is Json { writes_null = true }

fn Notice.view(self) -> NoticeView {
  NoticeView { change: Flat(@change), expected_back_at: @expected_back_at }
}

fn list_changes(_: Driver, edit tx: Tx, site_id: Int, paging: Paging) -> Page<NoticeView> {
  tank = tanks.find(edit tx, site_id)
  page =
    tx.page<Notice>(access.grid_changes().where("site_id = {tank.id}"), "at desc", paging.page())
  Page { items: page.items.map(notice => notice.view()), next: page.next }
}
