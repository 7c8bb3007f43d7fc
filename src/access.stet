// Who is calling, and which tables they may change. A statement takes each table from one of these
// functions, so a handler can't write to one without a caller who may.

import json { Json }
import keys
import sql { Row }
import server/auth
import server/http { SignedIn, Staff }
import server/owned
import server/row_ids
import server/tables
import server/verbs
import ./fuel { Permit }

// ## Callers

// In order of rank, since the library knows a role by its number. Each may do all that the ones
// before it may.
pub type Role = driver | operator | admin
pub Role is Json
pub Role is Row

pub type Driver = SignedIn<Text>
pub type Operator = verbs.HasRole<Text, 1>
pub type Admin = Staff<Text>

pub fn account_id(caller: Driver) -> Int {
  caller.id.to_int() else panic("sign_in only returns the ids of accounts")
}

// A migration adds this account.
const admin_id: Str = "1"

data TokenOwner is Row { id: Int, role: Role }

// The first admin's token is a setting. Every other is stored, as its hash.
pub fn sign_in(request: http.SignInRequest, admin_token: keys.Key) -> auth.SignIn<Text> {
  proof = auth.verify_key("ADMIN_TOKEN", request.bearer(), admin_token) catch e {
    return auth.key_unavailable(e)
  }

  if proof is not none {
    return auth.by_proof_lookup(proof, _ => :found(copy admin_id, Int(Role.admin)))
  }

  auth.by_hash(request.bearer(), hash => {
    owner = Accounts.whole().find_by_token<TokenOwner>("token_hash", hash) else return :unknown
    :found("{owner.id}", Int(owner.role))
  })
}

// ## Tables
// The service is for one telecom, so no row has an owner, and whoever is signed in may read all
// but the accounts.

// Reads a list's `after` and `limit` from the query string.
pub type Paging = owned.Wanted<100>

type Editable<T> = sql.Writable<T, sql.Everyone>

pub type Accounts {}
Accounts is tables.Shared { name = "account" }

pub fn accounts_for(_: Admin) -> Editable<Accounts> { Accounts.rows() }

pub type Sites {}
Sites is tables.Shared { name = "site" }

pub Sites is row_ids.Table {
  Key = Int
  fn column() -> row_ids.Column { Sites.whole().ids_in("id") }
}

pub fn sites() -> sql.Rows<Sites> { Sites.rows().read_only() }

// This is for adding a site, so it reaches none that's there already.
pub fn new_sites_for(_: Operator) -> Editable<Sites> { Sites.rows().where("false") }

pub fn site_for(_: Operator, permit: Permit) -> Editable<Sites> {
  Sites.rows().where("id = {permit.tank.id}")
}

pub type Forecasts {}
Forecasts is tables.Shared { name = "forecast" }

pub fn forecasts() -> sql.Rows<Forecasts> { Forecasts.rows().read_only() }

// package.stet lets only fuel.stet call this.
pub fn forecasts_to_refresh() -> Editable<Forecasts> { Forecasts.rows() }

pub type Readings {}
Readings is tables.Shared { name = "reading" }

pub fn readings() -> sql.Rows<Readings> { Readings.rows().read_only() }

pub fn readings_for(_: Driver, permit: Permit) -> Editable<Readings> {
  Readings.rows().restrict_to("site_id = {permit.tank.id}")
}

pub type Deliveries {}
Deliveries is tables.Shared { name = "delivery" }

pub fn deliveries() -> sql.Rows<Deliveries> { Deliveries.rows().read_only() }

pub fn deliveries_for(_: Driver, permit: Permit) -> Editable<Deliveries> {
  Deliveries.rows().restrict_to("site_id = {permit.tank.id}")
}

pub fn deliveries_to_mend(_: Operator, permit: Permit) -> Editable<Deliveries> {
  Deliveries.rows().restrict_to("site_id = {permit.tank.id}")
}

pub type Logs {}
Logs is tables.Shared { name = "generator_log" }

pub fn logs() -> sql.Rows<Logs> { Logs.rows().read_only() }

pub fn logs_for(_: Operator, permit: Permit) -> Editable<Logs> {
  Logs.rows().restrict_to("site_id = {permit.tank.id}")
}

pub type GridChanges {}
GridChanges is tables.Shared { name = "grid_change" }

pub fn grid_changes() -> sql.Rows<GridChanges> { GridChanges.rows().read_only() }

// package.stet lets only grid.stet call these two.
pub fn grid_changes_for(_: Operator) -> Editable<GridChanges> { GridChanges.rows() }
pub fn sites_to_switch(_: Operator) -> Editable<Sites> { Sites.rows() }

pub type Links {}
Links is tables.Shared { name = "relay_link" }

pub fn links() -> sql.Rows<Links> { Links.rows().read_only() }
pub fn links_for(_: Operator) -> Editable<Links> { Links.rows() }

pub type Tankers {}

Tankers is tables.Shared {
  name = "tanker"
  fixed = ["capacity_liters"]
}

pub Tankers is row_ids.Table {
  Key = Int
  fn column() -> row_ids.Column { Tankers.whole().ids_in("id") }
}

pub fn tankers() -> sql.Rows<Tankers> { Tankers.rows().read_only() }
pub fn tankers_for(_: Operator) -> Editable<Tankers> { Tankers.rows() }

pub type Plans {}
Plans is tables.Shared { name = "plan" }

pub fn plans() -> sql.Rows<Plans> { Plans.rows().read_only() }
pub fn plans_for(_: Operator) -> Editable<Plans> { Plans.rows() }

// Despite its name, this table has both of a plan's lists.
pub type Listings {}
Listings is tables.Shared { name = "unreached" }

pub fn listings() -> sql.Rows<Listings> { Listings.rows().read_only() }
pub fn listings_for(_: Operator) -> Editable<Listings> { Listings.rows() }

pub type Runs {}
Runs is tables.Shared { name = "run" }

pub fn runs() -> sql.Rows<Runs> { Runs.rows().read_only() }
pub fn runs_to_plan(_: Operator) -> Editable<Runs> { Runs.rows() }
pub fn runs_to_drive(_: Driver) -> Editable<Runs> { Runs.rows() }

pub type Stops {}
Stops is tables.Shared { name = "stop" }

pub fn stops() -> sql.Rows<Stops> { Stops.rows().read_only() }
pub fn stops_to_plan(_: Operator) -> Editable<Stops> { Stops.rows() }
pub fn stops_to_drive(_: Driver) -> Editable<Stops> { Stops.rows() }
