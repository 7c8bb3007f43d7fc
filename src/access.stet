// Who is calling, and which tables they may change. A statement takes each table from one of these
// functions, so a handler can't write to one without a caller who may.

import keys
import sql
import server/auth
import server/http { SignedIn }
import server/row_ids
import server/tables

// ## Callers

const admin_id: Str = "1"

// The admin's token is a setting.
pub fn sign_in(request: http.SignInRequest, admin_token: keys.Key) -> auth.SignIn<Text> {
  proof = auth.verify_key("ADMIN_TOKEN", request.bearer(), admin_token) catch e {
    return auth.key_unavailable(e)
  }

  auth.by_proof_lookup(proof, _ => :found(copy admin_id, 0))
}

// ## Tables
// The service is for one telecom, so no row has an owner.

type Editable<T> = sql.Writable<T, sql.Everyone>

pub type Sites {}
Sites is tables.Shared { name = "site" }

pub Sites is row_ids.Table {
  Key = Int
  fn column() -> row_ids.Column { Sites.whole().ids_in("id") }
}

pub fn sites_for(_: SignedIn<Text>) -> Editable<Sites> { Sites.rows() }
