// Refusals that several routes share, of liters and times that can't be true.
import error
import server/db { Tx }
import ./access
import ./tanks { Tank }
import ./units { Liters }

pub fn bad_field(field: Str, why: error.Sentence) -> error.Error {
  error.with_field(error.bad_request(why), field)
}

pub fn check_fits(tank: Tank, liters: Liters) {
  if liters > tank.tank_liters { fail bad_field("liters", "is more than the tank holds") }
}

// Times before 2000 are taken for a device whose clock was never set.
pub const oldest = Moment.from_seconds(946_684_800)

pub fn check_past(field: Str, at: Moment) {
  if not (oldest <= at <= Clock.now()) {
    fail bad_field(field, "must be between the year 2000 and now")
  }
}

// Returns the time of a new reading or delivery. Two at one instant would have no order, and are
// most likely one that was sent twice.
pub fn report_time(edit tx: Tx, tank: Tank, given: Moment?) -> Moment {
  at = given else Clock.now()
  check_past("at", at)
  twins = tx.all<Int>("""
    select id from {access.readings()} where site_id = {tank.id} and at = {at}
    union all
    select id from {access.deliveries()} where site_id = {tank.id} and at = {at}
    """)
  if not twins.is_empty() {
    fail error.conflict("this site has another report at that instant", code: "time_taken")
  }

  at
}
