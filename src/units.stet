// The quantities that the service works with, and the range of each.

pub type Name = Text where 1 <= it.char_count() <= 100

pub type Latitude = F64 where -90.0 <= it <= 90.0
pub type Longitude = F64 where -180.0 <= it <= 180.0

// In kilometers an hour.
pub type Speed = Int where 1 <= it <= 150

pub const max_liters = 100_000

pub type Liters = Int where 0 <= it <= max_liters
pub type PositiveLiters = Int where 1 <= it <= max_liters

pub type LitersPerHour = Decimal(2)

// What a generator burns at full load.
pub type BurnRate = LitersPerHour where 0.1 <= it <= 1000

// Estimates and plans count time in whole seconds. A point in time is counted from 1970.
pub type Seconds = Int

// The first whole second that isn't before `at`.
pub fn seconds_up(at: Moment) -> Seconds { at.micros().ceil_div(1_000_000) }

pub const minute = 60
pub const hour = 3600

// They count fuel in drops, which are so small that a generator burns a whole number of them each
// second, at any rate (in hundredths of a liter an hour) and any load (in 400ths of full effort).
// So no rounding builds up.
pub const full_effort = 400
pub const drops_per_liter = 100 * full_effort * hour

pub type Drops = Int where 0 <= it <= max_liters * drops_per_liter

// Drops per second.
pub type Flow = Int where it >= 1

// A generator's load in percent, where 0 means that it's off.
pub type Load = Int where 0 <= it <= 100
pub type RunningLoad = Int where 1 <= it <= 100

// A diesel generator burns about a quarter of its full rate just to turn, and the rest in
// proportion to its load.
pub fn effort(load: RunningLoad) -> Int { 100 + 3 * load }
