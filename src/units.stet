// The quantities that come in with a request, and the range of each.

pub type Name = Text where 1 <= it.char_count() <= 100

pub type Latitude = F64 where -90.0 <= it <= 90.0
pub type Longitude = F64 where -180.0 <= it <= 180.0

pub const max_liters = 100_000

pub type PositiveLiters = Int where 1 <= it <= max_liters

pub type LitersPerHour = Decimal(2)

// What a generator burns at full load.
pub type BurnRate = LitersPerHour where 0.1 <= it <= 1000
