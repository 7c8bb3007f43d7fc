// Helpers that build a site's history, with times in hours.
import ./history { GridChange, Period, Report }
import ./units { Liters, Load, PositiveLiters, hour }

pub fn at_hour(hours: Int) -> Moment { Moment.from_seconds(hours * hour) }

pub fn logged(from: Int, until: Int, load_percent: Load) -> Period {
  Period { started_at: at_hour(from), ended_at: at_hour(until), load_percent }
}

pub fn dipped(hours: Int, liters: Liters) -> Report {
  Report { at: at_hour(hours), fuel: :reading(liters) }
}

pub fn delivered(hours: Int, liters: PositiveLiters) -> Report {
  Report { at: at_hour(hours), fuel: :delivery(liters) }
}

pub fn grid_on(hours: Int) -> GridChange { GridChange { at: at_hour(hours), has_grid_power: true } }

pub fn grid_off(hours: Int) -> GridChange {
  GridChange { at: at_hour(hours), has_grid_power: false }
}
