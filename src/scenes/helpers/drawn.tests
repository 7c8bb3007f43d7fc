// The values and steps that are drawn at random in more than one file of scenes.
import ./fleet_api { finish, load, make_plan, pump, runs_where }

pub type Tenths = Int where 1 <= it <= 10
pub type Slip = Int where -3 <= it <= 3  // In hundreds of liters.
pub type Pause = Int where 0 <= it <= 6  // In hours.
pub type HalfHours = Int where 0 <= it <= 5
pub type DatabaseCalls = Int where 0 <= it <= 22  // A plan makes about that many.
pub type Tower = Int where 0 <= it < 5            // One of a scene's five sites.
pub type SiteIndex = Int where 0 <= it <= 3       // One of a scene's four sites.
pub type TankerId = Int where 1 <= it <= 2
pub type EntryIndex = Int where 0 <= it <= 3  // Which log or delivery.
pub type GridNews = power_on | loss | loss_until(Tenths)

// Delivers at the next stop of the tanker's run, or finishes that, or loads one. A driver who skips
// takes the last stop or run in place of the next. Returns the run, if it was loaded or delivered
// from.
pub fn drive_on(tanker_id: Int, skips: Bool) -> Int? {
  if runs_where("tanker_id={tanker_id}&status=underway") is [out] {
    id = out.id
    left = out.stops.filter(stop => not stop.is_done)
    if (if skips { left.last() } else { left.first() }) is some(stop) {
      expect pump(id, stop.site_id, stop.liters).status() == 201
      return id
    }

    expect finish(id).status() == 200
    return none
  }

  planned = runs_where("tanker_id={tanker_id}&status=planned")
  run = (try if skips { planned.last() } else { planned.first() })
  expect load(run.id, run.loaded_liters).status() == 200
  run.id
}

pub type DriveOrPlan = drive(TankerId) | skip(TankerId) | plan_again

// Returns the run that was loaded or delivered from, if any.
pub fn DriveOrPlan.make(self) -> Int? {
  match self {
    :drive(tanker_id) => drive_on(tanker_id, false)
    :skip(tanker_id) => drive_on(tanker_id, true)
    :plan_again => {
      expect make_plan().status() == 201
      none
    }
  }
}
