// Puts what was logged and reported about one site in the order that it happened.
import json { Json }
import sql { Row }
import ./units { Liters, Load, PositiveLiters, RunningLoad, Seconds }

// A stretch of time that an operator has logged.
pub data Period { started_at: Moment, ended_at: Moment, load_percent: Load }
pub Period is Json
pub Period is Row

pub type Fuel = reading(Liters) | delivery(PositiveLiters)
pub data Report { at: Moment, fuel: Fuel }

// The grid came back or was lost. That holds until the site's next change.
pub data GridChange { at: Moment, has_grid_power: Bool }
pub GridChange is Row

// The changes that altered anything, in order. Before the first, a site is on its generator.
pub fn grid_switches(grid: [GridChange]) -> List<GridChange> {
  var switches = List<GridChange>()
  for change in grid.sorted_by(each => each.at) {
    if change.has_grid_power != (switches.last()?.has_grid_power else false) {
      switches.push(change)
    }
  }

  switches
}

pub type Activity = unlogged | off | running(RunningLoad)

// A generator did one thing from `from` to `until`, and at the end someone may have made a report.
pub data Span { from: Seconds, until: Seconds, activity: Activity, report: Fuel? }

type Event = switch_to(Activity) | grid(has_power: Bool) | report(Fuel)

// The periods mustn't overlap. Each span begins where the last one ended.
pub fn spans(periods: [Period], reports: [Report], grid: [GridChange] = []) -> List<Span> {
  var events = List<(Moment, Event)>()

  // The sort is stable, so a period's end stays before the start of one that follows at once.
  for period in periods.sorted_by(each => each.started_at) {
    activity: Activity = if period.load_percent == 0 { :off } else { :running(period.load_percent) }
    events.push((period.started_at, :switch_to(activity)))
    events.push((period.ended_at, :switch_to(:unlogged)))
  }

  for switch in grid_switches(grid) { events.push((switch.at, :grid(switch.has_grid_power))) }
  for report in reports { events.push((report.at, :report(report.fuel))) }
  events.sort_by(((at, _)) => at)

  (start, _) = events.first() else return []
  var found = List<Span>(), from = start.seconds(), current = Activity.unlogged
  var is_on_grid = false
  for (at, event) in events {
    var span = Span { from, until: at.seconds(), activity: current, report: none }

    // A log wins over the grid, since generators have test runs.
    if is_on_grid and current is :unlogged { span.activity = :off }
    match event {
      :switch_to(activity) => current = activity
      :grid(has_power) => is_on_grid = has_power
      :report(fuel) => span.report = fuel
    }

    from = span.until
    if span.until > span.from or span.report is not none { found.push(span) }
  }

  found
}
