// Puts what was logged and reported about one site in the order that it happened.
import json { Json }
import sql { Row }
import ./units { Liters, Load, PositiveLiters, RunningLoad, Seconds }

// A stretch of time that an operator has logged.
pub data Period { started_at: Moment, ended_at: Moment, load_percent: Load }
pub Period is Json
pub Period is Row

pub type Fuel = reading(Liters) | delivery(PositiveLiters)
pub data Report { at: Moment, fuel: Fuel }

pub type Activity = unlogged | off | running(RunningLoad)

// A generator did one thing from `from` to `until`, and at the end someone may have made a report.
pub data Span { from: Seconds, until: Seconds, activity: Activity, report: Fuel? }

type Change = switch_to(Activity) | report(Fuel)

// The periods mustn't overlap. Each span begins where the last one ended.
pub fn spans(periods: [Period], reports: [Report]) -> List<Span> {
  var changes = List<(Moment, Change)>()

  // The sort is stable, so a period's end stays before the start of one that follows at once.
  for period in periods.sorted_by(each => each.started_at) {
    activity: Activity = if period.load_percent == 0 { :off } else { :running(period.load_percent) }
    changes.push((period.started_at, :switch_to(activity)))
    changes.push((period.ended_at, :switch_to(:unlogged)))
  }

  for report in reports { changes.push((report.at, :report(report.fuel))) }
  changes.sort_by(((at, _)) => at)

  (start, _) = changes.first() else return []
  var found = List<Span>(), from = start.seconds(), current = Activity.unlogged
  for (at, change) in changes {
    var span = Span { from, until: at.seconds(), activity: current, report: none }
    match change {
      :switch_to(activity) => current = activity
      :report(fuel) => span.report = fuel
    }

    from = span.until
    if span.until > span.from or span.report is not none { found.push(span) }
  }

  found
}
