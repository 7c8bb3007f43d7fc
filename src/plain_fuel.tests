// A slow, plain version of the estimates, written from the rules in README.md and NOTES.md. It uses
// none of the code that it checks, so keep the two apart. Every time in a history has to be a whole
// number of ticks.
import ./history { GridChange, Period, Report }

const tick = 5m

// A liter, in the fuel that 0.01 liters an hour burns in a second at a 400th of full effort.
const liter = 100 * 3600 * 400

// A rate is in hundredths of a liter an hour.
pub data Site {
  tank: Int,
  rated: Int,
  logs: List<Period> = [],
  reports: List<Report> = [],
  grid: List<GridChange> = [],
}

pub data Rates { slowest: Int, fastest: Int, samples: Int }

fn effort(load_percent: Int) -> Int {
  if load_percent == 0 { 0 } else { 100 + 300 * load_percent / 100 }
}

pub fn Site.is_on_grid(self, at: Moment) -> Bool {
  @grid.filter(change => change.at <= at).max_by(change => change.at)?.has_grid_power else false
}

pub fn Site.log_at(self, at: Moment) -> Period? {
  @logs.first_where(log => log.started_at <= at < log.ended_at)
}

fn Site.load_at(self, at: Moment) -> Int? {
  if @log_at(at) is some(log) { return log.load_percent }
  if @is_on_grid(at) { 0 } else { none }
}

// The first that's known of the generator, if anything is.
pub fn Site.first_known(self) -> Moment? {
  on_grid = @grid.filter(change => change.has_grid_power).map(change => change.at)
  (@logs.map(log => log.started_at) + @reports.map(report => report.at) + on_grid).min()
}

// The site as it was known just before `at`.
pub fn Site.before(self, at: Moment) -> Site {
  Site {
    ..self,
    logs: @logs
      .filter(log => log.started_at < at)
      .map(log => Period { ..log, ended_at: min(log.ended_at, at) }),
    reports: @reports.filter(report => report.at < at),
    grid: @grid.filter(change => change.at < at),
  }
}

// ## The burn rate

// The reports in order, without the readings that were corrected.
pub fn Site.standing_reports(self) -> List<Report> {
  sorted = @reports.sorted_by(report => report.at)
  sorted.filter(report => {
    next = sorted.first_where(other => other.at > report.at) else return true
    not (report.fuel is :reading(_) and next.fuel is :reading(_) and next.at <= report.at + 10m)
  })
}

fn Site.rates_from(self, samples: [(Int, Int)]) -> Rates {
  last = samples.last_items(3)
  ends = last.flat_map(((a, b)) => [a, b]) + if last.size < 2 { [@rated] } else { [] }
  margin = if last.is_empty() { 25 } else { 10 }
  Rates {
    slowest: ends.sorted()[0] * (100 - margin) / 100,
    fastest: (ends.sorted()[ends.size - 1] * (100 + margin)).ceil_div(100),
    samples: last.size,
  }
}

// The effort times seconds, the seconds of running, and the seconds that nobody logged.
fn Site.work_between(self, from: Moment, until: Moment) -> (Int, Int, Int) {
  var work = 0, running = 0, unlogged = 0, at = from
  while at < until {
    match @load_at(at) {
      some(load) => {
        work += effort(load) * tick.seconds()
        if load > 0 { running += tick.seconds() }
      }
      none => unlogged += tick.seconds()
    }

    at += tick
  }

  (work, running, unlogged)
}

fn Site.delivered_between(self, from: Moment, until: Moment) -> Int {
  @reports.sum(report => {
    if report.fuel is :delivery(liters) and from < report.at < until { Int(liters) } else { 0 }
  })
}

// The sample began with `liters` in the tank.
fn Site.may_have_run_dry(self, from: Moment, until: Moment, liters: Int, burned: Int) -> Bool {
  (work, running, _) = @work_between(from, until)
  @reports.any(report => {
    if not (report.fuel is :delivery(_) and from < report.at < until) { return false }
    (work_before, running_before, _) = @work_between(from, report.at)

    // This is in liters times `work`, so that nothing is rounded.
    left = (liters + @delivered_between(from, report.at)) * work - burned * work_before
    left * 20 < @tank * work and running_before * 10 > running
  })
}

pub fn Site.rates(self) -> Rates {
  dips = @standing_reports().filter_map(report => match report.fuel {
    :reading(liters) => some((report.at, Int(liters)))
    :delivery(_) => none
  })

  used = dips.last_items(50)
  var samples = List<(Int, Int)>(), start = used.first() else return @rates_from([])
  for index, (at, left) in used[1..] {
    rise = left - used[index].1 - @delivered_between(used[index].0, at)
    burned = start.1 - left + @delivered_between(start.0, at)
    (work, running, unlogged) = @work_between(start.0, at)
    is_sound = burned >= 0 and rise * 100 <= @tank and unlogged * 10 <= running
    is_long = running >= 6 * 3600 and burned * 20 >= @tank

    // A stretch that's only too short goes on to the next reading.
    if is_sound and not is_long and left > 0 { continue }
    can_only_raise = left == 0 or @may_have_run_dry(start.0, at, start.1, burned)
    start = (at, left)
    if not (is_sound and is_long) { continue }

    (slowest, fastest) = (burned * liter / (work + unlogged * 400), (burned * liter).ceil_div(work))
    if slowest < 10 or fastest > 100_000 { continue }
    if not can_only_raise or slowest > @rates_from(samples).fastest {
      samples.push((slowest, fastest))
    }
  }

  @rates_from(samples)
}

// ## The level

// The lightest and the heaviest that the load may be when nobody logs it.
fn Site.usual_loads(self) -> (Int, Int) {
  runs = @logs.filter(log => log.load_percent > 0)
  end = runs.map(log => log.ended_at).max() else return (1, 100)
  var ticks = List<Int>()
  for run in runs {
    var at = run.started_at
    while at < run.ended_at {
      if end - at <= 7 * 24h { ticks.push(run.load_percent) }
      at += tick
    }
  }

  if tick * ticks.size < 6h { return (1, 100) }
  (ticks.sorted()[0], ticks.sorted()[ticks.size - 1])
}

// One end of the range: the fuel at `until`, and when it runs dry, or last did.
fn Site.follow(self, until: Moment, is_worst: Bool) -> (Int, Moment) {
  rates = @rates()
  rate = if is_worst { rates.fastest } else { rates.slowest }
  (lightest, heaviest) = @usual_loads()
  usual_load = if is_worst { heaviest } else { lightest }

  var at = @first_known() else until
  var level = if is_worst { 0 } else { @tank * liter }, emptied_at = at
  loop {
    if @reports.first_where(report => report.at == at) is some(report) {
      level = min(@tank * liter, match report.fuel {
        :reading(liters) => liters * liter
        :delivery(liters) => level + liters * liter
      })

      emptied_at = at
    }

    if at >= until { break }
    flow = rate * effort(@load_at(at) else usual_load)
    if 0 < level <= flow * tick.seconds() { emptied_at = at + 1s * (level / flow) }
    level = max(level - flow * tick.seconds(), 0)
    at += tick
  }

  (level, if level == 0 { emptied_at } else { until + 1s * (level / (rate * effort(usual_load))) })
}

// The least and the most that's left. `now` mustn't be before any log or report.
pub fn Site.liters_at(self, now: Moment) -> (Int, Int) {
  (@follow(now, true).0 / liter, @follow(now, false).0.ceil_div(liter))
}

// The earliest and the latest, or none for a site on the grid.
pub fn Site.dry_times(self, now: Moment) -> (Moment, Moment)? {
  if @is_on_grid(now) { return none }
  losses = @grid.filter(change => not change.has_grid_power and @is_on_grid(change.at - tick))
  (earliest, latest) = (@follow(now, true).1, @follow(now, false).1)
  lost_at = losses.map(change => change.at).max() else return (earliest, latest)
  (max(earliest, lost_at), max(latest, lost_at))
}
