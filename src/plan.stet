// A site with its schedule, and the questions that the reports and pictures ask of them. Days are
// numbered by their position in the schedule.
import ./promises
import ./scaffold { Cell, poles_standing }
import ./schedule { Day }
import ./site { Site }

// Both ends are included.
pub data Period { first: Size, last: Size } where first <= last

pub fn Period.has(self, day: Int) -> Bool { @first <= day <= @last }

pub fn Period.length(self) -> Int { @last - @first + 1 }

pub type Plan {
  pub readonly site: Site,
  pub readonly days: List<Day>,
  // For each stage, these are the days on which it runs.
  pub readonly stage_days: List<List<Size>>,
}
  // Whatever is printed or drawn comes from a schedule that keeps the rules.
  claim promises.are_kept(@site, @days)
  claim every at, day in @days { promises.order_is_kept(@site, @days[..at], day) }
  claim every at, day in @days { promises.columns_are_ready(@site, @days[..at], day) }
  claim @stage_days.size == @site.stages.size
  claim every id, run in @stage_days { lists_days_of(run, @days, id) }

spec fn lists_days_of(run: [Size], days: [Day], id: Size) -> Bool {
  (every at in run { at < days.size and days[at].working.has(id) })
    and (every at, day in days {
      if day.working.has(id) { run.has(at) }
    })
    and every later in 0..run.size {
      every earlier in 0..later { run[earlier] <= run[later] }
    }
}

pub fn Plan.new(take site: Site) -> Plan {
  claim if succeeds { identical(result.site, site) }

  days = schedule.make(site)
  proof promises.order_is_passed_on(site, days, days.size)
  prove every at, day in days { promises.columns_are_ready(site, days[..at], day) } by {
    promises.order_keeps_columns(site, days[..at], day)
  }

  stage_days = days_by_stage(days, site.stages.size)
  Plan { site, days, stage_days }
}

fn days_by_stage(days: [Day], stage_count: Size) -> List<List<Size>> {
  claim result.size == stage_count and every id, run in result { lists_days_of(run, days, id) }

  var stage_days = List.filled(stage_count, List<Size>())
  for at, day in days {
    for done, id in day.working {
      invariant stage_days.size == stage_count and every each, run in stage_days {
        (every when in run { when <= at and days[when].working.has(each) })
          and (every when in 0..at {
            if days[when].working.has(each) { run.has(when) }
          })
          and (if day.working[..done].has(each) { run.has(at) })
          and every later in 0..run.size {
            every earlier in 0..later { run[earlier] <= run[later] }
          }
      }

      stage_days[id].push(at)
    }
  }

  stage_days
}

pub fn Plan.stage_period(self, id: Size) -> Period {
  claim result.last < @days.size
    and @days[result.first].working.has(id)
    and @days[result.last].working.has(id)
  claim every at, day in @days {
    if day.working.has(id) { result.first <= at <= result.last }
  }

  days = @stage_days[id]
  Period { first: days[0], last: days[days.size - 1] }
}

// A job may pause between its stages, and its period includes those days.
pub fn Plan.job_period(self, job: Size) -> Period {
  claim result.last < @days.size
    and @is_at_work(job, result.first)
    and @is_at_work(job, result.last)
  claim every at in 0..@days.size {
    if @is_at_work(job, at) { result.first <= at <= result.last }
  }

  stages = @site.job_stages[job]
  var whole = @stage_period(stages[0])
  for done, id in stages {
    invariant whole.last < @days.size
      and @is_at_work(job, whole.first)
      and @is_at_work(job, whole.last)
    invariant every each in stages[..done] {
      every at, day in @days {
        if day.working.has(each) { whole.first <= at <= whole.last }
      }
    }

    own = @stage_period(id)
    whole = Period { first: min(whole.first, own.first), last: max(whole.last, own.last) }
  }

  whole
}

pub spec fn Plan.is_at_work(self, job: Size, at: Int) -> Bool {
  @days.get(at) is some(day)
    and any id, stage in @site.stages { stage.job == job and day.working.has(id) }
}

// A stage spreads its days evenly over its sections. This is the day that finishes the one at `at`.
pub fn Plan.finish_day(self, id: Size, at: Size) -> Size {
  stage = @site.stages[id]
  @stage_days[id][((at + 1) * stage.days).ceil_div(stage.access.sections.size) - 1]
}

// The sections that a stage works on during one of its days. There's always at least one.
pub fn Plan.sections_worked(self, id: Size, day: Size) -> [Cell] {
  stage = @site.stages[id]
  done = @stage_days[id].partition_point(each => each < day)
  count = stage.access.sections.size
  stage.access.sections[done * count / stage.days..((done + 1) * count).ceil_div(stage.days)]
}

// The periods hold just the days that are marked. They're in order, with a gap after each, and
// their lengths add up to the number of those days.
pub spec fn are_runs_of(periods: [Period], marks: [Bool]) -> Bool {
  (every at, is_marked in marks {
    is_marked == any period in periods { period.first <= at <= period.last }
  })
    and (every period in periods { period.last < marks.size })
    and (every next in 1..periods.size { periods[next - 1].last + 1 < periods[next].first })
    and periods.sum(period => period.last - period.first + 1) == marks.count(is_marked => is_marked)
}

// The days on which a bay stands anywhere, with the day that it goes up and the day that it comes
// down.
pub fn Plan.front_wrapped(self) -> List<Period> {
  claim are_runs_of(result, @days.map(day => {
    any height in day.morning.towers.heights + day.evening.towers.heights { height > 0 }
  }))

  @periods(day => not day.morning.towers.is_bare() or not day.evening.towers.is_bare())
}

pub fn Plan.column_wrapped(self, column: Size) -> List<Period> {
  claim are_runs_of(result, @days.map(day => {
    day.morning.towers.height(column) > 0 or day.evening.towers.height(column) > 0
  }))

  foot = Cell { column, level: 0 }
  @periods(day => day.morning.towers.has(foot) or day.evening.towers.has(foot))
}

// Finds the unbroken runs of days that pass a test.
pub fn Plan.periods(self, is_included: fn(Day) -> Bool) -> List<Period> {
  claim are_runs_of(result, @days.map(day => is_included(day)))

  var periods = List<Period>()
  for at, day in @days {
    invariant are_runs_of(periods, @days[..at].map(each => is_included(each)))

    if not is_included(day) { continue }
    if edit periods.last() is some(latest) and latest.last == at - 1 {
      latest.last = at
    } else {
      periods.push(Period { first: at, last: at })
    }
  }

  periods
}

// The first day that ends with the most bays standing.
pub fn Plan.largest_day(self) -> Size {
  claim result < @days.size and every at, day in @days {
    bays = day.evening.towers.heights.sum()
    most = @days[result].evening.towers.heights.sum()
    if at < result { bays < most } else { bays <= most }
  }

  @days.find_min_by(day => -day.evening.towers.bay_count()) else panic("a schedule has days")
}

// The first day that ends with the most poles standing, if that's more than on the largest day.
// Bays that stand apart share no uprights, so fewer of them can take more poles.
pub fn Plan.peak_of_poles(self) -> Size? {
  spec on_largest = poles_standing(@days[@largest_day()].evening.towers)
  claim (result is none) == every day in @days { poles_standing(day.evening.towers) <= on_largest }
  claim if result is some(peak) {
    peak < @days.size and every at, day in @days {
      poles = poles_standing(day.evening.towers)
      most = poles_standing(@days[peak].evening.towers)
      if at < peak { poles < most } else { poles <= most }
    }
  }

  peak = @days.find_min_by(day => day.evening.yard) else panic("a schedule has days")
  if @days[peak].evening.yard < @days[@largest_day()].evening.yard { peak } else { none }
}
