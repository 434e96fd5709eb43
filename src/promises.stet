// The rules in NOTES.md, as they're proved of every schedule. That a bay has support is proved of
// any scaffold at all, in scaffold.stet.
import time { Date }
import ./access { has_platform_for }
import ./crew { bays_moved }
import ./scaffold { Cell, Scaffold, Towers, poles_standing }
import ./schedule { Day, LateJob }
import ./site { Site }
import ./staging { Stage }

pub spec fn are_kept(site: Site, days: [Day]) -> Bool {
  (every at, day in days { hold_on(site, days[..at], day) })
    and (every id, stage in site.stages { days_done(days, id) == stage.days })
    and days.size <= 3650
    and days.last() is some(last)
    and last.evening.towers.is_bare()
    and not last.morning.towers.is_bare()
}

// No stage runs before all that it has to wait for is finished, though it may list only some of
// those.
pub spec fn order_is_kept(site: Site, earlier: [Day], day: Day) -> Bool {
  every id, stage in site.stages {
    every first_id, first in site.stages {
      if day.working.has(id) and staging.has_to_wait(site.jobs, stage, first) {
        days_done(earlier, first_id) == first.days
      }
    }
  }
}

// No job works on a section until every job that comes first has finished its work in that column.
pub spec fn columns_are_ready(site: Site, earlier: [Day], day: Day) -> Bool {
  every id, stage in site.stages {
    every first_id, first in site.stages {
      if day.working.has(id)
          and staging.comes_first(site.jobs, first.job, stage.job)
          and staging.share_a_column(first, stage) {
        days_done(earlier, first_id) == first.days
      }
    }
  }
}

// A stage that's finished ran on an earlier day, so all that it had to wait for is finished too.
pub proof fn order_is_passed_on(site: Site, days: [Day], end: Int) {
  require are_kept(site, days), 0 <= end <= days.size
  claim every at, day in days[..end] { order_is_kept(site, days[..at], day) }
  claim every id, stage in site.stages {
    every first_id, first in site.stages {
      if days_done(days[..end], id) > 0 and staging.has_to_wait(site.jobs, stage, first) {
        days_done(days[..end], first_id) == first.days
      }
    }
  }

  if end > 0 {
    order_is_passed_on(site, days, end - 1)
    prove stages_wait_their_turn(site, days[..end - 1], days[end - 1])
    prove order_is_kept(site, days[..end - 1], days[end - 1])
  }
}

pub proof fn order_keeps_columns(site: Site, earlier: [Day], day: Day) {
  require order_is_kept(site, earlier, day)
  claim columns_are_ready(site, earlier, day)
}

// A refusal names the first job in the file whose date is past the 3,650th day, if there is one.
pub spec fn is_first_late_job(site: Site, named: LateJob?) -> Bool {
  limit = site.calendar.start.day_number() + 3650
  late = named else return every job in site.jobs { job.not_before.day_number() < limit }
  late.date.day_number() >= limit and any id, job in site.jobs {
    job.name == late.name
      and job.not_before == late.date
      and every earlier in site.jobs[..id] { earlier.not_before.day_number() < limit }
  }
}

// The works can't take more working days than this. It allows for waiting until every stage's date
// has come, and then doing the stages one at a time, with a whole day to raise each bay and one to
// strike it.
pub spec fn deadline(site: Site) -> Int {
  longest_wait(site, site.stages)
    + site.stages.sum(stage => stage.days + 2 * stage.access.bays.heights.sum())
}

// The working days before the last of these stages' dates.
pub spec fn longest_wait(site: Site, stages: [Stage]) -> Int {
  claim result >= 0 and every stage in stages {
    site.calendar.worked_before(stage.not_before.day_number()) <= result
  }

  last = stages.last() else return 0
  max(
    longest_wait(site, stages[..stages.size - 1]),
    site.calendar.worked_before(last.not_before.day_number()),
  )
}

pub spec fn hold_on(site: Site, earlier: [Day], day: Day) -> Bool {
  comes_next(site, earlier, day.date, day.morning)
    and platforms_are_in_reach(site, day)
    and poles_add_up(site, day)
    and doorways_stay_clear(site, day)
    and bays_in_use_stay(site, earlier, day)
    and stages_wait_their_turn(site, earlier, day)
    and begun_stages_carry_on(site, earlier, day)
    and no_stage_sits_out(site, earlier, day)
    and hours_are_kept(site, day)
    and finished_columns_go_first(site, earlier, day)
}

pub spec fn days_done(days: [Day], id: Size) -> Int { days.count(day => day.working.has(id)) }

// No date is skipped, and nothing changes overnight.
pub spec fn comes_next(site: Site, earlier: [Day], date: Date, morning: Scaffold) -> Bool {
  date.day_number() == site.calendar.start.day_number() + earlier.size
    and morning.stock == site.stock
    and if earlier.last() is some(last) {
      morning == last.evening
    } else {
      morning.towers.is_bare()
    }
}

pub spec fn platforms_are_in_reach(site: Site, day: Day) -> Bool {
  every id, stage in site.stages {
    if day.working.has(id) {
      every section in stage.access.sections {
        has_platform_for(day.morning.towers, section, stage.access.reach)
          and has_platform_for(day.evening.towers, section, stage.access.reach)
      }
    }
  }
}

pub spec fn doorways_stay_clear(site: Site, day: Day) -> Bool {
  leaves_doorways_clear(site, day.morning.towers)
    and leaves_doorways_clear(site, day.evening.towers)
}

pub spec fn leaves_doorways_clear(site: Site, towers: Towers) -> Bool {
  every column, is_doorway in site.pavement.is_doorway {
    if is_doorway { towers.height(column) == 0 }
  }
}

pub spec fn poles_add_up(site: Site, day: Day) -> Bool {
  poles_standing(day.evening.towers) + day.evening.yard == site.stock
}

// A stage depends on its bays from its first day to its last, and on the days off between.
pub spec fn bays_in_use_stay(site: Site, earlier: [Day], day: Day) -> Bool {
  every id, stage in site.stages {
    if day.working.has(id) or 0 < days_done(earlier, id) < stage.days {
      day.morning.towers.includes(stage.access.bays)
        and day.evening.towers.includes(stage.access.bays)
    }
  }
}

pub spec fn stages_wait_their_turn(site: Site, earlier: [Day], day: Day) -> Bool {
  every id, stage in site.stages {
    if day.working.has(id) {
      day.date >= stage.not_before and every first_id, first in site.stages {
        if stage.after.has(first_id) { days_done(earlier, first_id) == first.days }
      }
    }
  }
}

// Once a stage has begun, it runs on every working day until it's done.
pub spec fn begun_stages_carry_on(site: Site, earlier: [Day], day: Day) -> Bool {
  every id, stage in site.stages {
    if 0 < days_done(earlier, id) < stage.days and site.calendar.is_worked(day.date) {
      day.working.has(id)
    }
  }
}

// A stage runs on any working day on which its date has come, the stages before it are finished,
// and all its bays stand in the morning.
pub spec fn no_stage_sits_out(site: Site, earlier: [Day], day: Day) -> Bool {
  every id, stage in site.stages {
    if site.calendar.is_worked(day.date)
        and days_done(earlier, id) < stage.days
        and day.date >= stage.not_before
        and day.morning.towers.includes(stage.access.bays)
        and every first_id, first in site.stages {
          if stage.after.has(first_id) { days_done(earlier, first_id) == first.days }
        } {
      day.working.has(id)
    }
  }
}

pub spec fn hours_are_kept(site: Site, day: Day) -> Bool {
  if site.calendar.is_worked(day.date) {
    bays_moved(day.morning.towers, day.evening.towers) <= site.bays_per_day
  } else {
    day.evening == day.morning and day.working.is_empty()
  }
}

// A bay that no unfinished stage has is never passed over for one in a column whose work ended
// later. If they ended on the same day, the higher goes first, and then the one on the left.
pub spec fn finished_columns_go_first(site: Site, earlier: [Day], day: Day) -> Bool {
  every struck: Cell {
    every kept: Cell {
      if day.morning.towers.has(struck)
          and not day.evening.towers.has(struck)
          and day.evening.towers.has(kept)
          and is_done_with(site, earlier, kept) {
        (last_work(site, earlier + [day], struck.column), kept.level, struck.column)
          < (last_work(site, earlier + [day], kept.column), struck.level, kept.column)
      }
    }
  }
}

pub spec fn is_done_with(site: Site, earlier: [Day], bay: Cell) -> Bool {
  every id, stage in site.stages {
    if stage.access.bays.has(bay) { days_done(earlier, id) == stage.days }
  }
}

// The last day on which a stage ran that has a bay in this column. No stage runs on the site's
// start, so that stands for none.
pub spec fn last_work(site: Site, days: [Day], column: Int) -> Date {
  last = days.last() else return site.calendar.start
  if has_work_in(site, last.working, column) { return last.date }
  last_work(site, days[..days.size - 1], column)
}

pub spec fn has_work_in(site: Site, working: [Size], column: Int) -> Bool {
  any id, stage in site.stages { working.has(id) and stage.access.bays.height(column) > 0 }
}
