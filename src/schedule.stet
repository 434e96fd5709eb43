// Plays the works through, a day at a time.
import time { Date }
import ./booking { Planner }
import ./crew
import ./progress {
  Progress, all_dates_have_come, are_still_needed, can_all_finish, fit_together, has_moved_on,
  have_bays, is_ready, is_set,
}
import ./promises
import ./scaffold { Cell, Scaffold, Towers }
import ./site { Site }

part proofs/schedule

pub data Day {
  date: Date,
  morning: Scaffold,
  evening: Scaffold,
  working: List<Size>,  // These are the positions of the stages that run all day.
}

// Lists the bays that came down, from the top and then from the left. That order is safe to follow,
// but it isn't the one that the crew chose them in.
pub fn Day.struck(self) -> List<Cell> {
  @morning.towers.bays_not_in(@evening.towers).sorted_by(bay => -bay.level)
}

// Lists the bays that went up, from the ground and then from the left.
pub fn Day.raised(self) -> List<Cell> {
  @evening.towers.bays_not_in(@morning.towers).sorted_by(bay => bay.level)
}

// This would be the number of the day after the last of the year 9999.
const end_of_calendar = 2_932_897

// The works may last this many calendar days, with the site's start as the first.
const max_days = 3650

pub data PastCalendar {}

pub PastCalendar is Shown {
  fn text(self) -> Text { "the works would run past the year 9999" }
}

// A job's date that lies past the limit is probably mistyped.
pub data TooLong { late_job: LateJob? }
pub data LateJob { name: Text, date: Date }

pub TooLong is Shown {
  fn text(self) -> Text {
    refusal = "the works would last more than {max_days.with_commas()} days"
    job = @late_job else return refusal
    "{refusal}: '{job.name}' can't begin before {job.date}"
  }
}

// Lists every day, from the site's start until the last bay is down.
pub fn make(site: Site) -> List<Day> {
  claim if succeeds { promises.are_kept(site, result) }

  // The works never stall. They end by their deadline, unless the limit or the calendar ends first.
  claim terminates
  claim never panics
  spec start = site.calendar.start.day_number()
  claim if succeeds {
    site.calendar.worked_before(start + result.size) <= promises.deadline(site)
  }

  claim if fails PastCalendar(_) {
    end_of_calendar < start + 3650
      and site.calendar.worked_before(end_of_calendar) <= promises.deadline(site)
  }

  claim if fails TooLong(refusal) {
    start + 3650 <= end_of_calendar
      and site.calendar.worked_before(start + 3650) <= promises.deadline(site)
      and promises.is_first_late_job(site, refusal.late_job)
  }

  planner = Planner.new(site)
  var progress = Progress.new(site)
  var scaffold = Scaffold.new(site.front.width, site.stock)
  var days = List<Day>(), date = site.calendar.start
  proof starts_at_the_deadline(site, progress, scaffold.towers)
  loop {
    decreases end_of_calendar - date.day_number()
    invariant days.size < max_days
    invariant every at, day in days { promises.hold_on(site, days[..at], day) }

    // Each day picks up where the last left off, which is all that `play_day` asks.
    invariant promises.comes_next(site, days, date, scaffold)
      and is_up_to_date(site, days, progress, scaffold)
      and has_last_work(site, days, progress)
      and is_on_course(site, progress, scaffold, date.day_number())
      and not is_finished(progress, scaffold.towers)

    spec earlier = days
    day = play_day(site, planner, days, date, edit progress, edit scaffold)
    days.push(day)
    prove days[..earlier.size] == earlier
    if is_finished(progress, scaffold.towers) { return days }
    if days.size == max_days { fail TooLong { late_job: first_job_after(site, date) } }
    date = date.plus_days(1) else fail PastCalendar {}
  }
}

fn first_job_after(site: Site, last_day: Date) -> LateJob? {
  job = try site.jobs.first_where(each => each.not_before > last_day)
  LateJob { name: job.name, date: job.not_before }
}

fn is_finished(progress: Progress, standing: Towers) -> Bool {
  standing.is_bare() and progress.days_left.all(left => left == 0)
}

// On the morning of the day numbered `today`, the doorways are clear and the works can still end by
// their deadline.
spec fn is_on_course(site: Site, progress: Progress, scaffold: Scaffold, today: Int) -> Bool {
  scaffold.stock == site.stock
    and scaffold.towers.heights.size == site.front.width
    and promises.leaves_doorways_clear(site, scaffold.towers)
    and progress.can_go_on(site, scaffold.towers)
    and today >= site.calendar.start.day_number()
    and progress.days_worked == site.calendar.worked_before(today)
    and progress.days_worked + days_to_go(site, progress, scaffold.towers)
      <= promises.deadline(site)
}

// `progress` agrees with the days so far, and each stage that's under way has all it needs to go
// on.
spec fn is_up_to_date(site: Site, days: [Day], progress: Progress, scaffold: Scaffold) -> Bool {
  progress.days_left.size == site.stages.size and every id, stage in site.stages {
    progress.days_left[id] == stage.days - promises.days_done(days, id)
      and if 0 < progress.days_left[id] < stage.days {
        progress.booked.has(id)
          and scaffold.towers.includes(stage.access.bays)
          and stage.not_before.day_number() <= site.calendar.start.day_number() + days.size
          and every first in stage.after { progress.days_left.get(first) == 0 }
      }
  }
}

spec fn has_last_work(site: Site, days: [Day], progress: Progress) -> Bool {
  progress.last_work.size == site.front.width
    and every column, date in progress.last_work { date == promises.last_work(site, days, column) }
}

// `_earlier` is only for the claims, as each promise is about a day and those before it.
fn play_day(
  site: Site,
  planner: Planner,
  _earlier: [Day],
  date: Date,
  edit progress: Progress,
  edit scaffold: Scaffold,
) -> Day {
  proved require promises.comes_next(site, _earlier, date, scaffold)
  proved require is_up_to_date(site, _earlier, progress, scaffold)
  proved require has_last_work(site, _earlier, progress)
  proved require planner.is_for(site) and not is_finished(progress, scaffold.towers)
  proved require is_on_course(site, progress, scaffold, date.day_number())
  claim is_on_course(site, progress, scaffold, date.day_number() + 1)
  claim result.date == date and result.evening == scaffold
  claim promises.hold_on(site, _earlier, result)
  claim is_up_to_date(site, _earlier + [result], progress, scaffold)
  claim has_last_work(site, _earlier + [result], progress)
  claim if is_finished(progress, scaffold.towers) { not result.morning.towers.is_bare() }

  morning = scaffold
  if not site.calendar.is_worked(date) {
    return Day { date, morning, evening: morning, working: [] }
  }

  working = work_day(site, planner, date, edit progress, edit scaffold)
  proof no_stage_runs_on_a_bare_front(site, morning.towers)
  Day { date, morning, evening: scaffold, working }
}

// Returns the stages that ran.
fn work_day(
  site: Site,
  planner: Planner,
  date: Date,
  edit progress: Progress,
  edit scaffold: Scaffold,
) -> List<Size> {
  proved require planner.is_for(site) and not is_finished(progress, scaffold.towers)
  proved require is_on_course(site, progress, scaffold, date.day_number())
    and site.calendar.is_worked(date)
  proved require progress.last_work.size == site.front.width
  claim never panics
  claim is_on_course(site, progress, scaffold, date.day_number() + 1)
  claim progress.days_left.size == site.stages.size and scaffold.stock == old scaffold.stock
  claim crew.bays_moved(old scaffold.towers, scaffold.towers) <= site.bays_per_day
  claim every id, left in progress.days_left {
    left == (old progress).days_left[id] - if result.has(id) { 1 } else { 0 }
  }

  // A stage runs exactly if it's ready.
  claim every id, stage in site.stages {
    result.has(id)
      == ((old progress).days_left[id] > 0
        and is_ready(stage, old progress, date, old scaffold.towers))
  }

  claim every id, stage in site.stages {
    if result.has(id) {
      scaffold.towers.includes(stage.access.bays)
        and (progress.booked.has(id) or progress.days_left[id] == 0)
    }
  }

  claim is_noted(site, result, date, old progress.last_work, progress.last_work)
  claim clears_in_order(
    site,
    old progress.days_left,
    progress.last_work,
    old scaffold.towers,
    scaffold.towers,
  )

  orders = planner.book(site, date, edit progress, scaffold.towers)

  // Booking never puts the deadline further off.
  prove days_to_go(site, progress, scaffold.towers)
      <= days_to_go(site, old progress, scaffold.towers) by {
    booking_adds_nothing(
      site,
      progress.days_left,
      old progress.booked,
      progress.booked,
      scaffold.towers,
    )
  }

  working = progress.ready_stages(site, progress.booked, date, scaffold.towers)
  note_work(site, working, date, edit progress.last_work)
  spec booked = progress
  spec morning = scaffold
  crew.work_shift(edit scaffold, orders, progress.last_work, site.bays_per_day)
  proof unneeded_bays_are_spare(site, booked, orders, morning.towers, scaffold.towers)
  progress.count_day(working)
  proof still_can_go_on(site, booked, morning.towers, progress, scaffold.towers)
  proof each_working_day_counts(site, date, orders, booked, morning, progress, scaffold.towers)
  working
}

// Work counts where its stage's bays stand, which needn't be the columns of its sections.
fn note_work(site: Site, working: [Size], date: Date, edit last_work: List<Date>) {
  proved require last_work.size == site.front.width
    and every id in working { id < site.stages.size }
  claim never panics
  claim is_noted(site, working, date, old last_work, last_work)

  for at, id in working {
    invariant is_noted(site, working[..at], date, old last_work, last_work)

    for column, height in site.stages[id].access.bays.heights {
      if height > 0 { last_work[column] = date }
    }
  }
}
