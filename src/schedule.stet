// Plays the works through, a day at a time.
import time { Date }
import ./booking { Planner, Progress }
import ./crew
import ./promises
import ./scaffold { Cell, Scaffold, Towers }
import ./site { Site }

pub data Day {
  date: Date,
  morning: Scaffold,
  evening: Scaffold,
  working: List<Size>,  // These are the positions of the jobs that run all day.
}

// Bays are struck from the top down.
pub fn Day.struck(self) -> List<Cell> {
  @morning.towers.bays_not_in(@evening.towers).sorted_by(bay => -bay.level)
}

// Bays are raised from the ground up.
pub fn Day.raised(self) -> List<Cell> {
  @evening.towers.bays_not_in(@morning.towers).sorted_by(bay => bay.level)
}

pub data PastCalendar {}

pub PastCalendar is Shown {
  fn text(self) -> Text { "the works would run past the year 9999" }
}

// Lists every day, from the site's start until the last bay is down.
pub fn make(site: Site) -> List<Day> {
  claim if succeeds { promises.are_kept(site, result) }

  planner = Planner.new(site)
  var progress = Progress {
    days_worked: 0,
    days_left: site.jobs.map(job => Size(job.days)),
    booked: [],
  }

  var scaffold = Scaffold.new(site.front.width, site.stock)
  var days = List<Day>(), date = site.calendar.start
  loop {
    invariant every at, day in days { promises.hold_on(site, days[..at], day) }

    // Each day picks up where the last left off, which is all that `play_day` asks.
    invariant promises.comes_next(site, days, date, scaffold)
      and is_up_to_date(site, days, progress, scaffold)

    spec earlier = days
    day = play_day(site, planner, days, date, edit progress, edit scaffold)
    days.push(day)
    prove days[..earlier.size] == earlier
    if scaffold.towers.is_bare() and progress.days_left.all(left => left == 0) { return days }
    date = date.plus_days(1) else fail PastCalendar {}
  }
}

// `progress` agrees with the days so far, and each job that's under way has its bays.
spec fn is_up_to_date(site: Site, days: [Day], progress: Progress, scaffold: Scaffold) -> Bool {
  progress.days_left.size == site.jobs.size and every id, job in site.jobs {
    progress.days_left[id] == job.days - promises.days_done(days, id)
      and if 0 < progress.days_left[id] < job.days {
        progress.booked.has(id) and scaffold.towers.includes(job.access.bays)
      }
  }
}

fn play_day(
  site: Site,
  planner: Planner,
  _earlier: [Day],
  date: Date,
  edit progress: Progress,
  edit scaffold: Scaffold,
) -> Day {
  proved require promises.comes_next(site, _earlier, date, scaffold)
  proved require is_up_to_date(site, _earlier, progress, scaffold)
  claim result.date == date and result.evening == scaffold
  claim promises.hold_on(site, _earlier, result)
  claim is_up_to_date(site, _earlier + [result], progress, scaffold)

  morning = scaffold
  if not site.calendar.is_worked(date) {
    return Day { date, morning, evening: morning, working: [] }
  }

  decision = planner.decide(site, progress, morning.towers)
  progress.booked.extend(decision.book)
  working =
    progress.booked.filter(id => can_run(site, progress.days_left, id, date, morning.towers))
  orders = crew.Orders {
    booked: progress.booked.map(id => site.jobs[id].access.bays),
    wanted_soon: decision.wanted_soon,
  }

  crew.work_shift(edit scaffold, orders, site.bays_per_day)

  days_left: List<Size> = List.filled_by(site.jobs.size, id => {
    if working.has(id) { progress.days_left[id] - 1 } else { progress.days_left[id] }
  })

  progress.booked.retain(id => days_left[id] > 0)
  progress.days_left = days_left
  progress.days_worked += 1
  Day { date, morning, evening: scaffold, working }
}

fn can_run(site: Site, days_left: [Size], id: Size, date: Date, standing: Towers) -> Bool {
  job = site.jobs[id]
  days_left[id] > 0
    and date >= job.not_before
    and job.after.all(first => days_left[first] == 0)
    and standing.includes(job.access.bays)
}
