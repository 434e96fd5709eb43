// A site with its schedule, and the questions that the reports and pictures ask of them. Days are
// numbered by their position in the schedule.
import ./scaffold { Cell }
import ./schedule { Day }
import ./site { Site }

// Both ends are included.
pub data Period { first: Size, last: Size } where first <= last

pub fn Period.has(self, day: Int) -> Bool { @first <= day <= @last }

pub fn Period.length(self) -> Int { @last - @first + 1 }

pub type Plan {
  pub readonly site: Site,
  pub readonly days: List<Day>,
  pub readonly job_days: List<List<Size>>,  // For each job, these are the days on which it runs.
}

pub fn Plan.new(take site: Site) -> Plan {
  days = schedule.make(site)
  var job_days = List.filled(site.jobs.size, List<Size>())
  for at, day in days {
    for id in day.working { job_days[id].push(at) }
  }

  Plan { site, days, job_days }
}

pub fn Plan.job_period(self, id: Size) -> Period {
  days = @job_days[id]
  Period { first: days[0], last: days[days.size - 1] }
}

// A job spreads its days evenly over its sections. This is the day that finishes the one at `at`.
pub fn Plan.finish_day(self, id: Size, at: Size) -> Size {
  job = @site.jobs[id]
  @job_days[id][((at + 1) * job.days).ceil_div(job.access.sections.size) - 1]
}

// The sections that a job works on during one of its days. There's always at least one.
pub fn Plan.sections_worked(self, id: Size, day: Size) -> [Cell] {
  job = @site.jobs[id]
  done = @job_days[id].partition_point(each => each < day)
  count = job.access.sections.size
  job.access.sections[done * count / job.days..((done + 1) * count).ceil_div(job.days)]
}

// Finds the unbroken runs of days that pass a test.
pub fn Plan.periods(self, is_included: fn(Day) -> Bool) -> List<Period> {
  var periods = List<Period>()
  for at, day in @days {
    if not is_included(day) { continue }
    if edit periods.last() is some(latest) and latest.last == at - 1 {
      latest.last = at
    } else {
      periods.push(Period { first: at, last: at })
    }
  }

  periods
}

// The first day that ends with the most bays standing.
pub fn Plan.busiest_day(self) -> Size {
  @days.find_min_by(day => -day.evening.towers.bay_count()) else panic("a schedule has days")
}
