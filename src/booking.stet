// Decides which jobs get scaffolding next. This affects only how good a plan is: the safety rules
// are proved whatever is booked.
import ./scaffold { Towers }
import ./site { Site }

pub type Planner {
  opens: List<Int>,  // For each job, this counts the working days before its date.
  chain: List<Int>,  // For each job, this is the longest run of work that begins with it.
}

// A booked job keeps its bays until it's finished, so no bay is raised in vain.
pub data Progress { days_worked: Size, days_left: List<Size>, booked: List<Size> }

pub fn Planner.new(site: Site) -> Planner {
  var chain = site.jobs.map(job => Int(job.days))
  for id in reverse site.order {
    for first in site.jobs[id].after {
      chain[first] = max(chain[first], site.jobs[first].days + chain[id])
    }
  }

  Planner { opens: site.jobs.map(job => site.calendar.working_days_before(job.not_before)), chain }
}

// Picks the jobs to book this morning. All the booked jobs fit the stock together, and none waits
// for an unbooked one, so the works can't get stuck.
pub fn Planner.decide(self, site: Site, progress: Progress) -> List<Size> {
  var held = Towers.bare(site.front.width), chosen = List<Size>()
  for id in progress.booked { held = held.union(site.jobs[id].access.bays) }

  waiting = site.order.filter(id => progress.days_left[id] > 0 and not progress.booked.has(id))
  for id in waiting.sorted_by(id => (-@chain[id], id)) {
    job = site.jobs[id]
    if @opens[id] > progress.days_worked { continue }
    if job.after.any(first => progress.days_left[first] > 0) { continue }
    together = held.union(job.access.bays)
    if together.poles() > site.stock { continue }
    held = together
    chosen.push(id)
  }

  chosen
}
