// Decides which jobs get scaffolding next. This affects only how good a plan is: the safety rules
// are proved whatever is booked.
import ./scaffold { Towers }
import ./site { Site }

pub type Planner {
  opens: List<Int>,  // For each job, this counts the working days before its date.
  chain: List<Int>,  // For each job, this is the longest run of work that begins with it.
}

// A booked job keeps its bays until it's finished, so no bay is raised in vain.
pub data Progress { days_worked: Size, days_left: List<Size>, booked: List<Size> }

pub data Decision { book: List<Size>, wanted_soon: Towers }

pub fn Planner.new(site: Site) -> Planner {
  var chain = site.jobs.map(job => Int(job.days))
  for id in reverse site.order {
    for first in site.jobs[id].after {
      chain[first] = max(chain[first], site.jobs[first].days + chain[id])
    }
  }

  Planner { opens: site.jobs.map(job => site.calendar.working_days_before(job.not_before)), chain }
}

// Picks the jobs to book this morning, as late as the crew can still have them ready. Apart from a
// head start, the booked jobs fit the stock together. None waits for an unbooked one, so the works
// can't get stuck.
pub fn Planner.decide(self, site: Site, progress: Progress, standing: Towers) -> Decision {
  var waits = @forecast(site, progress, standing)
  var held = Towers.bare(site.front.width)
  var has_place = progress.days_left.map(left => left == 0)
  for id in progress.booked {
    held = held.union(site.jobs[id].access.bays)
    has_place[id] = true
  }

  // Jobs queue in the order that they could start. If one is due, so are all those ahead of it.
  waiting = site.order.filter(id => not has_place[id]).sorted_by(id => (waits[id], -@chain[id], id))
  var queue = List<Size>(), due = 0
  for id in waiting {
    job = site.jobs[id]
    if not job.after.all(first => has_place[first]) { continue }
    together = held.union(job.access.bays)
    if together.poles() > site.stock { continue }
    held = together
    has_place[id] = true
    queue.push(id)

    // The jobs ahead of it may have been put back by the time that their own bays take.
    waits[id] = wait_in_turn(site, progress, waits, id)
    lead_time = days_to_raise(site, held, standing)
    if waits[id] > lead_time { continue }
    due = queue.size
    if not standing.includes(job.access.bays) { waits[id] = lead_time }
  }

  // A job with no place in the queue can't start until a booked one frees its poles.
  next_finish = progress.booked.map(id => waits[id] + progress.days_left[id]).min() else 0
  var wanted_soon = Towers.bare(site.front.width)
  for id in waiting {
    bays = site.jobs[id].access.bays
    wait = if has_place[id] { waits[id] } else { max(waits[id], next_finish) }
    if is_worth_keeping(site, bays, standing, wait) { wanted_soon = wanted_soon.union(bays) }
  }

  if due == 0 and waiting.first() is some(next) and not has_place[next] {
    if gets_head_start(site, progress, standing, waits, next) {
      return Decision { book: [next], wanted_soon }
    }
  }

  Decision { book: queue[..due], wanted_soon }
}

// A job that doesn't fit yet can begin to rise from the yard's poles as the booked jobs finish.
// They must all have their bays already, so that it can't hold poles that they're waiting for.
fn gets_head_start(
  site: Site,
  progress: Progress,
  standing: Towers,
  waits: [Int],
  id: Size,
) -> Bool {
  lead_time = days_to_raise(site, site.jobs[id].access.bays, standing)
  waits[id] <= lead_time and progress.booked.all(other => {
    standing.includes(site.jobs[other].access.bays)
      and waits[other] + progress.days_left[other] <= lead_time
  })
}

// Estimates the working days until each job can run.
fn Planner.forecast(self, site: Site, progress: Progress, standing: Towers) -> List<Int> {
  var waits = @opens.map(opens => max(opens - progress.days_worked, 0))
  var raised = Towers.bare(site.front.width)
  for id in progress.booked {
    bays = site.jobs[id].access.bays
    if standing.includes(bays) { continue }
    raised = raised.union(bays)
    waits[id] = max(waits[id], days_to_raise(site, raised, standing))
  }

  for id in site.order { waits[id] = wait_in_turn(site, progress, waits, id) }
  waits
}

// Lengthens a job's wait until the jobs that come first would be finished.
fn wait_in_turn(site: Site, progress: Progress, waits: [Int], id: Size) -> Int {
  var wait = waits[id]
  for first in site.jobs[id].after {
    left = progress.days_left[first]
    if left > 0 { wait = max(wait, waits[first] + left) }
  }

  wait
}

fn days_to_raise(site: Site, bays: Towers, standing: Towers) -> Int {
  (bays.bay_count() - bays.shared_count(standing)).ceil_div(site.bays_per_day)
}

// Idle bays stay up if the wait is no longer than it takes to strike them and raise them again.
fn is_worth_keeping(site: Site, bays: Towers, standing: Towers, wait: Int) -> Bool {
  days_to_strike = bays.shared_count(standing).ceil_div(site.bays_per_day)
  wait <= days_to_strike + bays.bay_count().ceil_div(site.bays_per_day)
}
