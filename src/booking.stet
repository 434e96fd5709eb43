// Decides which jobs get scaffolding next. The safety rules are proved whatever is booked, so the
// claims here only say what keeps the works from getting stuck.
import ./scaffold { Towers, poles_standing }
import ./site { Site }

pub type Planner {
  opens: List<Int>,  // For each job, this counts the working days before its date.
  chain: List<Int>,  // For each job, this is the longest run of work that begins with it.
}

// A booked job keeps its bays until it's finished, so no bay is raised in vain.
pub data Progress { days_worked: Size, days_left: List<Size>, booked: List<Size> }

pub data Decision { book: List<Size>, wanted_soon: Towers }

// Each booked job has days left, and none waits for a job that's neither finished nor booked.
pub spec fn can_all_finish(site: Site, days_left: [Size], booked: [Size]) -> Bool {
  days_left.size == site.jobs.size and every id in booked {
    id < site.jobs.size
      and days_left[id] > 0
      and every first in site.jobs[id].after { days_left.get(first) == 0 or booked.has(first) }
  }
}

// Apart from one with a head start, which none of them waits for, the booked jobs have their bays
// or room for them.
pub spec fn Progress.can_go_on(self, site: Site, standing: Towers) -> Bool {
  can_all_finish(site, @days_left, @booked)
    and (@booked.is_empty() or fit_together(site, @booked) or any early: Size {
      every id in @booked {
        id == early
          or (standing.includes(site.jobs[id].access.bays) and not site.jobs[id].after.has(early))
      }
    })
}

// One scaffold within the stock has the bays of all these jobs.
pub spec fn fit_together(site: Site, ids: [Size]) -> Bool {
  any whole: Towers {
    whole.heights.size == site.front.width
      and poles_standing(whole) <= site.stock
      and have_bays(site, ids, whole)
  }
}

pub spec fn have_bays(site: Site, ids: [Size], towers: Towers) -> Bool {
  every id in ids {
    id < site.jobs.size and towers.includes(site.jobs[id].access.bays)
  }
}

pub spec fn Planner.is_for(self, site: Site) -> Bool {
  @opens.size == site.jobs.size and every id, job in site.jobs {
    @opens[id] == site.calendar.worked_before(job.not_before.day_number())
  }
}

pub spec fn all_dates_have_come(site: Site, days_worked: Int) -> Bool {
  every job in site.jobs {
    site.calendar.worked_before(job.not_before.day_number()) <= days_worked
  }
}

pub fn Planner.new(site: Site) -> Planner {
  claim result.is_for(site)

  var chain = site.jobs.map(job => Int(job.days))
  for id in reverse site.order {
    for first in site.jobs[id].after {
      chain[first] = max(chain[first], site.jobs[first].days + chain[id])
    }
  }

  Planner { opens: site.jobs.map(job => site.calendar.working_days_before(job.not_before)), chain }
}

// Picks the jobs to book this morning, as late as the crew can still have them ready. Apart from a
// head start, the booked jobs fit the stock together. None waits for an unbooked one, so the works
// can't get stuck.
pub fn Planner.decide(self, site: Site, progress: Progress, standing: Towers) -> Decision {
  proved require @is_for(site) and can_all_finish(site, progress.days_left, progress.booked)
  claim can_all_finish(site, progress.days_left, progress.booked + result.book)
  claim result.book.is_empty()
    or fit_together(site, progress.booked + result.book)
    or (result.book is [early]
      and not progress.booked.has(early)
      and have_bays(site, progress.booked, standing))
  claim if progress.days_left.all(left => left == 0) {
    result.wanted_soon.is_bare()
  } else if progress.booked.is_empty() and all_dates_have_come(site, progress.days_worked) {
    not result.book.is_empty()
  }

  var waits = @forecast(site, progress, standing)
  var held = Towers.bare(site.front.width)
  var has_place = progress.days_left.map(left => left == 0)
  for at, id in progress.booked {
    invariant held.heights.size == site.front.width and have_bays(site, progress.booked[..at], held)
    invariant at > 0 or held.is_bare()
    invariant has_place.size == site.jobs.size and every each, placed in has_place {
      placed == (progress.days_left[each] == 0 or progress.booked[..at].has(each))
    }

    held = held.union(site.jobs[id].access.bays)
    has_place[id] = true
  }

  // Jobs queue in the order that they could start. If one is due, so are all those ahead of it.
  waiting = site.order.filter(id => not has_place[id]).sorted_by(id => (waits[id], -@chain[id], id))
  prove every id in waiting {
    id < site.jobs.size and progress.days_left[id] > 0 and not progress.booked.has(id)
  }

  prove every id, placed in has_place { placed or waiting.has(id) }
  prove if waiting.first() is some(next) {
    every first in site.jobs[next].after {
      progress.days_left.get(first) == 0 or progress.booked.has(first)
    }
  }

  spec is_overdue = progress.booked.is_empty() and all_dates_have_come(site, progress.days_worked)
  var queue = List<Size>(), due = 0
  for at, id in waiting {
    invariant held.heights.size == site.front.width
      and have_bays(site, progress.booked, held)
      and have_bays(site, queue, held)
    invariant queue.is_empty() or poles_standing(held) <= site.stock
    invariant has_place.size == site.jobs.size and every each, placed in has_place {
      placed == (progress.days_left[each] == 0 or progress.booked.has(each) or queue.has(each))
    }

    invariant can_all_finish(site, progress.days_left, progress.booked + queue)
    invariant 0 <= due <= queue.size
      and can_all_finish(site, progress.days_left, progress.booked + queue[..due])
    invariant if is_overdue and waiting.size > 0 and due == 0 {
      at == 0 and held.is_bare() and waits.get(waiting[0]) == 0
    }

    job = site.jobs[id]
    if not job.after.all(first => has_place[first]) { continue }
    together = held.union(job.access.bays)
    prove if held.is_bare() { together.heights == job.access.bays.heights }
    if together.poles() > site.stock { continue }
    held = together
    has_place[id] = true
    queue.push(id)

    // The jobs ahead of it may have been put back by the time that their own bays take.
    waits[id] = wait_in_turn(site, progress, waits, id)
    lead_time = days_to_raise(site, held, standing)
    if waits[id] > lead_time { continue }
    due = queue.size
    if not standing.includes(job.access.bays) { waits[id] = lead_time }
  }

  // A job with no place in the queue can't start until a booked one frees its poles.
  next_finish = progress.booked.map(id => waits[id] + progress.days_left[id]).min() else 0
  var wanted_soon = Towers.bare(site.front.width)
  for id in waiting {
    bays = site.jobs[id].access.bays
    wait = if has_place[id] { waits[id] } else { max(waits[id], next_finish) }
    if is_worth_keeping(site, bays, standing, wait) { wanted_soon = wanted_soon.union(bays) }
  }

  if due == 0 and waiting.first() is some(next) and not has_place[next] {
    if gets_head_start(site, progress, standing, waits, next) {
      return Decision { book: [next], wanted_soon }
    }
  }

  Decision { book: queue[..due], wanted_soon }
}

// A job that doesn't fit yet can begin to rise from the yard's poles as the booked jobs finish.
// They must all have their bays already, so that it can't hold poles that they're waiting for.
fn gets_head_start(
  site: Site,
  progress: Progress,
  standing: Towers,
  waits: [Int],
  id: Size,
) -> Bool {
  lead_time = days_to_raise(site, site.jobs[id].access.bays, standing)
  waits[id] <= lead_time and progress.booked.all(other => {
    standing.includes(site.jobs[other].access.bays)
      and waits[other] + progress.days_left[other] <= lead_time
  })
}

// Estimates the working days until each job can run.
fn Planner.forecast(self, site: Site, progress: Progress, standing: Towers) -> List<Int> {
  proved require @is_for(site) and progress.days_left.size == site.jobs.size
  claim result.size == site.jobs.size
    and every id, _ in site.jobs { waits_its_turn(site, progress, result, id) }
  spec is_overdue = progress.booked.is_empty() and all_dates_have_come(site, progress.days_worked)
  claim if is_overdue {
    every id, _ in site.jobs {
      if is_next(site, progress, id) { result.get(id) == 0 }
    }
  }

  var waits = @opens.map(opens => max(opens - progress.days_worked, 0))
  var raised = Towers.bare(site.front.width)
  for id in progress.booked {
    bays = site.jobs[id].access.bays
    if standing.includes(bays) { continue }
    raised = raised.union(bays)
    waits[id] = max(waits[id], days_to_raise(site, raised, standing))
  }

  for at, id in site.order {
    invariant waits.size == site.jobs.size
      and every done in site.order[..at] { waits_its_turn(site, progress, waits, done) }
    invariant if is_overdue {
      every each, _ in site.jobs {
        if is_next(site, progress, each) { waits.get(each) == 0 }
      }
    }

    prove site.order[..at].has(id)
      or every done in site.order[..at] { not site.jobs[done].after.has(id) }
    waits[id] = wait_in_turn(site, progress, waits, id)
  }

  waits
}

spec fn waits_its_turn(site: Site, progress: Progress, waits: [Int], id: Int) -> Bool {
  waits.get(id) is some(wait) and is_long_enough(site, progress, waits, id, wait)
}

// Each job that comes first would be finished by the end of this wait.
spec fn is_long_enough(site: Site, progress: Progress, waits: [Int], id: Int, wait: Int) -> Bool {
  site.jobs.get(id) is some(job) and every first in job.after {
    progress.days_left.get(first) is some(left)
      and (left == 0 or waits.get(first) is some(start) and start + left <= wait)
  }
}

// All the jobs that come first are finished.
spec fn is_next(site: Site, progress: Progress, id: Int) -> Bool {
  site.jobs.get(id) is some(job) and every first in job.after { progress.days_left.get(first) == 0 }
}

// Lengthens a job's wait until the jobs that come first would be finished.
fn wait_in_turn(site: Site, progress: Progress, waits: [Int], id: Size) -> Int {
  claim is_long_enough(site, progress, waits, id, result)
  claim result == waits[id] or not is_long_enough(site, progress, waits, id, waits[id])

  var wait = waits[id]
  for first in site.jobs[id].after {
    left = progress.days_left[first]
    if left > 0 { wait = max(wait, waits[first] + left) }
  }

  wait
}

fn days_to_raise(site: Site, bays: Towers, standing: Towers) -> Int {
  claim result >= 0

  (bays.bay_count() - bays.shared_count(standing)).ceil_div(site.bays_per_day)
}

// Idle bays stay up if the wait is no longer than it takes to strike them and raise them again.
fn is_worth_keeping(site: Site, bays: Towers, standing: Towers, wait: Int) -> Bool {
  days_to_strike = bays.shared_count(standing).ceil_div(site.bays_per_day)
  wait <= days_to_strike + bays.bay_count().ceil_div(site.bays_per_day)
}
