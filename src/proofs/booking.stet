// What the forecast and the queue keep true while the planner decides.
part of booking

// Nothing is booked, and no job is waiting for its date.
spec fn Progress.is_idle(self, site: Site) -> Bool {
  @booked.is_empty() and all_dates_have_come(site, @days_worked)
}

spec fn is_forecast(site: Site, progress: Progress, waits: [Int]) -> Bool {
  waits.size == site.jobs.size and every id, _ in site.jobs {
    waits_its_turn(site, progress, waits, id)
      and if progress.is_idle(site) and is_next(site, progress, id) { waits[id] == 0 }
  }
}

spec fn waits_its_turn(site: Site, progress: Progress, waits: [Int], id: Int) -> Bool {
  waits.get(id) is some(wait) and is_long_enough(site, progress, waits, id, wait)
}

// Each job that comes first would be finished by the end of this wait.
spec fn is_long_enough(site: Site, progress: Progress, waits: [Int], id: Int, wait: Int) -> Bool {
  site.jobs.get(id) is some(job) and every first in job.after {
    progress.days_left.get(first) is some(left)
      and (left == 0 or waits.get(first) is some(start) and start + left <= wait)
  }
}

// All the jobs that come first are finished.
spec fn is_next(site: Site, progress: Progress, id: Int) -> Bool {
  site.jobs.get(id) is some(job) and every first in job.after { progress.days_left.get(first) == 0 }
}

// The whole queue could be booked, and so could just the part that's due.
spec fn Queue.is_sound(self, site: Site, progress: Progress) -> Bool {
  can_all_finish(site, progress.days_left, progress.booked + @jobs)
    and @due <= @jobs.size
    and can_all_finish(site, progress.days_left, progress.booked + @jobs[..@due])
    and @held.heights.size == site.front.width
    and have_bays(site, progress.booked + @jobs, @held)
    and (@jobs.is_empty() or poles_standing(@held) <= site.stock)
    and marks_places(@has_place, progress.days_left, progress.booked + @jobs)
}

spec fn marks_places(has_place: [Bool], days_left: [Size], placed: [Size]) -> Bool {
  has_place.size == days_left.size
    and every id, is_marked in has_place { is_marked == (days_left[id] == 0 or placed.has(id)) }
}
