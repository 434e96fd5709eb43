// Estimates each stage's wait, which is the number of working days until it can run. The rest of
// booking calls these `wait_days`.
import ../counts { days_in_calendar }
import ../dependency { max_stages }
import ../progress { Progress, are_days_left, fits, is_next }
import ../scaffold { Towers }
import ../site { Site }
import ./bounds {
  are_within, is_countable, is_made_of, limit_for_poles, limit_in_forecast, limit_to_raise,
}

// A stage waits for its date, for its bays to rise if it's booked, and for the stages that come
// first.
pub fn forecast(site: Site, opens: [Int], progress: Progress, standing: Towers) -> List<Int> {
  proved require are_opens_of(site, opens)
    and progress.can_go_on(site, standing)
    and fits(site, standing)
  claim never panics
  claim is_forecast(site, progress, result)
    and are_within(site, result, limit_in_forecast(max_stages))

  var wait_days = opens.map(days => max(days - progress.days_worked, 0))
  var raised = Towers.bare(site.front.width)
  for id in progress.booked {
    invariant is_made_of(site, progress.booked, raised)
      and are_within(site, wait_days, limit_to_raise())

    bays = site.stages[id].access.bays
    if standing.includes(bays) { continue }
    raised = raised.union(bays)
    proof bounds.booked_bays_are_countable(site, progress, standing, raised)
    wait_days[id] = max(wait_days[id], days_to_raise(site, raised, standing))
  }

  for at, id in site.order {
    invariant are_within(site, wait_days, limit_in_forecast(at))
      and every done in site.order[..at] { waits_its_turn(site, progress, wait_days, done) }
    invariant if progress.is_idle(site) {
      every each, _ in site.stages {
        if is_next(site, progress, each) { wait_days.get(each) == 0 }
      }
    }

    prove site.order[..at].has(id)
      or every done in site.order[..at] { not site.stages[done].after.has(id) }
    wait_days[id] = wait_in_turn(site, progress, wait_days, id)
  }

  wait_days
}

// Lengthens a stage's wait until the stages that come first would be finished.
pub fn wait_in_turn(site: Site, progress: Progress, wait_days: [Int], id: Size) -> Int {
  proved require id < site.stages.size and are_days_left(site, progress.days_left)
  proved require are_within(site, wait_days, limit_for_poles(max_stages))
  claim never panics
  claim result >= 0 and any start in wait_days { result <= start + days_in_calendar }
  claim is_long_enough(site, progress, wait_days, id, result)
  claim result == wait_days[id] or not is_long_enough(site, progress, wait_days, id, wait_days[id])

  var wait = wait_days[id]
  for first in site.stages[id].after {
    left = progress.days_left[first]
    if left > 0 { wait = max(wait, wait_days[first] + left) }
  }

  wait
}

pub fn days_to_raise(site: Site, bays: Towers, standing: Towers) -> Int {
  proved require is_countable(site, bays)
  claim never panics
  claim 0 <= result <= limit_to_raise()

  (bays.bay_count() - bays.shared_count(standing)).ceil_div(site.bays_per_day)
}

// For each stage, `opens` counts the working days before its date.
pub spec fn are_opens_of(site: Site, opens: [Int]) -> Bool {
  opens.size == site.stages.size and every id, stage in site.stages {
    opens[id] == site.calendar.worked_before(stage.not_before.day_number())
  }
}

pub spec fn is_forecast(site: Site, progress: Progress, wait_days: [Int]) -> Bool {
  wait_days.size == site.stages.size and every id, _ in site.stages {
    waits_its_turn(site, progress, wait_days, id)
      and if progress.is_idle(site) and is_next(site, progress, id) { wait_days[id] == 0 }
  }
}

pub spec fn waits_its_turn(site: Site, progress: Progress, wait_days: [Int], id: Int) -> Bool {
  wait_days.get(id) is some(wait) and is_long_enough(site, progress, wait_days, id, wait)
}

// Each stage that comes first would be finished by the end of this wait.
pub spec fn is_long_enough(
  site: Site,
  progress: Progress,
  wait_days: [Int],
  id: Int,
  wait: Int,
) -> Bool {
  site.stages.get(id) is some(stage) and every first in stage.after {
    progress.days_left.get(first) is some(left)
      and (left == 0 or wait_days.get(first) is some(start) and start + left <= wait)
  }
}
