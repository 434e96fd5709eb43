// Finds the idle bays that should stay up, as a stage that isn't booked will want them soon.
import ../dependency { max_stages }
import ../progress { Progress, are_days_left, fits }
import ../scaffold { Towers }
import ../site { Site }
import ./bounds {
  are_within, is_countable, is_made_of, limit_for_poles, limit_in_queue, limit_of_hold,
}
import ./forecast { wait_in_turn }
import ./queue { union_within_stock }

// `waiting` is in order of start, and `has_place` marks those that got a place in the queue.
pub fn bays_wanted_soon(
  site: Site,
  progress: Progress,
  standing: Towers,
  wait_days: [Int],
  waiting: [Size],
  has_place: [Bool],
) -> Towers {
  proved require progress.can_go_on(site, standing) and fits(site, standing)
  proved require are_within(site, wait_days, limit_in_queue(max_stages))
  proved require has_place.size == site.stages.size and waiting.size <= site.stages.size
  proved require every id in waiting { id < site.stages.size }
  claim never panics
  claim if waiting.is_empty() { result.is_bare() }
  claim is_made_of(site, waiting, result)

  holds = holds_on_poles(site, progress, standing, wait_days)
  longer = allow_for_poles(site, progress, holds, wait_days, waiting, has_place)
  bays_worth_keeping(site, standing, longer, waiting)
}

// These bays are all booked for this many more working days.
data Hold { bays: Towers, days: Int }

// Begins with the booked stage that finishes last, and adds the bays of one more stage at each
// step. `_standing` is only for the proof that those bays can be counted.
fn holds_on_poles(
  site: Site,
  progress: Progress,
  _standing: Towers,
  wait_days: [Int],
) -> List<Hold> {
  proved require progress.can_go_on(site, _standing) and fits(site, _standing)
  proved require are_within(site, wait_days, limit_in_queue(max_stages))
  claim never panics
  claim every hold in result { hold.is_in_bounds(site) }

  var holds = List<Hold>(), bays = Towers.bare(site.front.width)
  for id in progress.booked.sorted_by(id => -(wait_days[id] + progress.days_left[id])) {
    bays = bays.union(site.stages[id].access.bays)
    proof bounds.booked_bays_are_countable(site, progress, _standing, bays)
    holds.push(Hold { bays, days: wait_days[id] + progress.days_left[id] })
  }

  holds
}

// Lengthens the waits of the stages that have no place in the queue. None can start until a booked
// stage finishes, or before enough of them have finished for its bays to fit.
fn allow_for_poles(
  site: Site,
  progress: Progress,
  holds: [Hold],
  wait_days: [Int],
  waiting: [Size],
  has_place: [Bool],
) -> List<Int> {
  proved require every hold in holds { hold.is_in_bounds(site) }
  proved require are_days_left(site, progress.days_left)
  proved require are_within(site, wait_days, limit_in_queue(max_stages))
  proved require has_place.size == site.stages.size and waiting.size <= site.stages.size
  proved require every id in waiting { id < site.stages.size }
  claim never panics
  claim result.size == site.stages.size

  next_finish = holds.last()?.days else 0
  var longer = copy wait_days
  for at, id in waiting {
    invariant are_within(site, longer, limit_for_poles(at))

    if has_place[id] { continue }
    bays = site.stages[id].access.bays
    blocking = holds.partition_point(hold => union_within_stock(site, hold.bays, bays) is not none)
    for_poles = holds.get(blocking)?.days else next_finish
    longer[id] = max(for_poles, wait_in_turn(site, progress, longer, id))
  }

  longer
}

fn bays_worth_keeping(site: Site, standing: Towers, wait_days: [Int], waiting: [Size]) -> Towers {
  proved require wait_days.size == site.stages.size
    and every id in waiting { id < site.stages.size }
  claim never panics
  claim if waiting.is_empty() { result.is_bare() }
  claim is_made_of(site, waiting, result)

  var wanted = Towers.bare(site.front.width)
  for at, id in waiting {
    invariant is_made_of(site, waiting, wanted) and (at > 0 or wanted.is_bare())

    bays = site.stages[id].access.bays
    if is_worth_keeping(site, bays, standing, wait_days[id]) { wanted = wanted.union(bays) }
  }

  wanted
}

// Idle bays stay up if the wait is no longer than it takes to strike them and raise them again.
fn is_worth_keeping(site: Site, bays: Towers, standing: Towers, wait: Int) -> Bool {
  proved require fits(site, bays)
  claim never panics

  proof scaffold.poles_go_with_bays(bays)
  days_to_strike = bays.shared_count(standing).ceil_div(site.bays_per_day)
  wait <= days_to_strike + bays.bay_count().ceil_div(site.bays_per_day)
}

spec fn Hold.is_in_bounds(self, site: Site) -> Bool {
  @bays.heights.size == site.front.width
    and is_countable(site, @bays)
    and 0 <= @days <= limit_of_hold()
}
