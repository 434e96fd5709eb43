// Decides which stages get scaffolding next. The safety rules are proved whatever is booked, so the
// claims here only say what keeps the works from getting stuck.
import time { Date }
import ./booking/bounds {
  are_within, is_countable, is_made_of, limit_for_poles, limit_in_queue, limit_of_hold,
  limit_to_raise,
}
import ./booking/forecast { are_opens_of, days_to_raise, forecast, is_forecast, wait_in_turn }
import ./booking/queue { Queue, marks_places, union_within_stock }
import ./crew
import ./progress {
  is_ready, is_set, Progress, all_dates_have_come, are_days_left, are_still_needed, can_all_finish,
  fit_together, fits, have_bays, is_next,
}
import ./scaffold { Towers, poles_standing }
import ./site { Site, days_in_calendar, max_stages }

part proofs/booking

pub type Planner {
  opens: List<Int>,  // For each stage, this counts the working days before its date.
  chain: List<Int>,  // For each stage, this is the longest run of work that begins with it.
}
  claim every days in @chain { days >= 0 }

data Decision { book: List<Size>, wanted_soon: Towers }

pub spec fn Planner.is_for(self, site: Site) -> Bool {
  are_opens_of(site, @opens) and @chain.size == site.stages.size
}

pub spec fn has_booked_all_ready(
  site: Site,
  progress: Progress,
  date: Date,
  standing: Towers,
) -> Bool {
  every id, stage in site.stages {
    if progress.days_left.get(id) != 0 and is_ready(stage, progress, date, standing) {
      progress.booked.has(id)
    }
  }
}

pub fn Planner.new(site: Site) -> Planner {
  claim never panics
  claim result.is_for(site)

  var chain = site.stages.map(stage => Int(stage.days))
  for at, id in reverse site.order {
    // A chain has the stage's own days, and at most those of each stage that's been done so far.
    invariant are_within(site, chain, (site.stages.size - at + 1) * days_in_calendar)

    behind = chain[id]
    for first in site.stages[id].after {
      chain[first] = max(chain[first], site.stages[first].days + behind)
    }
  }

  Planner {
    opens: site.stages.map(stage => site.calendar.working_days_before(stage.not_before)),
    chain,
  }
}

// Books this morning's stages, and gives the crew its orders.
pub fn Planner.book(
  self,
  site: Site,
  date: Date,
  edit progress: Progress,
  standing: Towers,
) -> crew.Orders {
  proved require @is_for(site) and progress.can_go_on(site, standing)
  proved require fits(site, standing)
  claim never panics
  claim progress.can_go_on(site, standing)
  claim progress.days_left == old progress.days_left
    and progress.days_worked == old progress.days_worked
    and progress.last_work == old progress.last_work
  claim (old progress.booked).is_prefix_of(progress.booked)
  claim has_booked_all_ready(site, progress, date, standing)
  claim if progress.booked.is_empty() and all_dates_have_come(site, progress.days_worked) {
    progress.days_left.all(left => left == 0) and result.wanted_soon.is_bare()
  }

  claim result.booked == progress.booked.map(id => site.stages[id].access.bays)
  claim are_still_needed(site, progress.days_left, result.wanted_soon)

  @book_ready_stages(site, date, edit progress, standing)
  decision = @decide(site, progress, standing)
  progress.booked.extend(decision.book)
  crew.Orders {
    booked: progress.booked.map(id => site.stages[id].access.bays),
    wanted_soon: decision.wanted_soon,
  }
}

// A stage that can run today on the bays that stand goes ahead, whoever is waiting for their poles.
fn Planner.book_ready_stages(
  self,
  site: Site,
  date: Date,
  edit progress: Progress,
  standing: Towers,
) {
  proved require @is_for(site) and progress.can_go_on(site, standing)
  proved require fits(site, standing)
  claim never panics
  claim progress.can_go_on(site, standing)
  claim progress.days_left == old progress.days_left
    and progress.days_worked == old progress.days_worked
    and progress.last_work == old progress.last_work
  claim (old progress.booked).is_prefix_of(progress.booked)
  claim has_booked_all_ready(site, progress, date, standing)

  ready = progress.ready_stages(site, unbooked_stages(site, progress), date, standing)
  progress.booked.extend(@most_work_first(ready))
  proof set_stages_can_go_ahead(site, old progress, progress, standing)
}

fn unbooked_stages(site: Site, progress: Progress) -> List<Size> {
  claim never panics
  claim every id: Size {
    result.has(id) == (id < site.stages.size and not progress.booked.has(id))
  }

  booked = Set.of(progress.booked)
  site.order.filter(id => not booked.has(id))
}

// Orders stages that could all start on the same day. The diary lists stages as they were booked.
fn Planner.most_work_first(self, ids: [Size]) -> List<Size> {
  proved require every id in ids { id < @chain.size }
  claim never panics
  claim every id: Size { result.has(id) == ids.has(id) }

  ids.sorted_by(id => (-@chain[id], id))
}

// Picks the stages to book this morning, as late as the crew can still have them ready. Apart from
// a head start, they fit the stock together with those that are booked already. None waits for an
// unbooked one, so the works can't get stuck.
fn Planner.decide(self, site: Site, progress: Progress, standing: Towers) -> Decision {
  proved require @is_for(site) and progress.can_go_on(site, standing) and fits(site, standing)
  claim never panics
  claim can_all_finish(site, progress.days_left, progress.booked + result.book)
  claim result.book.is_empty()
    or fit_together(site, progress.booked + result.book)
    or (result.book is [early]
      and not progress.booked.has(early)
      and have_bays(site, progress.booked, standing))
  claim are_still_needed(site, progress.days_left, result.wanted_soon)
  claim if progress.days_left.all(left => left == 0) {
    result.wanted_soon.is_bare()
  } else if progress.booked.is_empty() and all_dates_have_come(site, progress.days_worked) {
    not result.book.is_empty()
  }

  var wait_days = forecast(site, @opens, progress, standing)
  var queue = Queue.new(site, progress)
  proof bounds.booked_bays_are_countable(site, progress, standing, queue.held)
  waiting = @in_order_of_start(site, progress, queue.has_place, wait_days)
  queue.fill(site, progress, standing, edit wait_days, waiting)

  holds = holds_on_poles(site, progress, standing, wait_days)
  starts = allow_for_poles(site, progress, holds, wait_days, waiting, queue.has_place)
  wanted_soon = bays_wanted_soon(site, standing, starts, waiting)
  if queue.due == 0 and waiting.first() is some(next) and not queue.has_place[next] {
    if gets_head_start(site, progress, standing, wait_days, waiting, next) {
      return Decision { book: [next], wanted_soon }
    }
  }

  Decision { book: queue.stages[..queue.due], wanted_soon }
}

// Lists the stages that have no place yet.
fn Planner.in_order_of_start(
  self,
  site: Site,
  _progress: Progress,
  has_place: [Bool],
  wait_days: [Int],
) -> List<Size> {
  proved require is_forecast(site, _progress, wait_days)
    and _progress.days_left.size == site.stages.size
  proved require @is_for(site) and marks_places(has_place, _progress.days_left, _progress.booked)
  claim never panics
  claim result.size <= site.stages.size
  claim every id: Size { result.has(id) == (has_place.get(id) == false) }
  claim if result.first() is some(next) {
    next < site.stages.size
      and every first in site.stages[next].after { has_place.get(first) == true }
  }

  site.order.filter(id => not has_place[id]).sorted_by(id => (wait_days[id], -@chain[id], id))
}

// Lengthens the waits of the stages that have no place in the queue. None can start until a booked
// stage finishes, or before enough of them have finished for its bays to fit.
fn allow_for_poles(
  site: Site,
  progress: Progress,
  holds: [Hold],
  wait_days: [Int],
  waiting: [Size],
  has_place: [Bool],
) -> List<Int> {
  proved require every hold in holds { hold.is_in_bounds(site) }
  proved require are_days_left(site, progress.days_left)
  proved require are_within(site, wait_days, limit_in_queue(max_stages))
  proved require has_place.size == site.stages.size and waiting.size <= site.stages.size
  proved require every id in waiting { id < site.stages.size }
  claim never panics
  claim result.size == site.stages.size

  next_finish = holds.last()?.days else 0
  var starts = copy wait_days
  for at, id in waiting {
    invariant are_within(site, starts, limit_for_poles(at))

    if has_place[id] { continue }
    bays = site.stages[id].access.bays
    blocking = holds.partition_point(hold => union_within_stock(site, hold.bays, bays) is not none)
    for_poles = holds.get(blocking)?.days else next_finish
    starts[id] = max(for_poles, wait_in_turn(site, progress, starts, id))
  }

  starts
}

// These bays are all booked for this many more working days.
data Hold { bays: Towers, days: Int }

// Begins with the booked stage that finishes last, and adds the bays of one more stage at each
// step.
fn holds_on_poles(
  site: Site,
  progress: Progress,
  _standing: Towers,
  wait_days: [Int],
) -> List<Hold> {
  proved require progress.can_go_on(site, _standing) and fits(site, _standing)
  proved require are_within(site, wait_days, limit_in_queue(max_stages))
  claim never panics
  claim every hold in result { hold.is_in_bounds(site) }

  var holds = List<Hold>(), bays = Towers.bare(site.front.width)
  for id in progress.booked.sorted_by(id => -(wait_days[id] + progress.days_left[id])) {
    bays = bays.union(site.stages[id].access.bays)
    proof bounds.booked_bays_are_countable(site, progress, _standing, bays)
    holds.push(Hold { bays, days: wait_days[id] + progress.days_left[id] })
  }

  holds
}

fn bays_wanted_soon(site: Site, standing: Towers, starts: [Int], waiting: [Size]) -> Towers {
  proved require starts.size == site.stages.size and every id in waiting { id < site.stages.size }
  claim never panics
  claim if waiting.is_empty() { result.is_bare() }
  claim is_made_of(site, waiting, result)

  var wanted = Towers.bare(site.front.width)
  for at, id in waiting {
    invariant is_made_of(site, waiting, wanted) and (at > 0 or wanted.is_bare())

    bays = site.stages[id].access.bays
    if is_worth_keeping(site, bays, standing, starts[id]) { wanted = wanted.union(bays) }
  }

  wanted
}

// A stage that doesn't fit yet can begin to rise from the yard's poles as the booked stages finish.
// They must all have their bays already, so that it can't hold poles that they're waiting for.
fn gets_head_start(
  site: Site,
  progress: Progress,
  standing: Towers,
  wait_days: [Int],
  waiting: [Size],
  id: Size,
) -> Bool {
  proved require id < site.stages.size and can_all_finish(site, progress.days_left, progress.booked)
  proved require every each in waiting { each < site.stages.size }
  proved require are_within(site, wait_days, limit_in_queue(max_stages))
  claim never panics

  proof scaffold.poles_go_with_bays(site.stages[id].access.bays)
  lead_time = days_to_raise(site, site.stages[id].access.bays, standing)
  wait_days[id] <= lead_time
    and progress.booked.all(other => standing.includes(site.stages[other].access.bays))
    and are_bays_free_within(site, progress, wait_days, waiting, lead_time)
}

// Whether the booked stages end within `days`, and so do all that will carry on with their bays. A
// stage can only count on bays that are held until the morning that it can run, as others may be
// struck. `waiting` is in order of start.
fn are_bays_free_within(
  site: Site,
  progress: Progress,
  wait_days: [Int],
  waiting: [Size],
  days: Int,
) -> Bool {
  proved require can_all_finish(site, progress.days_left, progress.booked)
  proved require every id in waiting { id < site.stages.size }
  proved require are_within(site, wait_days, limit_in_queue(max_stages))
  claim never panics

  ends = List.filled_by(site.stages.size, id => wait_days[id] + progress.days_left[id])
  if progress.booked.any(id => ends[id] > days) { return false }

  var holders = copy progress.booked, has_to_wait = List.filled(site.stages.size, false)
  for id in waiting {
    invariant has_to_wait.size == site.stages.size
      and every other in holders { other < site.stages.size }

    stage = site.stages[id]
    holders.retain(other => ends[other] >= wait_days[id])
    if stage.after.any(first => has_to_wait[first])
        or not are_held(site, stage.access.bays, holders) {
      has_to_wait[id] = true
      continue
    }

    if ends[id] > days { return false }
    holders.push(id)
  }

  true
}

// Whether these stages have all of the bays between them.
fn are_held(site: Site, bays: Towers, holders: [Size]) -> Bool {
  proved require every id in holders { id < site.stages.size }
  claim never panics

  for column, height in bays.heights {
    if not holders.any(id => site.stages[id].access.bays.height(column) >= height) { return false }
  }

  true
}

// Idle bays stay up if the wait is no longer than it takes to strike them and raise them again.
fn is_worth_keeping(site: Site, bays: Towers, standing: Towers, wait: Int) -> Bool {
  proved require fits(site, bays)
  claim never panics

  proof scaffold.poles_go_with_bays(bays)
  days_to_strike = bays.shared_count(standing).ceil_div(site.bays_per_day)
  wait <= days_to_strike + bays.bay_count().ceil_div(site.bays_per_day)
}
