// Decides which stages get scaffolding next, by the rules of thumb under "Booking" in NOTES.md. The
// safety rules are proved whatever is booked, so the claims here and in booking/ only say what
// keeps the works from getting stuck.
import time { Date }
import ./booking/bounds { are_within }
import ./booking/forecast { are_opens_of, forecast, is_forecast }
import ./booking/head_start { gets_head_start }
import ./booking/queue { Queue, marks_places }
import ./booking/wanted_soon { bays_wanted_soon }
import ./counts { days_in_calendar }
import ./crew
import ./progress {
  Progress, all_dates_have_come, are_still_needed, can_all_finish, fit_together, fits, have_bays,
  is_ready, is_set,
}
import ./scaffold { Towers }
import ./site { Site }

pub type Planner {
  opens: List<Int>,  // For each stage, this counts the working days before its date.
  chain: List<Int>,  // For each stage, this is the longest run of work that begins with it.
}
  claim every days in @chain { days >= 0 }

pub spec fn Planner.is_for(self, site: Site) -> Bool {
  are_opens_of(site, @opens) and @chain.size == site.stages.size
}

pub spec fn has_booked_all_ready(
  site: Site,
  progress: Progress,
  date: Date,
  standing: Towers,
) -> Bool {
  every id, stage in site.stages {
    if progress.days_left.get(id) != 0 and is_ready(stage, progress, date, standing) {
      progress.booked.has(id)
    }
  }
}

pub fn Planner.new(site: Site) -> Planner {
  claim never panics
  claim result.is_for(site)

  var chain = site.stages.map(stage => Int(stage.days))
  for at, id in reverse site.order {
    // A chain has the stage's own days, and at most those of each stage that's been done so far.
    invariant are_within(site, chain, (site.stages.size - at + 1) * days_in_calendar)

    behind = chain[id]
    for first in site.stages[id].after {
      chain[first] = max(chain[first], site.stages[first].days + behind)
    }
  }

  Planner {
    opens: site.stages.map(stage => site.calendar.working_days_before(stage.not_before)),
    chain,
  }
}

// Books this morning's stages, and gives the crew its orders.
pub fn Planner.book(
  self,
  site: Site,
  date: Date,
  edit progress: Progress,
  standing: Towers,
) -> crew.Orders {
  proved require @is_for(site) and progress.can_go_on(site, standing)
  proved require fits(site, standing)
  claim never panics
  claim progress.can_go_on(site, standing)
  claim progress.days_left == old progress.days_left
    and progress.days_worked == old progress.days_worked
    and progress.last_work == old progress.last_work
  claim (old progress.booked).is_prefix_of(progress.booked)
  claim has_booked_all_ready(site, progress, date, standing)
  claim if progress.booked.is_empty() and all_dates_have_come(site, progress.days_worked) {
    progress.days_left.all(left => left == 0) and result.wanted_soon.is_bare()
  }

  claim result.booked == progress.booked.map(id => site.stages[id].access.bays)
  claim are_still_needed(site, progress.days_left, result.wanted_soon)

  @book_ready_stages(site, date, edit progress, standing)
  decision = @decide(site, progress, standing)
  progress.booked.extend(decision.book)
  crew.Orders {
    booked: progress.booked.map(id => site.stages[id].access.bays),
    wanted_soon: decision.wanted_soon,
  }
}

// Going ahead: a stage that can run today on the bays that stand is booked first, whoever is
// waiting for their poles.
fn Planner.book_ready_stages(
  self,
  site: Site,
  date: Date,
  edit progress: Progress,
  standing: Towers,
) {
  proved require @is_for(site) and progress.can_go_on(site, standing)
  proved require fits(site, standing)
  claim never panics
  claim progress.can_go_on(site, standing)
  claim progress.days_left == old progress.days_left
    and progress.days_worked == old progress.days_worked
    and progress.last_work == old progress.last_work
  claim (old progress.booked).is_prefix_of(progress.booked)
  claim has_booked_all_ready(site, progress, date, standing)

  ready = progress.ready_stages(site, unbooked_stages(site, progress), date, standing)
  progress.booked.extend(@most_work_first(ready))
  proof set_stages_can_go_ahead(site, old progress, progress, standing)
}

fn unbooked_stages(site: Site, progress: Progress) -> List<Size> {
  claim never panics
  claim every id: Size {
    result.has(id) == (id < site.stages.size and not progress.booked.has(id))
  }

  booked = Set.of(progress.booked)
  site.order.filter(id => not booked.has(id))
}

// Orders stages that could all start on the same day. The diary lists stages as they were booked.
fn Planner.most_work_first(self, ids: [Size]) -> List<Size> {
  proved require every id in ids { id < @chain.size }
  claim never panics
  claim every id: Size { result.has(id) == ids.has(id) }

  ids.sorted_by(id => (-@chain[id], id))
}

data Decision { book: List<Size>, wanted_soon: Towers }

// Picks the stages to book this morning, as late as the crew can still have them ready. Apart from
// a head start, they fit the stock together with those that are booked already. None waits for an
// unbooked one, so the works can't get stuck.
fn Planner.decide(self, site: Site, progress: Progress, standing: Towers) -> Decision {
  proved require @is_for(site) and progress.can_go_on(site, standing) and fits(site, standing)
  claim never panics
  claim can_all_finish(site, progress.days_left, progress.booked + result.book)
  claim result.book.is_empty()
    or fit_together(site, progress.booked + result.book)
    or (result.book is [early]
      and not progress.booked.has(early)
      and have_bays(site, progress.booked, standing))
  claim are_still_needed(site, progress.days_left, result.wanted_soon)
  claim if progress.days_left.all(left => left == 0) {
    result.wanted_soon.is_bare()
  } else if progress.booked.is_empty() and all_dates_have_come(site, progress.days_worked) {
    not result.book.is_empty()
  }

  // Taking turns: the stage that could start soonest is first in line for the poles.
  var wait_days = forecast(site, @opens, progress, standing)
  var queue = Queue.new(site, progress)
  proof bounds.booked_bays_are_countable(site, progress, standing, queue.held)
  waiting = @in_order_of_start(site, progress, queue.has_place, wait_days)

  // Just in time: those that fit the stock get a place, but aren't due until they have to rise.
  queue.fill(site, progress, standing, edit wait_days, waiting)

  // Wanted soon: idle bays stay up for the stages that won't have long to wait.
  wanted_soon = bays_wanted_soon(site, progress, standing, wait_days, waiting, queue.has_place)

  // Head start: if none is due and the first in line doesn't fit, it may begin to rise anyway.
  if queue.due == 0 and waiting.first() is some(next) and not queue.has_place[next] {
    if gets_head_start(site, progress, standing, wait_days, waiting, next) {
      return Decision { book: [next], wanted_soon }
    }
  }

  Decision { book: queue.stages[..queue.due], wanted_soon }
}

// Lists the stages that have no place yet. `_progress` is only for the proof that the first of them
// waits for none of the others.
fn Planner.in_order_of_start(
  self,
  site: Site,
  _progress: Progress,
  has_place: [Bool],
  wait_days: [Int],
) -> List<Size> {
  proved require is_forecast(site, _progress, wait_days)
    and _progress.days_left.size == site.stages.size
  proved require @is_for(site) and marks_places(has_place, _progress.days_left, _progress.booked)
  claim never panics
  claim result.size <= site.stages.size
  claim every id: Size { result.has(id) == (has_place.get(id) == false) }
  claim if result.first() is some(next) {
    next < site.stages.size
      and every first in site.stages[next].after { has_place.get(first) == true }
  }

  site.order.filter(id => not has_place[id]).sorted_by(id => (wait_days[id], -@chain[id], id))
}

// Stages that are set to run need no poles, and wait for no stage, so they can't get the works
// stuck.
proof fn set_stages_can_go_ahead(site: Site, before: Progress, after: Progress, standing: Towers) {
  require before.can_go_on(site, standing), fits(site, standing)
  require after.days_left == before.days_left, every id in before.booked { after.booked.has(id) }
  require every id in after.booked {
    before.booked.has(id) or (is_set(site, after, standing, id) and after.days_left[id] > 0)
  }

  claim after.can_go_on(site, standing)
}
