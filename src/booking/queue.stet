// Stages queue for poles in the order that they could start. One is due when the crew needs all of
// its wait to raise the bays, and then so are all those ahead of it.
import ../counts { days_in_calendar }
import ../dependency { max_stages }
import ../progress { Progress, can_all_finish, fits, have_bays, is_next }
import ../scaffold { Towers, poles_standing }
import ../site { Site }
import ./bounds { are_within, is_countable, is_made_of, limit_in_queue, limit_to_raise }
import ./forecast { days_to_raise, wait_in_turn }

pub type Queue {
  pub readonly stages: List<Size> = [],
  pub readonly due: Size = 0,  // This many of them, from the first, are booked today.
  pub readonly held: Towers,   // These are their bays, with those of the booked stages.
  // For each stage, this says whether it's finished, booked or in the queue.
  pub readonly has_place: List<Bool>,
}

pub fn Queue.new(site: Site, progress: Progress) -> Queue {
  proved require can_all_finish(site, progress.days_left, progress.booked)
  claim never panics
  claim result.is_sound(site, progress) and result.stages.is_empty()
  claim is_made_of(site, progress.booked, result.held)

  var held = Towers.bare(site.front.width)
  var has_place = progress.days_left.map(left => left == 0)
  for at, id in progress.booked {
    invariant held.heights.size == site.front.width and have_bays(site, progress.booked[..at], held)

    held = held.union(site.stages[id].access.bays)
    has_place[id] = true
  }

  Queue { held, has_place }
}

// Offers a place to each of `waiting` in turn, and lengthens the waits of those that take one.
pub fn Queue.fill(
  edit self,
  site: Site,
  progress: Progress,
  standing: Towers,
  edit wait_days: List<Int>,
  waiting: [Size],
) {
  proved require @is_sound(site, progress) and is_countable(site, @held)
  proved require are_within(site, wait_days, limit_in_queue(0)) and waiting.size <= max_stages
  proved require every id in waiting { id < site.stages.size and progress.days_left[id] > 0 }
  claim never panics
  claim @is_sound(site, progress) and are_within(site, wait_days, limit_in_queue(max_stages))

  // If no bays are held and the very first stage has nothing to wait for, it's due.
  spec begins_at_once = (old @held).is_bare()
    and waiting.first() is some(next)
    and (old wait_days).get(next) == 0
    and is_next(site, progress, next)
  claim if begins_at_once { @due > 0 }

  for at, id in waiting {
    invariant @is_sound(site, progress)
      and is_countable(site, @held)
      and are_within(site, wait_days, limit_in_queue(at))
    invariant if begins_at_once and @due == 0 {
      at == 0 and @held.is_bare() and wait_days.get(waiting[0]) == 0
    }

    @offer(site, progress, standing, edit wait_days, id)
  }
}

// Gives a stage a place, if those that come first have theirs and its bays fit the stock with them.
fn Queue.offer(
  edit self,
  site: Site,
  progress: Progress,
  standing: Towers,
  edit wait_days: List<Int>,
  id: Size,
) {
  proved require @is_sound(site, progress) and id < site.stages.size and progress.days_left[id] > 0
  proved require is_countable(site, @held)
    and are_within(site, wait_days, limit_in_queue(max_stages))
  claim never panics
  claim @is_sound(site, progress) and @due >= old @due and is_countable(site, @held)
  claim every limit: Int {
    if are_within(site, old wait_days, limit) and limit >= limit_to_raise() {
      are_within(site, wait_days, limit + days_in_calendar)
    }
  }

  claim if (old @held).is_bare() and (old wait_days).get(id) == 0 and is_next(site, progress, id) {
    @due > 0
  }

  stage = site.stages[id]
  if not stage.after.all(first => @has_place[first]) { return }
  @held = union_within_stock(site, @held, stage.access.bays) else return
  @has_place[id] = true
  @stages.push(id)

  // The stages ahead of it may have been put back by the time that their own bays take.
  wait_days[id] = wait_in_turn(site, progress, wait_days, id)
  lead_time = days_to_raise(site, @held, standing)
  if wait_days[id] > lead_time { return }
  @due = @stages.size
  if not standing.includes(stage.access.bays) { wait_days[id] = lead_time }
}

// Adds a stage's bays to those that are held, or returns none if the stock is too small for both.
pub fn union_within_stock(site: Site, held: Towers, bays: Towers) -> Towers? {
  proved require held.heights.size == site.front.width and is_countable(site, held)
  proved require fits(site, bays)
  claim never panics

  together = held.union(bays)
  proof scaffold.poles_go_with_bays(bays)
  proof scaffold.poles_go_with_bays(together)
  if together.poles() <= site.stock { together } else { none }
}

// The whole queue could be booked, and so could just the part that's due.
pub spec fn Queue.is_sound(self, site: Site, progress: Progress) -> Bool {
  can_all_finish(site, progress.days_left, progress.booked + @stages)
    and @due <= @stages.size
    and can_all_finish(site, progress.days_left, progress.booked + @stages[..@due])
    and @held.heights.size == site.front.width
    and have_bays(site, progress.booked + @stages, @held)
    and (@stages.is_empty() or poles_standing(@held) <= site.stock)
    and marks_places(@has_place, progress.days_left, progress.booked + @stages)
}

pub spec fn marks_places(has_place: [Bool], days_left: [Size], placed: [Size]) -> Bool {
  has_place.size == days_left.size
    and every id, is_marked in has_place { is_marked == (days_left[id] == 0 or placed.has(id)) }
}
