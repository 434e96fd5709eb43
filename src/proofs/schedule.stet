// Why the works end by their deadline. `days_to_go` is never negative, and it falls on every
// working day: a date draws nearer, a stage runs, or a bay moves toward what's booked.
part of schedule

spec fn days_to_go(site: Site, progress: Progress, standing: Towers) -> Int {
  max(promises.longest_wait(site, site.stages) - progress.days_worked, 0)
    + work_left(site, progress.days_left, progress.booked, site.stages.size)
    + moves_left(site, progress.booked, standing, site.front.width)
}

// The days that the stages before `end` have left, and two for each bay of one that isn't booked
// yet.
spec fn work_left(site: Site, days_left: [Size], booked: [Size], end: Int) -> Int {
  claim result >= 0

  if end <= 0 { return 0 }
  left = days_left.get(end - 1) else 0
  is_waiting = left > 0 and every id in booked { id != end - 1 }
  bays = if is_waiting { bays_before(site, end - 1, site.front.width) } else { 0 }
  work_left(site, days_left, booked, end - 1) + left + 2 * bays
}

// The moves that would raise all that's booked, and then clear the columns to the left of `end`.
spec fn moves_left(site: Site, booked: [Size], standing: Towers, end: Int) -> Int {
  claim result >= 0

  if end <= 0 { return 0 }
  height = standing.heights.get(end - 1) else 0
  missing = max(tallest(site, booked, end - 1) - height, 0)
  moves_left(site, booked, standing, end - 1) + height + 2 * missing
}

spec fn tower_of(site: Site, id: Int, column: Int) -> Int {
  claim result >= 0

  stage = site.stages.get(id) else return 0
  stage.access.bays.heights.get(column) else 0
}

spec fn bays_before(site: Site, id: Int, end: Int) -> Int {
  claim result >= 0

  if end <= 0 { 0 } else { bays_before(site, id, end - 1) + tower_of(site, id, end - 1) }
}

spec fn tallest(site: Site, booked: [Size], column: Int) -> Int {
  claim result >= 0 and every id in booked { tower_of(site, id, column) <= result }
  claim result == 0 or any id in booked { tower_of(site, id, column) == result }

  last = booked.last() else return 0
  max(tallest(site, booked[..booked.size - 1], column), tower_of(site, last, column))
}

proof fn starts_at_the_deadline(site: Site, progress: Progress, standing: Towers) {
  require progress.days_worked == 0, progress.booked.is_empty(), standing.is_bare()
  require every id, stage in site.stages { progress.days_left.get(id) == stage.days }
  claim days_to_go(site, progress, standing) == promises.deadline(site)

  prove every id, stage in site.stages {
    bays_before(site, id, site.front.width) == stage.access.bays.heights.sum()
  }
}

// Booking a stage only turns the days that were allowed for its bays into moves.
proof fn booking_adds_nothing(
  site: Site,
  days_left: [Size],
  before: [Size],
  after: [Size],
  standing: Towers,
) {
  require before.is_prefix_of(after), days_left.size == site.stages.size
  require every id in after { id < days_left.size and days_left[id] > 0 }
  decreases after.size

  spec count = site.stages.size
  spec width = site.front.width
  claim work_left(site, days_left, after, count) + moves_left(site, after, standing, width)
    <= work_left(site, days_left, before, count) + moves_left(site, before, standing, width)

  if after.size > before.size {
    spec rest = after[..after.size - 1]
    spec id = after[after.size - 1]
    spec is_new = not rest.has(id)
    booking_adds_nothing(site, days_left, before, rest, standing)
    prove every end in 0..width + 1 {
      moves_left(site, after, standing, end)
        <= moves_left(site, rest, standing, end)
          + if is_new { 2 * bays_before(site, id, end) } else { 0 }
    }

    prove every end in 0..count + 1 {
      work_left(site, days_left, after, end)
        == work_left(site, days_left, rest, end)
          - if is_new and id < end { 2 * bays_before(site, id, width) } else { 0 }
    }
  }
}

proof fn each_working_day_counts(
  site: Site,
  date: Date,
  orders: crew.Orders,
  before: Progress,
  morning: Scaffold,
  after: Progress,
  evening: Towers,
) {
  require is_on_course(site, before, morning, date.day_number()), site.calendar.is_worked(date)
  require orders.booked == before.booked.map(id => site.stages[id].access.bays)
  require if before.booked.is_empty() and all_dates_have_come(site, before.days_worked) {
    orders.give_work(morning)
  }

  require orders.lead(morning.towers, evening),
    if orders.give_work(morning) { evening != morning.towers }
  require has_moved_on(before, after), after.days_worked == before.days_worked + 1
  require every id in before.booked {
    if is_ready(site.stages[id], before, date, morning.towers) {
      after.days_left[id] < before.days_left[id]
    }
  }

  claim days_to_go(site, after, evening) < days_to_go(site, before, morning.towers)

  each_move_counts(site, before.booked, orders, morning.towers, evening, site.front.width)
  each_day_of_work_counts(site, before, after, evening)
  if before.days_worked >= promises.longest_wait(site, site.stages)
      and not before.booked.is_empty() {
    prove every stage in site.stages { stage.not_before.day_number() <= date.day_number() } by {
      if date.day_number() < stage.not_before.day_number() {
        site.calendar.counts_a_working_day(date.day_number(), stage.not_before.day_number())
      }
    }

    someone_has_work(site, before, orders, morning, date)
  }
}

proof fn each_move_counts(
  site: Site,
  booked: [Size],
  orders: crew.Orders,
  from: Towers,
  to: Towers,
  end: Int,
) {
  require every id in booked { id < site.stages.size }
  require orders.booked == booked.map(id => site.stages[id].access.bays), orders.lead(from, to)
  require 0 <= end <= from.heights.size

  spec has_moved = any column in 0..end { to.heights[column] != from.heights[column] }
  claim moves_left(site, booked, to, end)
    <= moves_left(site, booked, from, end) - if has_moved { 1 } else { 0 }

  if end > 0 { each_move_counts(site, booked, orders, from, to, end - 1) }
}

proof fn each_day_of_work_counts(site: Site, before: Progress, after: Progress, standing: Towers) {
  require has_moved_on(before, after), before.days_left.size == site.stages.size

  spec count = site.stages.size
  spec width = site.front.width
  claim moves_left(site, after.booked, standing, width)
    <= moves_left(site, before.booked, standing, width)
  claim every id in 0..count {
    work_left(site, after.days_left, after.booked, count)
        + before.days_left[id]
        - after.days_left[id]
      <= work_left(site, before.days_left, before.booked, count)
  }
}

// A stage that's set runs. If none is, then of the booked stages, leaving out one with a head
// start, the first in order waits for no other. So it runs if it has its bays, and otherwise the
// crew has them to raise.
proof fn someone_has_work(
  site: Site,
  progress: Progress,
  orders: crew.Orders,
  scaffold: Scaffold,
  date: Date,
) {
  require progress.can_go_on(site, scaffold.towers), not progress.booked.is_empty()
  require orders.booked == progress.booked.map(id => site.stages[id].access.bays)
  require scaffold.stock == site.stock, scaffold.towers.heights.size == site.front.width
  require every stage in site.stages { stage.not_before.day_number() <= date.day_number() }
  claim orders.give_work(scaffold)
    or any id in progress.booked { is_ready(site.stages[id], progress, date, scaffold.towers) }

  spec booked = progress.booked
  if any id in booked { is_set(site, progress, scaffold.towers, id) } { return }
  prove if progress.leaves_room(site, scaffold.towers) { fit_together(site, booked) }
  one_waits_for_no_other(site, booked)
  prove every early: Size {
    if booked.all(id => id == early) {
      fit_together(site, booked)
    } else {
      any id in booked {
        id != early
          and every first in site.stages[id].after { first == early or not booked.has(first) }
      }
    }
  } by {
    if booked.all(id => id == early) {
      // A stage by itself always fits the stock.
      prove have_bays(site, booked, site.stages[booked[0]].access.bays)
    } else {
      one_waits_for_no_other(site, booked.filter(id => id != early))
    }
  }
}

proof fn one_waits_for_no_other(site: Site, ids: [Size]) {
  require not ids.is_empty(), every id in ids { id < site.stages.size }
  claim any id in ids {
    every first in site.stages[id].after { not ids.has(first) }
  }

  prove site.order.has(ids[0])

  if site.order.find_where(id => ids.has(id)) is some(at) {
    prove every first in site.stages[site.order[at]].after { not ids.has(first) }
  }
}

proof fn still_can_go_on(
  site: Site,
  before: Progress,
  morning: Towers,
  after: Progress,
  evening: Towers,
) {
  require before.can_go_on(site, morning), has_moved_on(before, after)
  require every id in before.booked {
    if morning.includes(site.stages[id].access.bays) {
      evening.includes(site.stages[id].access.bays)
    }
  }

  claim after.can_go_on(site, evening)
}

proof fn no_stage_runs_on_a_bare_front(site: Site, standing: Towers) {
  claim every stage in site.stages {
    if standing.includes(stage.access.bays) { not standing.is_bare() }
  }
}

spec fn is_noted(site: Site, working: [Size], today: Date, before: [Date], after: [Date]) -> Bool {
  after.size == before.size and every column, date in after {
    date == if promises.has_work_in(site, working, column) { today } else { before[column] }
  }
}

// This is `promises.finished_columns_go_first`, in terms of the progress that's been noted.
spec fn clears_in_order(
  site: Site,
  days_left: [Size],
  last_work: [Date],
  morning: Towers,
  evening: Towers,
) -> Bool {
  every struck: Cell {
    every kept: Cell {
      if morning.has(struck)
          and not evening.has(struck)
          and evening.has(kept)
          and every id, stage in site.stages {
            if stage.access.bays.has(kept) { days_left.get(id) == 0 }
          } {
        last_work.get(struck.column) is some(ended)
          and last_work.get(kept.column) is some(kept_ended)
          and (ended, kept.level, struck.column) < (kept_ended, struck.level, kept.column)
      }
    }
  }
}

// A bay that no unfinished stage has is neither booked nor wanted soon.
proof fn unneeded_bays_are_spare(
  site: Site,
  progress: Progress,
  orders: crew.Orders,
  morning: Towers,
  evening: Towers,
) {
  require can_all_finish(site, progress.days_left, progress.booked)
  require orders.booked == progress.booked.map(id => site.stages[id].access.bays)
  require are_still_needed(site, progress.days_left, orders.wanted_soon)
  require orders.are_struck_in_order(progress.last_work, morning, evening)
  claim clears_in_order(site, progress.days_left, progress.last_work, morning, evening)
}
