// What the forecast and the queue keep true while the planner decides.
part of booking

// Stages that are set to run need no poles, and wait for no stage, so they can't get the works
// stuck.
proof fn set_stages_can_go_ahead(site: Site, before: Progress, after: Progress, standing: Towers) {
  require before.can_go_on(site, standing), fits(site, standing)
  require after.days_left == before.days_left, every id in before.booked { after.booked.has(id) }
  require every id in after.booked {
    before.booked.has(id) or (is_set(site, after, standing, id) and after.days_left[id] > 0)
  }

  claim after.can_go_on(site, standing)
}

spec fn is_forecast(site: Site, progress: Progress, waits: [Int]) -> Bool {
  waits.size == site.stages.size and every id, _ in site.stages {
    waits_its_turn(site, progress, waits, id)
      and if progress.is_idle(site) and is_next(site, progress, id) { waits[id] == 0 }
  }
}

spec fn waits_its_turn(site: Site, progress: Progress, waits: [Int], id: Int) -> Bool {
  waits.get(id) is some(wait) and is_long_enough(site, progress, waits, id, wait)
}

// Each stage that comes first would be finished by the end of this wait.
spec fn is_long_enough(site: Site, progress: Progress, waits: [Int], id: Int, wait: Int) -> Bool {
  site.stages.get(id) is some(stage) and every first in stage.after {
    progress.days_left.get(first) is some(left)
      and (left == 0 or waits.get(first) is some(start) and start + left <= wait)
  }
}

// The whole queue could be booked, and so could just the part that's due.
spec fn Queue.is_sound(self, site: Site, progress: Progress) -> Bool {
  can_all_finish(site, progress.days_left, progress.booked + @stages)
    and @due <= @stages.size
    and can_all_finish(site, progress.days_left, progress.booked + @stages[..@due])
    and @held.heights.size == site.front.width
    and have_bays(site, progress.booked + @stages, @held)
    and (@stages.is_empty() or poles_standing(@held) <= site.stock)
    and marks_places(@has_place, progress.days_left, progress.booked + @stages)
}

spec fn marks_places(has_place: [Bool], days_left: [Size], placed: [Size]) -> Bool {
  has_place.size == days_left.size
    and every id, is_marked in has_place { is_marked == (days_left[id] == 0 or placed.has(id)) }
}

// The rest shows that no count overflows. The booked bays take no more than the stock, apart from
// those of a head start, which may take it again.
spec fn is_countable(site: Site, towers: Towers) -> Bool { towers.heights.sum() <= 2 * site.stock }

// Each tower is one that some of these stages need.
spec fn is_made_of(site: Site, ids: [Size], towers: Towers) -> Bool {
  towers.heights.size == site.front.width and every column, height in towers.heights {
    height == 0 or any id in ids {
      id < site.stages.size and site.stages[id].access.bays.heights.get(column) == height
    }
  }
}

proof fn booked_bays_are_countable(
  site: Site,
  progress: Progress,
  standing: Towers,
  towers: Towers,
) {
  require progress.can_go_on(site, standing),
    fits(site, standing),
    is_made_of(site, progress.booked, towers)
  claim is_countable(site, towers)

  prove every other: Towers {
    if fits(site, other) and every id in progress.booked {
      standing.includes(site.stages[id].access.bays) or other.includes(site.stages[id].access.bays)
    } {
      is_countable(site, towers)
    }
  } by {
    scaffold.poles_go_with_bays(standing)
    scaffold.poles_go_with_bays(other)
    prove every column, height in towers.heights {
      height <= standing.heights[column] + other.heights[column]
    }

    prove every end in 0..site.front.width + 1 {
      towers.heights[..end].sum() <= standing.heights[..end].sum() + other.heights[..end].sum()
    }
  }
}

// A wait begins as no more than the days to raise two stocks of bays, and each stage that's put
// ahead of it adds no more than a calendar.
spec fn wait_limit(stages_ahead: Int) -> Int { (1 << 57) + stages_ahead * days_in_calendar }

spec fn are_within(site: Site, days: [Int], limit: Int) -> Bool {
  days.size == site.stages.size and every count in days { 0 <= count <= limit }
}

spec fn Hold.is_in_bounds(self, site: Site) -> Bool {
  @bays.heights.size == site.front.width
    and is_countable(site, @bays)
    and 0 <= @days <= wait_limit(2 * max_stages + 1)
}
