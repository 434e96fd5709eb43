// How far the works have got, and what has to be true of that for them to go on.
import time { Date }
import ./counts { days_in_calendar }
import ./scaffold { Towers, poles_standing }
import ./site { Site }
import ./staging { Stage }

pub data Progress {
  days_worked: Size,
  days_left: List<Size>,  // This has an entry for each stage.
  // A booked stage keeps its bays until it's finished, so no bay is raised in vain.
  booked: List<Size>,
  // For each column, this is the last day on which a stage with a bay there ran, or else the start.
  last_work: List<Date>,
}

pub fn Progress.new(site: Site) -> Progress {
  Progress {
    days_worked: 0,
    days_left: site.stages.map(stage => Size(stage.days)),
    booked: [],
    last_work: List.filled(site.front.width, site.calendar.start),
  }
}

// Takes a day off each stage that ran, and lets go of those that are finished.
pub fn Progress.count_day(edit self, working: [Size]) {
  proved require @days_worked <= days_in_calendar
  proved require every id in @booked { id < @days_left.size }
  proved require every id in working { @days_left.get(id) != 0 }
  claim never panics
  claim @days_worked == old @days_worked + 1
  claim @last_work == old @last_work
  claim has_moved_on(old self, self)
  claim every id, left in @days_left {
    left == (old self).days_left[id] - if working.has(id) { 1 } else { 0 }
  }

  days_left: List<Size> = List.filled_by(@days_left.size, id => {
    if working.has(id) { @days_left[id] - 1 } else { @days_left[id] }
  })

  @booked.retain(id => days_left[id] > 0)
  @days_left = days_left
  @days_worked += 1
}

// Lists those of `ids` that can run today, on the bays that stand.
pub fn Progress.ready_stages(
  self,
  site: Site,
  ids: [Size],
  date: Date,
  standing: Towers,
) -> List<Size> {
  proved require @days_left.size == site.stages.size and every id in ids { id < site.stages.size }
  claim never panics
  claim every id: Size {
    result.has(id)
      == (ids.has(id) and @days_left[id] > 0 and is_ready(site.stages[id], self, date, standing))
  }

  ids.filter(id => can_run(site, @days_left, id, date, standing))
}

fn can_run(site: Site, days_left: [Size], id: Size, date: Date, standing: Towers) -> Bool {
  proved require id < site.stages.size and days_left.size == site.stages.size
  claim never panics

  stage = site.stages[id]
  days_left[id] > 0
    and date >= stage.not_before
    and stage.after.all(first => days_left[first] == 0)
    and standing.includes(stage.access.bays)
}

pub spec fn is_ready(stage: Stage, progress: Progress, date: Date, standing: Towers) -> Bool {
  stage.not_before.day_number() <= date.day_number()
    and standing.includes(stage.access.bays)
    and every first in stage.after { progress.days_left.get(first) == 0 }
}

// No stage has more days left than it had, and those that were booked still are, unless they're
// done.
pub spec fn has_moved_on(before: Progress, after: Progress) -> Bool {
  after.days_left.size == before.days_left.size
    and (every id, left in after.days_left { left <= before.days_left[id] })
    and every id: Size {
      after.booked.has(id) == (before.booked.has(id) and after.days_left.get(id) != 0)
    }
}

pub spec fn are_days_left(site: Site, days_left: [Size]) -> Bool {
  days_left.size == site.stages.size and every left in days_left { left <= days_in_calendar }
}

// Each booked stage has days left, and none waits for a stage that's neither finished nor booked.
pub spec fn can_all_finish(site: Site, days_left: [Size], booked: [Size]) -> Bool {
  are_days_left(site, days_left) and every id in booked {
    id < site.stages.size
      and days_left[id] > 0
      and every first in site.stages[id].after { days_left.get(first) == 0 or booked.has(first) }
  }
}

// The booked stages have room for their bays, once those that are set to run are done. Or else they
// all have their bays, apart from one with a head start, which none of them waits for.
pub spec fn Progress.can_go_on(self, site: Site, standing: Towers) -> Bool {
  can_all_finish(site, @days_left, @booked)
    and (@booked.is_empty() or @leaves_room(site, standing) or any early: Size {
      every id in @booked {
        id == early
          or (standing.includes(site.stages[id].access.bays)
            and not site.stages[id].after.has(early))
      }
    })
}

pub spec fn Progress.leaves_room(self, site: Site, standing: Towers) -> Bool {
  any whole: Towers {
    fits(site, whole) and every id in @booked {
      id < site.stages.size
        and (whole.includes(site.stages[id].access.bays) or is_set(site, self, standing, id))
    }
  }
}

// The stage's bays all stand, and the stages that come first are finished.
pub spec fn is_set(site: Site, progress: Progress, standing: Towers, id: Size) -> Bool {
  id < site.stages.size
    and standing.includes(site.stages[id].access.bays)
    and is_next(site, progress, id)
}

// All the stages that come first are finished.
pub spec fn is_next(site: Site, progress: Progress, id: Int) -> Bool {
  site.stages.get(id) is some(stage)
    and every first in stage.after { progress.days_left.get(first) == 0 }
}

// Nothing is booked, and no stage is waiting for its date.
pub spec fn Progress.is_idle(self, site: Site) -> Bool {
  @booked.is_empty() and all_dates_have_come(site, @days_worked)
}

pub spec fn all_dates_have_come(site: Site, days_worked: Int) -> Bool {
  every stage in site.stages {
    site.calendar.worked_before(stage.not_before.day_number()) <= days_worked
  }
}

// One scaffold within the stock has the bays of all these stages.
pub spec fn fit_together(site: Site, ids: [Size]) -> Bool {
  any whole: Towers { fits(site, whole) and have_bays(site, ids, whole) }
}

pub spec fn fits(site: Site, towers: Towers) -> Bool {
  towers.heights.size == site.front.width and poles_standing(towers) <= site.stock
}

pub spec fn have_bays(site: Site, ids: [Size], towers: Towers) -> Bool {
  every id in ids {
    id < site.stages.size and towers.includes(site.stages[id].access.bays)
  }
}

// Each tower is one that an unfinished stage has.
pub spec fn are_still_needed(site: Site, days_left: [Size], towers: Towers) -> Bool {
  every column, height in towers.heights {
    height == 0 or any id, stage in site.stages {
      days_left.get(id) != 0 and stage.access.bays.heights.get(column) == height
    }
  }
}
