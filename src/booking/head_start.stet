// A stage that doesn't fit yet can begin to rise from the yard's poles as the booked stages finish.
import ../dependency { max_stages }
import ../progress { Progress, can_all_finish }
import ../scaffold { Towers }
import ../site { Site }
import ./bounds { are_within, limit_in_queue }
import ./forecast { days_to_raise }

// The booked stages must all have their bays already, so that it can't hold poles that they're
// waiting for.
pub fn gets_head_start(
  site: Site,
  progress: Progress,
  standing: Towers,
  wait_days: [Int],
  waiting: [Size],
  id: Size,
) -> Bool {
  proved require id < site.stages.size and can_all_finish(site, progress.days_left, progress.booked)
  proved require every each in waiting { each < site.stages.size }
  proved require are_within(site, wait_days, limit_in_queue(max_stages))
  claim never panics

  proof scaffold.poles_go_with_bays(site.stages[id].access.bays)
  lead_time = days_to_raise(site, site.stages[id].access.bays, standing)
  wait_days[id] <= lead_time
    and progress.booked.all(other => standing.includes(site.stages[other].access.bays))
    and are_bays_free_within(site, progress, wait_days, waiting, lead_time)
}

// Whether the booked stages end within `days`, and so do all that will carry on with their bays. A
// stage can only count on bays that are held until the morning that it can run, as others may be
// struck. `waiting` is in order of start.
fn are_bays_free_within(
  site: Site,
  progress: Progress,
  wait_days: [Int],
  waiting: [Size],
  days: Int,
) -> Bool {
  proved require can_all_finish(site, progress.days_left, progress.booked)
  proved require every id in waiting { id < site.stages.size }
  proved require are_within(site, wait_days, limit_in_queue(max_stages))
  claim never panics

  ends = List.filled_by(site.stages.size, id => wait_days[id] + progress.days_left[id])
  if progress.booked.any(id => ends[id] > days) { return false }

  var holders = copy progress.booked, has_to_wait = List.filled(site.stages.size, false)
  for id in waiting {
    invariant has_to_wait.size == site.stages.size
      and every other in holders { other < site.stages.size }

    stage = site.stages[id]
    holders.retain(other => ends[other] >= wait_days[id])
    if stage.after.any(first => has_to_wait[first])
        or not are_held(site, stage.access.bays, holders) {
      has_to_wait[id] = true
      continue
    }

    if ends[id] > days { return false }
    holders.push(id)
  }

  true
}

// Whether these stages have all of the bays between them.
fn are_held(site: Site, bays: Towers, holders: [Size]) -> Bool {
  proved require every id in holders { id < site.stages.size }
  claim never panics

  for column, height in bays.heights {
    if not holders.any(id => site.stages[id].access.bays.height(column) >= height) { return false }
  }

  true
}
