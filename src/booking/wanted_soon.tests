import ../helpers { every_day, site_file }
import ../scaffold { Cell }
import ../schedule { replay }
import ../site as sites
import ../stories { left, two_floors }

test "bays stay through a short wait, and come down for a long one" {
  again = `"name": "c", "days": 1, "columns": [1, 1], "not_before": `
  expect two_floors([left, again + `"2027-03-06"`]) == "200 200a 200a 200 200 200c 000"
  expect two_floors([left, again + `"2027-03-07"`]) == "200 200a 200a 000 000 200 200c 000"
}

test "a bay isn't kept for a job that can't have its poles, just because another ends soon" {
  jobs = [
    `"name": "long", "days": 20, "columns": [5, 5]`,
    `"name": "low", "days": 1, "columns": [1, 1], "floors": [1, 1]`,
    `"name": "high", "days": 1, "columns": [1, 1], "after": ["low"]`,
    `"name": "short", "days": 3, "columns": [3, 3], "floors": [1, 1]`,
  ]
  days = schedule.make(sites.parse(site_file(jobs, ["#####", "#####", "#####"], 35, 2, every_day)))
  low = days.find_where(day => day.working.has(1)) else panic("every job runs")
  expect days[low + 1].struck() == [Cell { column: 0, level: 0 }]
}

type Column = Int where 1 <= it <= 6
type Floor = Int where 1 <= it <= 4
type Few = Int where 1 <= it <= 3
type SparePoles = Int where 0 <= it <= 20

// A long job holds its poles while many short ones come and go.
data TowerJob { column: Column, top: Floor, days: Few, is_long: Bool, follows_last: Bool }
type TowerJobs = List<TowerJob> where 1 <= it.size <= 12

fn tower_site(jobs: TowerJobs, spare_poles: SparePoles, pace: Few) -> Site {
  entries = List.filled_by(jobs.size, id => {
    job = jobs[id]
    days = if job.is_long { 10 * job.days } else { job.days }
    after = if id > 0 and job.follows_last { "\"j{id - 1}\"" } else { "" }
    """
      "name": "j{id}", "days": {days}, "after": [{after}],
      "columns": [{job.column}, {job.column}], "floors": [1, {job.top}]
      """
  })

  front = ["######", "######", "######", "######"]
  sites.parse(site_file(entries.map(entry => entry[..]), front, 28 + spare_poles, pace))
}

// Whether stages that are under way will keep this one from its poles for more than `wait` days.
fn is_shut_out(site: Site, days_left: [Int], id: Size, wait: Int) -> Bool {
  var together = site.stages[id].access.bays
  for other, stage in site.stages {
    if wait < days_left[other] < stage.days { together = together.union(stage.access.bays) }
  }

  together.poles() > site.stock
}

// Lists the stages that were booked and still waiting when another went ahead on bays that had been
// idle. They keep their own bays meanwhile, so that none is raised in vain.
fn overtaken_stages(site: Site) -> Set<Size> {
  var overtaken = Set<Size>(), in_use = Towers.bare(site.front.width)
  for shift in replay(
    site,
    schedule.make(site).filter(each => site.calendar.is_worked(each.date)),
  ) {
    booked = shift.already_booked
    working = shift.day.working
    if working.any(id => not booked.has(id) and not in_use.includes(site.stages[id].access.bays)) {
      overtaken.extend(booked.filter(id => not working.has(id)))
    }

    in_use = Towers.bare(site.front.width)
    for id in working { in_use = in_use.union(site.stages[id].access.bays) }
  }

  overtaken
}

test "a crew with time to spare leaves no bay up for jobs that can't start for a long while" (
  jobs: TowerJobs,
  spare_poles: SparePoles,
  pace: Few,
) {
  site = tower_site(jobs, spare_poles, pace)
  overtaken = overtaken_stages(site)
  var days_left = site.stages.map(stage => Int(stage.days))
  for day in schedule.make(site) {
    var wanted = Towers.bare(site.front.width)
    for id, stage in site.stages {
      down_and_up = 2 * stage.access.bays.bay_count().ceil_div(pace)
      unfinished = (stage.after + [id]).filter(each => days_left[each] > 0)
      is_far_off = not overtaken.has(id)
        and unfinished.any(each => is_shut_out(site, days_left, each, down_and_up))
      if days_left[id] > 0 and not is_far_off { wanted = wanted.union(stage.access.bays) }
    }

    if site.calendar.is_worked(day.date) and day.raised().size + day.struck().size < pace {
      expect day.evening.towers.bays_not_in(wanted) == []
    }

    for id in day.working { days_left[id] -= 1 }
  }
}
