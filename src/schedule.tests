import ./helpers { every_day, site_file }
import ./samples { SampleSite }
import ./site as sites

// Describes each day by the heights that stand in the evening, and the jobs that ran.
fn story(source: Str) -> Text {
  site = sites.parse(source)
  make(site)
    .map(day => {
      day.evening.towers.heights.map(height => "{height}").join("")
        + day.working.map(id => site.jobs[site.stages[id].job].name).join("")
    })
    .join(" ")
}

const left = `"name": "a", "days": 2, "columns": [1, 1]`
const right = `"name": "b", "days": 1, "columns": [3, 3]`

fn two_floors(jobs: [Str], poles: Int = 100, bays_per_day: Int = 2, more: Str = every_day) -> Text {
  story(site_file(jobs, ["###", "###"], poles, bays_per_day, more))
}

test "a job starts the day after its bays are up, and they come down the day after it ends" {
  expect two_floors([left], bays_per_day: 1) == "100 200 200a 200a 100 000"
}

test "jobs run side by side if there are poles for both, and otherwise take turns" {
  expect two_floors([left, right], poles: 28) == "200 202a 202ab 101 000"
  expect two_floors([left, right], poles: 14) == "200 200a 200a 101 002 002b 000"
}

test "the scaffold waits through days off" {
  expect two_floors([left], more: `"days_off": ["2027-03-03", "2027-03-05"],`)
    == "200 200a 200 200a 200 200 200 000"
}

test "jobs that follow each other share a scaffold" {
  expect two_floors([`"name": "c", "days": 1, "columns": [1, 1], "after": ["a"]`, left])
    == "200 200a 200a 200c 000"
}

test "the job with the most work behind it gets the poles first" {
  last = `"name": "c", "days": 2, "columns": [3, 3], "after": ["b"]`
  expect two_floors([left, right, last], poles: 14).starts_with("002 002b")
}

test "the work behind a job is counted to the end of its chain" {
  second = `"name": "c", "days": 1, "columns": [3, 3], "after": ["b"]`
  third = `"name": "d", "days": 1, "columns": [3, 3], "after": ["c"]`
  expect two_floors([left, right, second, third], poles: 14).starts_with("002 002b")
}

test "of two jobs with equal work behind them, the one listed first gets the poles" {
  other = `"name": "b", "days": 2, "columns": [3, 3]`
  expect two_floors([left, other], poles: 14).starts_with("200 200a")
  expect two_floors([other, left], poles: 14).starts_with("002 002b")
}

// The stock is enough for one of the three bays.
fn one_bay(jobs: [Str]) -> Text { story(site_file(jobs, ["D#S"], 7, 1, more: "")) }

test "a chain of jobs is finished on its bays, though another has waited longer" {
  second = `"name": "c", "days": 2, "columns": [1, 1], "after": ["a"]`
  third = `"name": "d", "days": 2, "columns": [1, 1], "after": ["c"]`
  expect one_bay([left, second, third, right])
    == "100 100a 100a 100c 100c 100 100 100d 100d 000 001 001b 001 001 000"
}

test "a job takes over the bays that stand with no link, and ahead of one with more work" {
  bell = `"name": "c", "days": 1, "columns": [1, 1], "not_before": "2027-03-04"`
  sign = `"name": "b", "days": 2, "columns": [3, 3]`
  expect one_bay([left, bell, sign]) == "100 100a 100a 100c 000 000 000 001 001b 001b 000"
}

test "a job whose date hasn't come loses its bays to one that's waiting" {
  gloss = `"name": "c", "days": 2, "columns": [1, 1], "after": ["a"], "not_before": "2027-03-05"`
  expect one_bay([left, gloss, right])
    == "100 100a 100a 000 001 001 001 001b 000 100 100c 100c 100 100 000"
}

test "a job that lacks one of its bays waits its turn" {
  low = left + `, "floors": [1, 1]`
  high = `"name": "c", "days": 1, "columns": [1, 1], "after": ["a"], "not_before": "2027-03-05"`
  expect two_floors([low, right, high], poles: 14) == "100 100a 101a 002 002b 101 200 200c 000"
}

test "a job runs on the bays that are left, even if another has begun to take their poles" {
  late = `"name": "c", "days": 3, "columns": [1, 1], "floors": [1, 1], "not_before": "2027-03-06"`
  expect two_floors([left, right, late], poles: 14, bays_per_day: 1)
    == "100 200 200a 200a 100 101c 101c 101c 001 002 002b 001 000"
}

test "jobs that take over one scaffold together are listed with the most work first" {
  short = `"name": "c", "days": 1, "columns": [1, 1], "after": ["a"]`
  long = `"name": "d", "days": 2, "columns": [1, 1], "after": ["a"]`
  also_short = short.replace(`"c"`, `"e"`)
  expect two_floors([left, short, long, also_short]) == "200 200a 200a 200dce 200d 000"
}

expect Date.of(9999, 12, 31)?.day_number() == end_of_calendar - 1

test "works can end on the calendar's last day, but not after it" {
  source = site_file([left], ["#"], more: every_day)
  expect story(source.replace("2027-03-01", "9999-12-28")) == "1 1a 1a 0"
  expect story(source.replace("2027-03-01", "9999-12-29")) fails PastCalendar {}
}

const too_long = "the works would last more than 3,650 days"

// Gives the length of the works on one bay, or the reason that they're refused.
fn length_of(jobs: [Str], start: Str = "2027-03-01", more: Str = every_day) -> Text {
  site = sites.parse(site_file(jobs, ["#"], more: more, start: start))
  days = make(site) catch e { return "{e}" }
  "{days.size} days"
}

test "the last bay has to be down by the 3,650th day" {
  expect length_of([`"name": "a", "days": 3648`]) == "3650 days"
  expect length_of([`"name": "a", "days": 3649`]) == too_long
  expect length_of([`"name": "a", "days": 3652425`]) == too_long
}

test "days off and bare days count toward the limit" {
  expect length_of([`"name": "a", "days": 520`], more: `"week": ["wed"],`) == "3650 days"
  expect length_of([`"name": "a", "days": 520`], more: `"week": ["thu"],`) == too_long
  expect length_of([`"name": "a", "days": 1, "not_before": "2037-02-24"`]) == "3650 days"
  expect length_of([`"name": "a", "days": 1, "not_before": "2037-02-25"`]) == too_long
}

test "the refusal names the first job in the file whose own date is past the limit" {
  follows = `"name": "follows", "days": 1, "after": ["far"]`
  near = `"name": "near", "days": 1, "not_before": "2037-02-26"`
  far = `"name": "far", "days": 1, "not_before": "9999-12-31"`
  expect length_of([follows, near, far]) == "{too_long}: 'near' can't begin before 2037-02-26"
  expect length_of([follows, far, near]) == "{too_long}: 'far' can't begin before 9999-12-31"
}

test "the year 9999 is the reason only if it's passed before the limit" {
  long = [`"name": "a", "days": 3649`]
  expect length_of([`"name": "a", "days": 3648`], "9990-01-03") == "3650 days"
  expect length_of(long, "9990-01-03") == too_long
  expect length_of(long, "9990-01-04") == "the works would run past the year 9999"
}

test "a scaffold goes up just in time for its job's date" {
  expect two_floors([left + `, "not_before": "2027-03-06"`], bays_per_day: 1)
    == "000 000 000 100 200 200a 200a 100 000"
  expect two_floors([left + `, "not_before": "2027-03-07"`], more: "")
    == "000 000 000 000 200 200 200 200a 200a 000"
  expect two_floors([left + `, "not_before": "1999-01-01"`]) == "200 200a 200a 000"
}

test "a scaffold stands through a shutdown, unless its job's date leaves time to raise it after" {
  shutdown = every_day + `"days_off": ["2027-03-03", "2027-03-04", "2027-03-05"],`
  expect two_floors([left + `, "not_before": "2027-03-06"`], more: shutdown)
    == "000 200 200 200 200 200a 200a 000"
  expect two_floors([left + `, "not_before": "2027-03-07"`], more: shutdown)
    == "000 000 000 000 000 200 200a 200a 000"
}

test "two jobs with one date are both ready for it" {
  date = `, "not_before": "2027-03-05"`
  expect two_floors([left + date, right + date]) == "000 000 200 202 202ab 200a 000"
}

test "the next job's scaffold rises while the one before it finishes" {
  expect two_floors([left, right + `, "after": ["a"]`]) == "200 200a 202a 002b 000"
}

test "a job that's short of poles gets a head start with those in the yard" {
  expect two_floors([left, right], poles: 21) == "200 200a 201a 102 002b 000"
}

// The yard has poles for one of b's two bays, which take two days to raise. It waits for a and the
// rest of the jobs, which are given without their column, as they're all on the left.
fn head_start(rest: [Str]) -> Text {
  others = rest.map(job => job + `, "columns": [1, 1]`)
  jobs = [`"name": "a", "days": 3, "columns": [1, 1]`, right] + others.map(job => job[..])
  two_floors(jobs, poles: 21, bays_per_day: 1)
}

test "a head start is timed from the end of a chain that carries on with the bays" {
  second = `"name": "c", "days": 1, "after": ["a"]`
  expect head_start([]) == "100 200 200a 201a 201a 101 102 002b 001 000"
  expect head_start([second]) == "100 200 200a 200a 201a 201c 101 102 002b 001 000"
  expect head_start([`"name": "d", "days": 2, "after": ["c"]`, second])
    == "100 200 200a 200a 200a 200c 201d 201d 101 102 002b 001 000"
}

test "the next house isn't wrapped until the last day of work on the first" {
  paint = `"name": "c", "days": 3, "columns": [1, 1], "after": ["a"]`
  expect two_floors([left, paint, right], poles: 21, more: "")
    == "200 200a 200a 200c 200c 200 200 201c 102 002b 000"
}

test "a head start allows for a job whose date comes just as the bays are free, but no later" {
  expect head_start([`"name": "c", "days": 2, "not_before": "2027-03-06"`])
    == "100 200 200a 200a 200a 201c 201c 101 102 002b 001 000"
  expect head_start([`"name": "c", "days": 2, "not_before": "2027-03-07"`])
    == "100 200 200a 201a 201a 101 102 102b 101 201 200c 200c 100 000"
}

test "a head start doesn't wait for a job that comes after one which won't carry on" {
  jobs = [
    `"name": "a", "days": 7, "columns": [1, 1]`,
    right,
    `"name": "c", "days": 5, "columns": [1, 1], "after": ["b"]`,
  ]
  expect two_floors(jobs, poles: 21, bays_per_day: 1)
    .starts_with("100 200 200a 200a 200a 200a 200a 201a 201a 101 102 102b")
}

test "a head start doesn't wait for a job whose bays will have been idle" {
  low = `"name": "c", "days": 1, "floors": [1, 1], "after": ["a"]`
  expect head_start([low, `"name": "d", "days": 5, "after": ["c"]`])
    == "100 200 200a 200a 201a 101c 102 102b 101 201 200d 200d 200d 200d 200d 100 000"
}

test "a head start allows for a job that carries on with the bays of two others" {
  jobs = [
    `"name": "a", "days": 3, "columns": [1, 1]`,
    `"name": "b", "days": 3, "columns": [2, 2]`,
    `"name": "c", "days": 2, "columns": [1, 2], "after": ["a", "b"]`,
    `"name": "d", "days": 1, "columns": [4, 5]`,
  ]
  expect story(site_file(jobs, ["#####"], 19, 2, every_day))
    == "11000 11000ab 11000ab 11000ab 11000c 11010c 01011 00011d 00000"
}

test "bays stay through a short wait, and come down for a long one" {
  again = `"name": "c", "days": 1, "columns": [1, 1], "not_before": `
  expect two_floors([left, again + `"2027-03-06"`]) == "200 200a 200a 200 200 200c 000"
  expect two_floors([left, again + `"2027-03-07"`]) == "200 200a 200a 000 000 200 200c 000"
}

test "a bay isn't kept for a job that can't have its poles, just because another ends soon" {
  jobs = [
    `"name": "long", "days": 20, "columns": [5, 5]`,
    `"name": "low", "days": 1, "columns": [1, 1], "floors": [1, 1]`,
    `"name": "high", "days": 1, "columns": [1, 1], "after": ["low"]`,
    `"name": "short", "days": 3, "columns": [3, 3], "floors": [1, 1]`,
  ]
  days = make(sites.parse(site_file(jobs, ["#####", "#####", "#####"], 35, 2, every_day)))
  low = days.find_where(day => day.working.has(1)) else panic("every job runs")
  expect days[low + 1].struck() == [Cell { column: 0, level: 0 }]
}

test "the house that was finished first is cleared to the ground first" {
  jobs = [
    `"name": "a", "days": 2, "columns": [1, 2], "not_before": "2027-03-08"`,
    `"name": "b", "days": 1, "columns": [3, 4], "not_before": "2027-03-08"`,
  ]
  expect story(site_file(jobs, ["W#W#", "D#D#"], 100, 2))
    == "0000 1100 2200 2211 2222 2222 2222 2222ab 2211a 2200 1100 0000"
}

test "spare bays over today's work go after a finished column's" {
  jobs = [`"name": "a", "days": 1`, `"name": "b", "days": 2, "only": ["shop"], "after": ["a"]`]
  expect story(site_file(jobs, ["W#W", "SSD"], 54, 3)) == "111 222 222a 120b 110b 110 110 000"
}

test "a bay that's wanted soon goes last, though its column's work ended first" {
  jobs = [
    `"name": "a", "days": 3, "columns": [2, 3]`,
    `"name": "b", "days": 1, "columns": [2, 2], "floors": [1, 1], "after": ["a"]`,
    `"name": "c", "days": 1, "columns": [1, 1], "after": ["b"]`,
    `"name": "d", "days": 1, "columns": [3, 3], "floors": [1, 1], "after": ["c"]`,
  ]
  expect two_floors(jobs, poles: 24, bays_per_day: 1, more: "")
    == "010 011 021 022 022a 022 022 022a 022a 021b 121 111 111 111 211 201c 101d 001 000"
}

test "any site gets a schedule, in which every bay that's raised is used" (sample: SampleSite) {
  site = sample.site()
  var unused = Set<Cell>()
  for day in make(site) {
    unused.retain(bay => not day.working.any(id => site.stages[id].access.bays.has(bay)))
    for bay in day.struck() { expect not unused.has(bay) }
    unused.extend(day.raised())
  }
}

test "a working day is idle only while a stage waits for its date" (sample: SampleSite) {
  site = sample.site()
  for day in make(site) {
    is_idle =
      site.calendar.is_worked(day.date) and day.working.is_empty() and day.morning == day.evening
    if is_idle { expect site.stages.any(stage => stage.not_before > day.date) }
  }
}

test "the stages that run are just those whose date, turn and bays have come" (sample: SampleSite) {
  site = sample.site()
  var days_left = site.stages.map(stage => Int(stage.days))
  for day in make(site) {
    for id, stage in site.stages {
      can_run = sample.is_worked(day.date)
        and days_left[id] > 0
        and stage.not_before <= day.date
        and stage.after.all(first => days_left[first] == 0)
        and stage.access.bays.bays_not_in(day.morning.towers).is_empty()
      expect day.working.count(each => each == id) == if can_run { 1 } else { 0 }
    }

    for id in day.working { days_left[id] -= 1 }
  }
}

// A working day, with what a schedule doesn't keep: the stages that were booked overnight, and the
// crew's orders.
pub data Shift { day: Day, already_booked: List<Size>, orders: crew.Orders }

// Plays a schedule's working days again, to see those.
pub fn replay(site: Site, working_days: [Day]) -> List<Shift> {
  planner = Planner.new(site)
  var progress = Progress.new(site), scaffold = Scaffold.new(site.front.width, site.stock)
  var shifts = List<Shift>()
  for day in working_days {
    var preview = copy progress
    orders = planner.book(site, day.date, edit preview, scaffold.towers)
    shifts.push(Shift { day, already_booked: progress.booked, orders })
    expect work_day(site, planner, day.date, edit progress, edit scaffold) == day.working
  }

  shifts
}

test "each day's strikes are the first of the spare bays, in their order" (sample: SampleSite) {
  site = sample.site()
  bare = Towers.bare(site.front.width)
  var ended = Map<Size, Date>()
  for shift in replay(site, make(site).filter(each => sample.is_worked(each.date))) {
    Shift { day, orders, .. } = shift
    for id in day.working {
      for bay in site.stages[id].access.bays.bays_not_in(bare) { ended[bay.column] = day.date }
    }

    spare = day.morning.towers.bays_not_in(bare)
      .filter(bay => not orders.booked.any(bays => bays.has(bay)))
      .sorted_by(bay => (orders.wanted_soon.has(bay), ended[bay.column], -bay.level, bay.column))
    expect Set.of(day.struck()) == Set.of(spare[..day.struck().size])
  }
}

type Column = Int where 1 <= it <= 6
type Floor = Int where 1 <= it <= 4
type Few = Int where 1 <= it <= 3
type SparePoles = Int where 0 <= it <= 20

// A long job holds its poles while many short ones come and go.
data TowerJob { column: Column, top: Floor, days: Few, is_long: Bool, follows_last: Bool }
type TowerJobs = List<TowerJob> where 1 <= it.size <= 12

fn tower_site(jobs: TowerJobs, spare_poles: SparePoles, pace: Few) -> Site {
  entries = List.filled_by(jobs.size, id => {
    job = jobs[id]
    days = if job.is_long { 10 * job.days } else { job.days }
    after = if id > 0 and job.follows_last { "\"j{id - 1}\"" } else { "" }
    """
      "name": "j{id}", "days": {days}, "after": [{after}],
      "columns": [{job.column}, {job.column}], "floors": [1, {job.top}]
      """
  })

  front = ["######", "######", "######", "######"]
  sites.parse(site_file(entries.map(entry => entry[..]), front, 28 + spare_poles, pace))
}

// Whether stages that are under way will keep this one from its poles for more than `wait` days.
fn is_shut_out(site: Site, days_left: [Int], id: Size, wait: Int) -> Bool {
  var together = site.stages[id].access.bays
  for other, stage in site.stages {
    if wait < days_left[other] < stage.days { together = together.union(stage.access.bays) }
  }

  together.poles() > site.stock
}

// Lists the stages that were booked and still waiting when another went ahead on bays that had been
// idle. They keep their own bays meanwhile, so that none is raised in vain.
fn overtaken_stages(site: Site) -> Set<Size> {
  var overtaken = Set<Size>(), in_use = Towers.bare(site.front.width)
  for shift in replay(site, make(site).filter(each => site.calendar.is_worked(each.date))) {
    booked = shift.already_booked
    working = shift.day.working
    if working.any(id => not booked.has(id) and not in_use.includes(site.stages[id].access.bays)) {
      overtaken.extend(booked.filter(id => not working.has(id)))
    }

    in_use = Towers.bare(site.front.width)
    for id in working { in_use = in_use.union(site.stages[id].access.bays) }
  }

  overtaken
}

test "a booked job keeps its bays while another goes ahead of it on idle ones" {
  jobs = [
    `"name": "a", "days": 1, "columns": [2, 2]`,
    `"name": "b", "days": 1, "columns": [3, 3]`,
    `"name": "c", "days": 1, "columns": [1, 1], "floors": [1, 1], "after": ["b"]`,
    `"name": "d", "days": 10, "columns": [3, 3], "after": ["c"]`,
    `"name": "e", "days": 10, "columns": [1, 1]`,
  ]
  expect two_floors(jobs, poles: 31, bays_per_day: 1)
    == "001 002 102b 202c {"212ed ".repeat(10)}112 122 121a 021 020 010 000"
}

test "a crew with time to spare leaves no bay up for jobs that can't start for a long while" (
  jobs: TowerJobs,
  spare_poles: SparePoles,
  pace: Few,
) {
  site = tower_site(jobs, spare_poles, pace)
  overtaken = overtaken_stages(site)
  var days_left = site.stages.map(stage => Int(stage.days))
  for day in make(site) {
    var wanted = Towers.bare(site.front.width)
    for id, stage in site.stages {
      down_and_up = 2 * stage.access.bays.bay_count().ceil_div(pace)
      unfinished = (stage.after + [id]).filter(each => days_left[each] > 0)
      is_far_off = not overtaken.has(id)
        and unfinished.any(each => is_shut_out(site, days_left, each, down_and_up))
      if days_left[id] > 0 and not is_far_off { wanted = wanted.union(stage.access.bays) }
    }

    if site.calendar.is_worked(day.date) and day.raised().size + day.struck().size < pace {
      expect day.evening.towers.bays_not_in(wanted) == []
    }

    for id in day.working { days_left[id] -= 1 }
  }
}
