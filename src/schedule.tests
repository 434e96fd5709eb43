// When stages run, how long the works may last, and what holds of any schedule.
import ./helpers { every_day, plan_of, site_file }
import ./report
import ./samples { SampleSite }
import ./site as sites
import ./stories { left, story, two_floors }

test "a job starts the day after its bays are up, and they come down the day after it ends" {
  expect two_floors([left], bays_per_day: 1) == "100 200 200a 200a 100 000"
}

test "the scaffold waits through days off" {
  expect two_floors([left], more: `"days_off": ["2027-03-03", "2027-03-05"],`)
    == "200 200a 200 200a 200 200 200 000"
}

expect Date.of(9999, 12, 31)?.day_number() == end_of_calendar - 1

test "works can end on the calendar's last day, but not after it" {
  source = site_file([left], ["#"], more: every_day)
  expect story(source.replace("2027-03-01", "9999-12-28")) == "1 1a 1a 0"
  expect story(source.replace("2027-03-01", "9999-12-29")) fails PastCalendar {}
}

const too_long = "the works would last more than 3,650 days"

// Gives the length of the works on one bay, or the reason that they're refused.
fn length_of(jobs: [Str], start: Str = "2027-03-01", more: Str = every_day) -> Text {
  site = sites.parse(site_file(jobs, ["#"], more: more, start: start))
  days = make(site) catch e { return "{e}" }
  "{days.size} days"
}

test "the last bay has to be down by the 3,650th day" {
  expect length_of([`"name": "a", "days": 3648`]) == "3650 days"
  expect length_of([`"name": "a", "days": 3649`]) == too_long
  expect length_of([`"name": "a", "days": 3652425`]) == too_long
}

test "the longest works get their notice" {
  source = site_file([`"name": "Carve", "days": 3648`], ["#"], 7, 1, every_day)
  expect report.notice(plan_of(source)) == """
    1 Test Lane
    Scaffolding stands for 3,650 days: Mon 1 Mar 2027 to Wed 25 Feb 2037.
    It's largest on Mon 1 Mar 2027, with 1 bay and 7 of the 7 poles.

    Job          Work  When
    Carve  3,648 days  Tue 2 Mar 2027 to Tue 24 Feb 2037

    Column     Wrapped  When
         1  3,650 days  Mon 1 Mar 2027 to Wed 25 Feb 2037

    """
}

test "days off and bare days count toward the limit" {
  expect length_of([`"name": "a", "days": 520`], more: `"week": ["wed"],`) == "3650 days"
  expect length_of([`"name": "a", "days": 520`], more: `"week": ["thu"],`) == too_long
  expect length_of([`"name": "a", "days": 1, "not_before": "2037-02-24"`]) == "3650 days"
  expect length_of([`"name": "a", "days": 1, "not_before": "2037-02-25"`]) == too_long
}

test "the refusal names the first job in the file whose own date is past the limit" {
  follows = `"name": "follows", "days": 1, "after": ["far"]`
  near = `"name": "near", "days": 1, "not_before": "2037-02-26"`
  far = `"name": "far", "days": 1, "not_before": "9999-12-31"`
  expect length_of([follows, near, far]) == "{too_long}: 'near' can't begin before 2037-02-26"
  expect length_of([follows, far, near]) == "{too_long}: 'far' can't begin before 9999-12-31"
}

test "the year 9999 is the reason only if it's passed before the limit" {
  long = [`"name": "a", "days": 3649`]
  expect length_of([`"name": "a", "days": 3648`], "9990-01-03") == "3650 days"
  expect length_of(long, "9990-01-03") == too_long
  expect length_of(long, "9990-01-04") == "the works would run past the year 9999"
}

test "any site gets a schedule, in which every bay that's raised is used" (sample: SampleSite) {
  site = sample.site()
  var unused = Set<Cell>()
  for day in make(site) {
    unused.retain(bay => not day.working.any(id => site.stages[id].access.bays.has(bay)))
    for bay in day.struck() { expect not unused.has(bay) }
    unused.extend(day.raised())
  }
}

test "a working day is idle only while a stage waits for its date" (sample: SampleSite) {
  site = sample.site()
  for day in make(site) {
    is_idle =
      site.calendar.is_worked(day.date) and day.working.is_empty() and day.morning == day.evening
    if is_idle { expect site.stages.any(stage => stage.not_before > day.date) }
  }
}

test "the stages that run are just those whose date, turn and bays have come" (sample: SampleSite) {
  site = sample.site()
  var days_left = site.stages.map(stage => Int(stage.days))
  for day in make(site) {
    for id, stage in site.stages {
      can_run = sample.is_worked(day.date)
        and days_left[id] > 0
        and stage.not_before <= day.date
        and stage.after.all(first => days_left[first] == 0)
        and stage.access.bays.bays_not_in(day.morning.towers).is_empty()
      expect day.working.count(each => each == id) == if can_run { 1 } else { 0 }
    }

    for id in day.working { days_left[id] -= 1 }
  }
}

// A working day, with what a schedule doesn't keep: the stages that were booked overnight, and the
// crew's orders.
pub data Shift { day: Day, already_booked: List<Size>, orders: crew.Orders }

// Plays a schedule's working days again, to see those.
pub fn replay(site: Site, working_days: [Day]) -> List<Shift> {
  planner = Planner.new(site)
  var progress = Progress.new(site), scaffold = Scaffold.new(site.front.width, site.stock)
  var shifts = List<Shift>()
  for day in working_days {
    var preview = copy progress
    orders = planner.book(site, day.date, edit preview, scaffold.towers)
    shifts.push(Shift { day, already_booked: progress.booked, orders })
    expect work_day(site, planner, day.date, edit progress, edit scaffold) == day.working
  }

  shifts
}
