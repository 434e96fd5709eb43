// Which days are worked, and how dates are worded for people.
import time { Date }
import zone

part proofs/calendar

pub type Weekday = mon | tue | wed | thu | fri | sat | sun
pub type Week = List<Weekday> where it.size > 0, "must have a working day"
pub data Calendar { start: Date, week: Week, days_off: Set<Date> }

// Day 0 is the first of January 1970, which was a Thursday.
pub spec fn weekday_on(day_number: Int) -> Weekday {
  match day_number.floor_mod(7) {
    0 => :thu
    1 => :fri
    2 => :sat
    3 => :sun
    4 => :mon
    5 => :tue
    else => :wed
  }
}

fn Calendar.is_in_week(self, date: Date) -> Bool {
  claim result == @week.has(weekday_on(date.day_number()))

  @week.has(Weekday.all[date.weekday() - 1])
}

pub fn Calendar.is_worked(self, date: Date) -> Bool {
  claim result == @works_on(date.day_number())

  @is_in_week(date) and not @days_off.has(date)
}

// Counts the working days one at a time, from the start up to the day numbered `end`.
pub spec fn Calendar.worked_before(self, end: Int) -> Int {
  decreases max(end - @start.day_number(), 0)
  claim 0 <= result <= max(end - @start.day_number(), 0)

  if end <= @start.day_number() { return 0 }
  @worked_before(end - 1) + if @works_on(end - 1) { 1 } else { 0 }
}

// A later day has at least this working day more behind it.
pub proof fn Calendar.counts_a_working_day(self, day: Int, later: Int) {
  require @start.day_number() <= day < later, @works_on(day)
  decreases later - day
  claim @worked_before(day) < @worked_before(later)

  if later > day + 1 { @counts_a_working_day(day, later - 1) }
}

pub spec fn Calendar.works_on(self, day_number: Int) -> Bool {
  @week.has(weekday_on(day_number))
    and every day_off in @days_off { day_off.day_number() != day_number }
}

// Counts the working days from the start up to `date`, which is left out.
pub fn Calendar.working_days_before(self, date: Date) -> Int {
  claim result == @worked_before(date.day_number())

  if date <= @start { return 0 }
  days = time.days_between(@start, date)
  in_week = Weekday.all.sum(weekday => {
    first = (Int(weekday) + 1 - @start.weekday()).floor_mod(7)
    if @week.has(weekday) { (days - first).ceil_div(7) } else { 0 }
  })

  lost = @days_off.count(day_off => @start <= day_off < date and @is_in_week(day_off))
  prove in_week == @in_week_before(date.day_number())
  prove lost == @lost_before(@days_off.keys(), date.day_number())
  proof @weeks_less_days_off(date.day_number())
  in_week - lost
}

pub fn short_date(date: Date) -> Text { zone.format("%a %-d %b %Y", date.start_of_day()) }

pub fn long_date(date: Date) -> Text { zone.format("%A %-d %B %Y", date.start_of_day()) }
