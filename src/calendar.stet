// Which days are worked, and how dates are worded for people.
import time { Date }
import zone

pub type Weekday = mon | tue | wed | thu | fri | sat | sun
pub type Week = List<Weekday> where it.size > 0, "must have a working day"
pub data Calendar { start: Date, week: Week, days_off: Set<Date> }

// Day 0 is the first of January 1970, which was a Thursday.
pub spec fn weekday_on(day_number: Int) -> Weekday {
  match day_number.floor_mod(7) {
    0 => :thu
    1 => :fri
    2 => :sat
    3 => :sun
    4 => :mon
    5 => :tue
    else => :wed
  }
}

fn Calendar.is_in_week(self, date: Date) -> Bool {
  claim result == @week.has(weekday_on(date.day_number()))

  @week.has(Weekday.all[date.weekday() - 1])
}

pub fn Calendar.is_worked(self, date: Date) -> Bool {
  @is_in_week(date) and not @days_off.has(date)
}

// Counts the working days from the start up to `date`, which is left out.
pub fn Calendar.working_days_before(self, date: Date) -> Int {
  if date <= @start { return 0 }
  days = time.days_between(@start, date)
  in_week = Weekday.all.filter(weekday => @week.has(weekday)).sum(weekday => {
    first = (Int(weekday) + 1 - @start.weekday()).floor_mod(7)
    (days - first).ceil_div(7)
  })

  in_week - @days_off.count(day_off => @start <= day_off < date and @is_in_week(day_off))
}

pub fn short_date(date: Date) -> Text { zone.format("%a %-d %b %Y", date.start_of_day()) }

pub fn long_date(date: Date) -> Text { zone.format("%A %-d %B %Y", date.start_of_day()) }
