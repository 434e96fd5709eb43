// Why counting whole weeks, less the days off, is the same as counting a day at a time.
part of calendar

// How often a weekday comes up before the day numbered `end`, if it's one that is worked.
spec fn Calendar.times_worked(self, weekday: Weekday, end: Int) -> Int {
  first = (Int(weekday) + 1 - @start.weekday()).floor_mod(7)
  if @week.has(weekday) { (end - @start.day_number() - first).ceil_div(7) } else { 0 }
}

spec fn Calendar.in_week_before(self, end: Int) -> Int {
  Weekday.all.sum(weekday => @times_worked(weekday, end))
}

spec fn Calendar.lost_before(self, days_off: [Date], end: Int) -> Int {
  days_off.count(day_off => {
    @start.day_number() <= day_off.day_number() < end
      and @week.has(weekday_on(day_off.day_number()))
  })
}

proof fn Calendar.weeks_less_days_off(self, end: Int) {
  require end >= @start.day_number()
  decreases end - @start.day_number()
  claim @worked_before(end) == @in_week_before(end) - @lost_before(@days_off.keys(), end)

  if end > @start.day_number() {
    @weeks_less_days_off(end - 1)
    @one_more_weekday(end - 1)
    @one_more_day_off(@days_off.keys(), end - 1)
  }
}

proof fn Calendar.one_more_weekday(self, day: Int) {
  require day >= @start.day_number()
  claim @in_week_before(day + 1)
    == @in_week_before(day) + if @week.has(weekday_on(day)) { 1 } else { 0 }

  prove every weekday: Weekday {
    @times_worked(weekday, day + 1)
      == @times_worked(weekday, day)
        + if @week.has(weekday) and weekday == weekday_on(day) { 1 } else { 0 }
  }
}

proof fn Calendar.one_more_day_off(self, days_off: [Date], day: Int) {
  require day >= @start.day_number(), days_off.all_distinct(day_off => day_off)

  spec is_lost = @week.has(weekday_on(day))
    and any day_off in days_off { day_off.day_number() == day }
  claim @lost_before(days_off, day + 1) == @lost_before(days_off, day) + if is_lost { 1 } else { 0 }

  if days_off.size > 0 { @one_more_day_off(days_off[..days_off.size - 1], day) }
}
