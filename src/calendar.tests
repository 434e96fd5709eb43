import ./helpers { march }

type DayOfMarch = Int where 1 <= it <= 31

test "weekends and days off aren't worked" {
  calendar = Calendar {
    start: march(1),
    week: [:mon, :tue, :wed, :thu, :fri],
    days_off: Set.of([march(3)]),
  }

  worked = march(1).through(march(8)).filter(date => calendar.is_worked(date))
  expect worked.map(date => Int(date.day)) == [1, 2, 4, 5, 8]
}

test "working days are counted as if one at a time" (
  week: Week,
  days_off: List<DayOfMarch>,
  start: DayOfMarch,
  end: DayOfMarch,
) {
  calendar = Calendar {
    start: march(start),
    week,
    days_off: Set.of(days_off.map(day => march(day))),
  }

  var expected = 0
  for day in start..end {
    if calendar.is_worked(march(day)) { expected += 1 }
  }

  expect calendar.working_days_before(march(end)) == expected
}

expect short_date(march(1)) == "Mon 1 Mar 2027"
expect long_date(march(31)) == "Wednesday 31 March 2027"
