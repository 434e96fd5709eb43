import time { Date }

// The first of March 2027 is a Monday.
pub fn march(day: Int) -> Date { Date.of(2027, 3, day) else panic("March has 31 days") }

// A site file that starts on the first of March. Each job is given as its members in JSON.
pub fn site_file(
  jobs: [Str],
  front: [Str] = ["^^^.", "W#WW", "S#DW"],
  poles: Int = 100,
  bays_per_day: Int = 4,
  more: Str = "",
) -> Text {
  rows = front.map(row => "\"{row}\"").join(", ")
  entries = jobs.map(job => "\{{job}}").join(", ")
  """
    \{"name": "1 Test Lane", "start": "2027-03-01", "poles": {poles}, "bays_per_day": {bays_per_day},
    {more} "front": [{rows}], "jobs": [{entries}]}
    """
}
