// Writes site files for the tests' examples, and plans them.
import time { Date }
import ./plan { Plan }
import ./site

// The first of March 2027 is a Monday.
pub fn march(day: Int) -> Date { Date.of(2027, 3, day) else panic("March has 31 days") }

pub fn json_list<T: Shown>(items: [T]) -> Text { "[{items.map(item => "\"{item}\"").join(", ")}]" }

// Each job is given as its members in JSON.
pub fn site_file(
  jobs: [Str],
  front: [Str] = ["^^^.", "W#WW", "S#DW"],
  poles: Int = 100,
  bays_per_day: Int = 4,
  more: Str = "",
  start: Str = "2027-03-01",
) -> Text {
  entries = jobs.map(job => "\{{job}}").join(", ")
  """
    \{"name": "1 Test Lane", "start": "{start}", "poles": {poles}, "bays_per_day": {bays_per_day},
    {more} "front": {json_list(front)}, "jobs": [{entries}]}
    """
}

// Gives the member of a site file, for `more`. Each sweep is given as its members in JSON.
pub fn sweeps(entries: [Str]) -> Text {
  "\"sweeps\": [{entries.map(entry => "\{{entry}}").join(", ")}],"
}

// Gives the member of a site file, for `more`.
pub fn keep_clear(columns: [Int]) -> Text { "\"keep_clear\": {columns}," }

// This is a member of a site file, for `more`.
pub const every_day = `"week": ["mon", "tue", "wed", "thu", "fri", "sat", "sun"],`

pub fn plan_of(source: [u8]) -> Plan { Plan.new(site.parse(source)) }

// Gives the reason that a site file is refused, or "accepted".
pub fn refusal(source: Str) -> Text {
  _ = site.parse(source) catch e { return "{e}" }
  "accepted"
}
