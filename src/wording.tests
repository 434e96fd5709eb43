// What the tests of the notice and of the diary share. It words things without report.stet.
import time { Date }
import ./helpers { plan_of, site_file }
import ./plan { Plan }
import ./staging { Stage }

pub fn two_visits() -> Plan {
  jobs = [
    `"name": "Point", "days": 2, "columns": [1, 2]`,
    `"name": "Paint", "days": 1, "columns": [2, 2], "not_before": "2027-03-15"`,
  ]
  plan_of(site_file(jobs, [".##", "###"], poles: 20))
}

// Words a date without the tool's own formatter.
pub fn worded(date: Date) -> Text {
  weekdays = ["Thu", "Fri", "Sat", "Sun", "Mon", "Tue", "Wed"]
  months = ["Jan", "Feb", "Mar", "Apr", "May", "Jun", "Jul", "Aug", "Sep", "Oct", "Nov", "Dec"]
  weekday = weekdays[date.day_number().floor_mod(7)]
  "{weekday} {date.day} {months[date.month - 1]} {Int(date.year).zero_pad(4)}"
}

// Names a stage's columns, unless it's the whole of its job.
pub fn worded_columns(works: Plan, stage: Stage) -> Text? {
  sections = stage.access.sections
  if sections == works.site.jobs[stage.job].access.sections { return none }
  left = 1 + try sections.map(section => section.column).min()
  right = 1 + try sections.map(section => section.column).max()
  if left == right { "column {left}" } else { "columns {left} to {right}" }
}
