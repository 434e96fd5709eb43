// Tells a small site's schedule in one line, such as "100 200 200a 100 000".
import ./helpers { every_day, site_file }
import ./schedule
import ./site as sites

// Describes each day by the heights that stand in the evening, and the jobs that ran.
pub fn story(source: Str) -> Text {
  site = sites.parse(source)
  schedule.make(site)
    .map(day => {
      day.evening.towers.heights.map(height => "{height}").join("")
        + day.working.map(id => site.jobs[site.stages[id].job].name).join("")
    })
    .join(" ")
}

pub const left = `"name": "a", "days": 2, "columns": [1, 1]`
pub const right = `"name": "b", "days": 1, "columns": [3, 3]`

pub fn two_floors(
  jobs: [Str],
  poles: Int = 100,
  bays_per_day: Int = 2,
  more: Str = every_day,
) -> Text {
  story(site_file(jobs, ["###", "###"], poles, bays_per_day, more))
}
