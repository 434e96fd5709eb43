import time { Date }
import ./site as sites { Site }

// The first of March 2027 is a Monday.
pub fn march(day: Int) -> Date { Date.of(2027, 3, day) else panic("March has 31 days") }

// A site file that starts on the first of March. Each job is given as its members in JSON.
pub fn site_file(
  jobs: [Str],
  front: [Str] = ["^^^.", "W#WW", "S#DW"],
  poles: Int = 100,
  bays_per_day: Int = 4,
  more: Str = "",
) -> Text {
  rows = front.map(row => "\"{row}\"").join(", ")
  entries = jobs.map(job => "\{{job}}").join(", ")
  """
    \{"name": "1 Test Lane", "start": "2027-03-01", "poles": {poles}, "bays_per_day": {bays_per_day},
    {more} "front": [{rows}], "jobs": [{entries}]}
    """
}

type Small = Int where 0 <= it <= 4
type Medium = Int where 0 <= it <= 30

pub data SampleJob {
  columns: (Small, Small),
  top: Small,
  reach: Small,
  days: Small,
  after: List<Medium>,
  delay: Medium?,
}

pub data SampleSite { jobs: List<SampleJob>, spare_poles: Medium, pace: Small }
  where 1 <= jobs.size <= 10

// The stock is barely more than the largest job needs, so that jobs compete for it.
pub fn SampleSite.site(self) -> Site {
  var entries = List<Text>()
  for id, job in @jobs {
    (one, other) = job.columns
    after = if id == 0 { "" } else { job.after.map(first => "\"j{first % id}\"").join(", ") }
    entries.push("""
      "name": "j{id}", "days": {job.days + 1}, "reach": {job.reach / 2}, "after": [{after}],
      "columns": [{min(one, other) + 1}, {max(one, other) + 1}], "floors": [1, {job.top + 1}],
      "not_before": "{march(1 + (job.delay else 0))}"
      """)
  }

  jobs = entries.map(entry => entry[..]).reversed()
  front = [".C...", "^^^..", "W#W^^", "WWWWW", "SSD#W"]
  roomy = sites.parse(site_file(jobs, front, poles: 1000))
  needed = roomy.jobs.map(job => job.access.bays.poles()).max() else panic("a site has jobs")
  sites.parse(site_file(jobs, front, needed + @spare_poles, @pace + 1))
}
