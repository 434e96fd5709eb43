import time { Date }
import ./calendar { Week, Weekday }
import ./site as sites { Site }

// The first of March 2027 is a Monday.
pub fn march(day: Int) -> Date { Date.of(2027, 3, day) else panic("March has 31 days") }

pub fn json_list<T: Shown>(items: [T]) -> Text { "[{items.map(item => "\"{item}\"").join(", ")}]" }

// Each job is given as its members in JSON.
pub fn site_file(
  jobs: [Str],
  front: [Str] = ["^^^.", "W#WW", "S#DW"],
  poles: Int = 100,
  bays_per_day: Int = 4,
  more: Str = "",
  start: Str = "2027-03-01",
) -> Text {
  entries = jobs.map(job => "\{{job}}").join(", ")
  """
    \{"name": "1 Test Lane", "start": "{start}", "poles": {poles}, "bays_per_day": {bays_per_day},
    {more} "front": {json_list(front)}, "jobs": [{entries}]}
    """
}

// Gives the member of a site file, for `more`. Each sweep is given as its members in JSON.
pub fn sweeps(entries: [Str]) -> Text {
  "\"sweeps\": [{entries.map(entry => "\{{entry}}").join(", ")}],"
}

type Small = Int where 0 <= it <= 4
type Medium = Int where 0 <= it <= 30

// This is README.md's key to the drawing, kept apart from the one that the tool reads by.
pub table Symbol | character: Char {
  wall           | '#'
  open_air       | '.'
  window         | 'W'
  door           | 'D'
  shop           | 'S'
  roof           | '^'
  chimney        | 'C'
}

const max_width = 9
type Width = Int where 1 <= it <= max_width

// This counts days from a site's start.
type Offset = Int where -7 <= it <= 40

// These are the day numbers of the years 0 to 9989, which leave time for any sample's works.
type StartDay = Int where -719_528 <= it <= 2_929_000

// A job spreads out from one section, so that it has something to work on.
pub data SampleJob {
  section: u8,
  left_and_right: (Small, Small)?,
  below_and_above: (Small, Small)?,
  other_kinds: List<Symbol>?,
  reach: Small,
  days: Small,
  after: List<Medium>,
  delay: Offset?,
  place_in_file: Medium,
}

pub data SampleSite {
  floors: List<[Symbol; max_width]>,  // The ground floor is first.
  width: Width,
  start: StartDay,
  week: Week?,
  days_off: List<Offset>,
  jobs: List<SampleJob>,
  spare_poles: Medium,
  pace: Small,
}
  where 1 <= jobs.size <= 10 and 1 <= floors.size <= 6,
    floors.any(row => row[..width].any(symbol => symbol != :open_air))

// No date can be written before the year 0, so the start stands in for one.
pub fn SampleSite.date(self, offset: Int) -> Date {
  start = Date.from_day_number(@start)
  start.plus_days(offset) else start
}

// Works out the weekday by counting from the first of January 1970, which was a Thursday.
pub fn SampleSite.is_worked(self, date: Date) -> Bool {
  from_thursday: [Weekday; 7] = [:thu, :fri, :sat, :sun, :mon, :tue, :wed]
  weekday = from_thursday[date.day_number().floor_mod(7)]
  is_in_week = @week?.has(weekday) else (weekday is not :sat | :sun)
  is_in_week and not @days_off.any(offset => @date(offset) == date)
}

pub fn SampleSite.bays_per_day(self) -> Int { @pace + 1 }

// Both numbers count from 1, as they do in a site file.
pub data Section { column: Int, floor: Int, symbol: Symbol }

// Lists the sections from the top left.
pub fn SampleSite.sections(self) -> List<Section> {
  var sections = List<Section>()
  for level, row in reverse @floors {
    for at, symbol in row[..@width] {
      if symbol != :open_air {
        sections.push(Section { column: at + 1, floor: level + 1, symbol })
      }
    }
  }

  sections
}

// How a site file narrows a job.
data Extent { columns: (Int, Int)?, floors: (Int, Int)?, only: List<Symbol>? }

fn SampleSite.extent(self, job: SampleJob) -> Extent {
  sections = @sections()
  middle = sections[Int(job.section) % sections.size]
  Extent {
    columns: job.left_and_right.map(sides => spread(middle.column, sides, @width)),
    floors: job.below_and_above.map(sides => spread(middle.floor, sides, @floors.size)),
    only: job.other_kinds.map(kinds => kinds.filter(kind => kind != :open_air) + [middle.symbol]),
  }
}

fn spread(middle: Int, sides: (Small, Small), last: Int) -> (Int, Int) {
  (max(middle - sides.0, 1), min(middle + sides.1, last))
}

// The column and floor of each section that a job is meant to cover, from the top left.
pub fn SampleSite.covered_by(self, job: SampleJob) -> List<(Int, Int)> {
  extent = @extent(job)
  var sections = @sections()
  if extent.columns is some((first, last)) { sections.retain(each => first <= each.column <= last) }
  if extent.floors is some((first, last)) { sections.retain(each => first <= each.floor <= last) }
  if extent.only is some(kinds) { sections.retain(each => kinds.has(each.symbol)) }
  sections.map(each => (each.column, each.floor))
}

fn SampleSite.entry(self, id: Int) -> Text {
  job = @jobs[id]
  extent = @extent(job)
  var entry = """
    "name": "j{id}", "days": {job.days + 1}, "reach": {job.reach / 2}
    """
  if id > 0 {
    entry.add(", \"after\": {json_list(job.after.map(first => "j{first % id}"))}")
  }

  if job.delay is some(delay) { entry.add(", \"not_before\": \"{@date(delay)}\"") }
  if extent.columns is some((first, last)) { entry.add(", \"columns\": [{first}, {last}]") }
  if extent.floors is some((first, last)) { entry.add(", \"floors\": [{first}, {last}]") }
  if extent.only is some(kinds) { entry.add(", \"only\": {json_list(kinds)}") }
  entry
}

pub fn SampleSite.file(self, poles: Int) -> Text {
  ids = List.filled_by(@jobs.size, id => id).sorted_by(id => (@jobs[id].place_in_file, -id))
  entries = ids.map(id => @entry(id))
  rows = @floors.reversed().map(row => row[..@width].map(symbol => "{symbol.character}").join(""))
  var dates = "\"days_off\": {json_list(@days_off.map(offset => @date(offset)))},"
  if @week is some(week) { dates.add("\"week\": {json_list(week)},") }
  jobs = entries.map(entry => entry[..])
  site_file(jobs, rows.map(row => row[..]), poles, @bays_per_day(), dates, "{@date(0)}")
}

// The stock is barely more than the largest job needs, so that jobs compete for it.
pub fn SampleSite.site(self) -> Site {
  roomy = sites.parse(@file(poles: 1000))
  needed = roomy.jobs.map(job => job.access.bays.poles()).max() else panic("a site has jobs")
  sites.parse(@file(poles: needed + @spare_poles))
}
