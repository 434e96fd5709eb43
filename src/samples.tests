// Generates whole sites. Any SampleSite makes a file that's accepted.
import time { Date }
import ./calendar { Week, Weekday }
import ./helpers { json_list, keep_clear, site_file, sweeps }
import ./site as sites { Site }
import ./sweep { End }

type Small = Int where 0 <= it <= 4
type Medium = Int where 0 <= it <= 30

// This is README.md's key to the drawing, kept apart from the one that the tool reads by.
pub table Symbol | character: Char {
  wall           | '#'
  open_air       | '.'
  window         | 'W'
  door           | 'D'
  shop           | 'S'
  roof           | '^'
  chimney        | 'C'
}

const max_width = 9
type Width = Int where 1 <= it <= max_width

// This counts days from a site's start.
type Offset = Int where -7 <= it <= 40

// These are the day numbers of the years 0 to 9989, which leave time for any sample's works.
type StartDay = Int where -719_528 <= it <= 2_929_000

// A job spreads out from one section, so that it has something to work on.
pub data SampleJob {
  section: u8,  // This counts round the front's sections.
  left_and_right: (Small, Small)?,
  below_and_above: (Small, Small)?,
  other_kinds: List<Symbol>?,
  reach_draw: Small,
  extra_days: Small,
  after: List<Medium>,  // These count round the jobs before it, so none wait in a circle.
  delay: Offset?,
  place_in_file: Medium,
  sweep_draw: Small,
}

// A short reach takes more towers, so it's drawn more often.
table least_reach(draw: Small) -> Int {
  0..=1 => 0
  2..=3 => 1
  4     => 2
}

// Most jobs are in the first sweep, some are in the second, and some are in none.
table sweep_for(draw: Small) -> Int? {
  0..=2 => 0
  3     => 1
  4     => none
}

pub data SampleSweep { from: End, width: Width? }

pub data SampleSite {
  floors: List<[Symbol; max_width]>,  // The ground floor is first.
  width: Width,
  start: StartDay,
  week: Week?,
  days_off: List<Offset>,
  jobs: List<SampleJob>,
  sweeps: [SampleSweep; 2]?,
  doorways: List<Width>?,
  spare_poles: Medium,
  pace: Small,
}
  where 1 <= jobs.size <= 10 and 1 <= floors.size <= 6,
    floors.any(row => row[..width].any(symbol => symbol != :open_air))

// No date can be written before the year 0, so the start stands in for one.
pub fn SampleSite.date(self, offset: Int) -> Date {
  start = Date.from_day_number(@start)
  start.plus_days(offset) else start
}

// Works out the weekday by counting from the first of January 1970, which was a Thursday.
pub fn SampleSite.is_worked(self, date: Date) -> Bool {
  from_thursday: [Weekday; 7] = [:thu, :fri, :sat, :sun, :mon, :tue, :wed]
  weekday = from_thursday[date.day_number().floor_mod(7)]
  is_in_week = @week?.has(weekday) else (weekday is not :sat | :sun)
  is_in_week and not @days_off.any(offset => @date(offset) == date)
}

pub fn SampleSite.bays_per_day(self) -> Int { @pace + 1 }

// Both numbers count from 1, as they do in a site file.
pub data Section { column: Int, floor: Int, symbol: Symbol }

// Lists the sections from the top left.
pub fn SampleSite.sections(self) -> List<Section> {
  var sections = List<Section>()
  for level, row in reverse @floors {
    for at, symbol in row[..@width] {
      if symbol != :open_air {
        sections.push(Section { column: at + 1, floor: level + 1, symbol })
      }
    }
  }

  sections
}

// How a site file narrows a job.
data Extent { columns: (Int, Int)?, floors: (Int, Int)?, only: List<Symbol>? }

fn SampleSite.extent(self, job: SampleJob) -> Extent {
  sections = @sections()
  middle = sections[Int(job.section) % sections.size]
  Extent {
    columns: job.left_and_right.map(sides => spread(middle.column, sides, @width)),
    floors: job.below_and_above.map(sides => spread(middle.floor, sides, @floors.size)),
    only: job.other_kinds.map(kinds => kinds.filter(kind => kind != :open_air) + [middle.symbol]),
  }
}

fn spread(middle: Int, sides: (Small, Small), last: Int) -> (Int, Int) {
  (max(middle - sides.0, 1), min(middle + sides.1, last))
}

// The column and floor of each section that a job is meant to cover, from the top left.
pub fn SampleSite.covered_by(self, job: SampleJob) -> List<(Int, Int)> {
  extent = @extent(job)
  var sections = @sections()
  if extent.columns is some((first, last)) { sections.retain(each => first <= each.column <= last) }
  if extent.floors is some((first, last)) { sections.retain(each => first <= each.floor <= last) }
  if extent.only is some(kinds) { sections.retain(each => kinds.has(each.symbol)) }
  sections.map(each => (each.column, each.floor))
}

// Lists the doorways as the file does, in any order and with repeats. Some column is left free.
pub fn SampleSite.kept_clear(self) -> List<Int> {
  drawn = @doorways else return []
  columns = drawn.map(column => 1 + (column - 1) % @width)
  if Set.of(columns).size < @width { columns } else { columns.filter(each => each != columns[0]) }
}

// A job's reach is long enough to work on all its sections from the columns that are free.
pub fn SampleSite.reach_of(self, job: SampleJob) -> Int {
  doorways = @kept_clear()
  free = List.filled_by(@width, at => at + 1).filter(column => not doorways.has(column))
  var reach = least_reach(job.reach_draw)
  for (column, _) in @covered_by(job) {
    while free.all(each => (each - column).abs() > reach) { reach += 1 }
  }

  reach
}

pub fn SampleSite.sweep_of(self, job: SampleJob) -> Int? {
  if @sweeps is none { none } else { sweep_for(job.sweep_draw) }
}

// A job in a sweep has a day for each of its columns, so that it has enough for any cut.
pub fn SampleSite.days_of(self, job: SampleJob) -> Int {
  if @sweep_of(job) is none { return job.extra_days + 1 }
  job.extra_days + Set.of(@covered_by(job).map(((column, _)) => column)).size
}

fn SampleSite.sweep_entries(self) -> List<Text> {
  var entries = List<Text>()
  for at, each in @sweeps else return [] {
    ids = List.filled_by(@jobs.size, id => id).filter(id => @sweep_of(@jobs[id]) == at)
    if ids.is_empty() { continue }
    var entry = "\"jobs\": {json_list(ids.map(id => "j{id}"))}, \"from\": \"{each.from}\""
    if each.width is some(width) { entry.add(", \"width\": {width}") }
    entries.push(entry)
  }

  entries
}

fn SampleSite.entry(self, id: Int) -> Text {
  job = @jobs[id]
  var entry = """
    "name": "j{id}", "days": {@days_of(job)}, {@other_members(job)}
    """
  if id > 0 {
    entry.add(", \"after\": {json_list(job.after.map(first => "j{first % id}"))}")
  }

  if @extent(job).columns is some((first, last)) { entry.add(", \"columns\": [{first}, {last}]") }
  entry
}

// The members of a job's entry that all its stages share.
pub fn SampleSite.other_members(self, job: SampleJob) -> Text {
  extent = @extent(job)
  var members = "\"reach\": {@reach_of(job)}"
  if job.delay is some(delay) { members.add(", \"not_before\": \"{@date(delay)}\"") }
  if extent.floors is some((first, last)) { members.add(", \"floors\": [{first}, {last}]") }
  if extent.only is some(kinds) { members.add(", \"only\": {json_list(kinds)}") }
  members
}

pub fn SampleSite.file(self, poles: Int) -> Text {
  ids = List.filled_by(@jobs.size, id => id).sorted_by(id => (@jobs[id].place_in_file, -id))
  @file_with(ids.map(id => @entry(id)), poles, @sweep_entries())
}

pub fn SampleSite.file_with(self, entries: [Text], poles: Int, swept: [Text] = []) -> Text {
  rows = @floors.reversed().map(row => row[..@width].map(symbol => "{symbol.character}").join(""))
  var more = "\"days_off\": {json_list(@days_off.map(offset => @date(offset)))},"
  if @week is some(week) { more.add("\"week\": {json_list(week)},") }
  if @doorways is not none { more.add(keep_clear(@kept_clear())) }
  if not swept.is_empty() { more.add(sweeps(swept.map(entry => entry[..]))) }
  jobs = entries.map(entry => entry[..])
  site_file(jobs, rows.map(row => row[..]), poles, @bays_per_day(), more, "{@date(0)}")
}

// The stock is barely more than the largest job needs, so that jobs compete for it. A job in a
// sweep needs only its tallest tower, at 7 poles a bay.
pub fn SampleSite.site(self) -> Site {
  roomy = sites.parse(@file(poles: 1000))
  needs = roomy.jobs.map(job => {
    if job.sweep is none { job.access.bays.poles() } else { 7 * (job.access.sections[0].level + 1) }
  })

  needed = needs.max() else panic("a site has jobs")
  sites.parse(@file(poles: needed + @spare_poles))
}
