// Reads and checks what the builder supplies.
import colors { Color }
import graph
import json { Json }
import time { Date }
import ./access { Access, has_platform_for, reaches_all }
import ./calendar { Calendar, Week, weekday_on }
import ./front { Front, Kind }
import ./scaffold { Cell, Towers, poles_standing }

part reading

// Dates run from the year 0 to the year 9999, so no job can be longer than this.
pub const days_in_calendar = 3_652_425

// This is the most nodes that a graph can have.
pub const max_jobs = 1 << 30

pub type Days = Int where 1 <= it <= days_in_calendar
pub type Positive = Int where it >= 1
type Name = Text where not it.is_blank(), "can't be blank"
type Span = (Int, Int) where 1 <= it.0 <= it.1, "must be [first, last], counting from 1"

data SiteFile {
  name: Name,
  start: Date,
  week: Week = [:mon, :tue, :wed, :thu, :fri],
  days_off: List<Date> = [],
  poles: Size,
  bays_per_day: Positive,
  front: List<Text>,
  jobs: List<JobEntry>,
}

data JobEntry {
  name: Name,
  days: Days,
  columns: Span?,
  floors: Span?,
  only: List<Kind>?,
  reach: Size = 0,
  after: List<Text> = [],
  not_before: Date?,
  paint: Color?,
  trim: Color?,
}

SiteFile is Json

pub data Job {
  name: Text,
  days: Days,
  access: Access,
  after: List<Size>,  // These are the positions of the jobs that come first.
  not_before: Date,
  paint: Color?,
  trim: Color?,
}

pub type Site {
  pub readonly name: Text,
  pub readonly calendar: Calendar,
  pub readonly stock: Size,
  pub readonly bays_per_day: Positive,
  pub readonly front: Front,
  pub readonly jobs: List<Job>,
  pub readonly order: List<Size>,  // This lists each job's position after those that come first.
}
  claim 1 <= @jobs.size <= max_jobs
  claim every job in @jobs { job.can_be_done(@front.width, @stock) }
  claim is_dependency_order(@order, @jobs)
  claim every job in @jobs {
    every first in job.after { first < @jobs.size }
  }

// The job has something to work on, and bays that fit the front and the stock.
pub spec fn Job.can_be_done(self, width: Size, stock: Size) -> Bool {
  not @access.sections.is_empty()
    and @access.bays.heights.size == width
    and poles_standing(@access.bays) <= stock
}

// Every job is listed once, after those that come first. Jobs that wait in a circle have no such
// order.
pub spec fn is_dependency_order(order: [Size], jobs: [Job]) -> Bool {
  order.size == jobs.size and (every id, _ in jobs { order.has(id) }) and every at, id in order {
    id < jobs.size and every first in jobs[id].after { order[..at].has(first) }
  }
}

pub type Problem =
  | no_jobs
  | repeated_name(job: Text)
  | unknown_job(job: Text, first: Text)
  | outside_front(job: Text)
  | no_sections(job: Text)
  | too_few_poles(job: Text, needed: Int, stock: Int)
  | circular(jobs: List<Text>)

pub Problem is Shown {
  fn text(self) -> Text {
    match self {
      :no_jobs => "there are no jobs"
      :repeated_name(job) => "two jobs are named '{job}'"
      :unknown_job(job, first) => "'{job}' comes after '{first}', but there's no such job"
      :outside_front(job) => "'{job}' goes past the edge of the front"
      :no_sections(job) => "'{job}' has no wall sections to work on"
      :too_few_poles(job, needed, stock) =>
        "'{job}' needs {needed} poles at once, but the stock is {stock}: split it, or add poles"
      :circular(jobs) => "jobs wait in a circle: '{jobs.join("' after '")}' after '{jobs[0]}'"
    }
  }
}

pub fn parse(source: [u8]) -> Site {
  claim if succeeds { result.is_read_from(json.decode_strict<SiteFile>(source)) }
  claim if fails Problem(problem) { json.decode_strict<SiteFile>(source).has(problem) }

  Site.new(json.decode_strict<SiteFile>(source))
}

fn Site.new(file: SiteFile) -> Site {
  claim if succeeds { result.is_read_from(file) }
  claim if fails Problem(problem) { file.has(problem) }

  building = front.parse(file.front)
  if file.jobs.is_empty() { fail Problem.no_jobs }

  var positions = Map<Text, Size>()
  for at, entry in file.jobs {
    invariant are_positions_of(positions, file.jobs[..at])

    if positions.has(entry.name) { fail Problem.repeated_name(entry.name) }
    positions[entry.name] = at
  }

  var jobs = List<Job>()
  for at, entry in file.jobs {
    invariant jobs.size == at and every id, done in jobs { done.is_read_from(file.jobs[id], file) }

    job = entry.resolve(file, building, positions)
    job.check_fits(file.poles)
    jobs.push(job)
  }

  order = dependency_order(jobs)
  Site {
    name: file.name,
    calendar: Calendar { start: file.start, week: file.week, days_off: Set.of(file.days_off) },
    stock: file.poles,
    bays_per_day: file.bays_per_day,
    front: building,
    jobs,
    order,
  }
}

spec fn are_positions_of(positions: Map<Text, Size>, entries: [JobEntry]) -> Bool {
  (every entry in entries { positions.has(entry.name) })
    and every name, id in positions { entries.get(id)?.name == name }
}

fn Job.check_fits(self, stock: Size) {
  claim succeeds == any towers: Towers {
    reaches_all(towers, @access.sections, @access.reach) and poles_standing(towers) <= stock
  }

  needed = @access.bays.poles()
  if needed > stock { fail Problem.too_few_poles(@name, needed, stock) }
}

fn JobEntry.resolve(self, file: SiteFile, building: Front, positions: Map<Text, Size>) -> Job {
  proved require building.is_drawn_as(file.front) and are_positions_of(positions, file.jobs)
  claim if fails Problem(problem) { @has(problem, file) }
  claim if succeeds { result.is_read_from(self, file) }
  claim if succeeds {
    not result.access.sections.is_empty() and result.access.bays.heights.size == building.width
  }

  var after = List<Size>()
  for first in @after {
    after.push(positions.get(first) else fail Problem.unknown_job(@name, first))
  }

  Job {
    name: @name,
    days: @days,
    access: Access.new(building.width, @sections(building, file.front), @reach),
    after,
    not_before: @not_before else file.start,
    paint: @paint,
    trim: @trim,
  }
}

fn JobEntry.sections(self, building: Front, _drawing: [Text]) -> List<Cell> {
  proved require building.is_drawn_as(_drawing)
  claim if succeeds {
    every cell: Cell { result.has(cell) == @covers(_drawing, cell) }
  }

  claim if fails :no_sections(_) {
    every cell: Cell { not @covers(_drawing, cell) }
  }

  (left, right) = if @columns is some((first, last)) { (first, last) } else { (1, building.width) }
  (bottom, top) = if @floors is some((first, last)) { (first, last) } else { (1, building.height) }
  if right > building.width or top > building.height { fail Problem.outside_front(@name) }

  var sections = List<Cell>()
  for cell, kind in building.sections {
    is_inside = left <= cell.column + 1 <= right and bottom <= cell.level + 1 <= top
    if is_inside and (@only?.has(kind) else true) { sections.push(cell) }
  }

  if sections.is_empty() { fail Problem.no_sections(@name) }
  sections
}

fn dependency_order(jobs: [Job]) -> List<Size> {
  claim if succeeds { is_dependency_order(result, jobs) and jobs.size <= max_jobs }

  var edges = List<(Int, Int)>()
  for id, job in jobs {
    invariant every done in 0..id {
      every first in jobs[done].after { edges.has((done, first)) }
    }

    edges.append(job.after.map(first => (id, Int(first))))
  }

  // Unlike `Graph.of`, this is proved to keep every edge.
  waits = graph.Graph.from_edges(jobs.size, edges) else panic("jobs and waits fit a graph")
  order = waits.reverse_toposort() catch cycle {
    fail Problem.circular(cycle.nodes.map(at => jobs[at].name))
  }

  order.map(at => Size(at))
}
