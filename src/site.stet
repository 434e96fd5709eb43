// Reads and checks what the builder supplies.
import colors { Color }
import json { Json }
import time { Date }
import ./access { Access, has_platform_for }
import ./calendar { Calendar, Week, weekday_on }
import ./counts { Days, Positive }
import ./dependency { dependency_order, is_dependency_order, max_stages }
import ./front { Front, Kind }
import ./job { Job, check_no_circle }
import ./pavement { Pavement }
import ./problem { Problem }
import ./scaffold { Cell, Towers, poles_standing }
import ./staging { Stage }
import ./sweep { End, Route }

part reading

type Name = Text where not it.is_blank(), "can't be blank"
type Span = (Int, Int) where 1 <= it.0 <= it.1, "must be [first, last], counting from 1"
type JobNames = List<Text> where it.size > 0, "must have a job"

data SiteFile {
  name: Name,
  start: Date,
  week: Week = [:mon, :tue, :wed, :thu, :fri],
  days_off: List<Date> = [],
  poles: Size,
  bays_per_day: Positive,
  front: List<Text>,
  keep_clear: List<Int> = [],
  jobs: List<JobEntry>,
  sweeps: List<SweepEntry> = [],
}

data JobEntry {
  name: Name,
  days: Days,
  columns: Span?,
  floors: Span?,
  only: List<Kind>?,
  reach: Size = 0,
  after: List<Text> = [],
  not_before: Date?,
  paint: Color?,
  trim: Color?,
}

data SweepEntry { jobs: JobNames, from: End = :left, width: Positive? }

SiteFile is Json

pub type Site {
  pub readonly name: Text,
  pub readonly calendar: Calendar,
  pub readonly stock: Size,
  pub readonly bays_per_day: Positive,
  pub readonly front: Front,
  pub readonly pavement: Pavement,
  pub readonly jobs: List<Job>,
  pub readonly stages: List<Stage>,
  // For each job, these are its stages in working order.
  pub readonly job_stages: List<List<Size>>,
  pub readonly order: List<Size>,  // This lists each stage's position after those that come first.
}
  claim staging.are_stages_of(@stages, @jobs)
  claim every stage in @stages { staging.are_waits_of(stage.after, stage, @stages, @jobs) }
  claim @job_stages.size == @jobs.size and staging.are_by_job(@job_stages, @stages)
  claim 1 <= @stages.size <= max_stages
  claim every stage in @stages { stage.can_be_done(@front.width, @stock) }
  claim @pavement.width() == @front.width
  claim every stage in @stages { stage.access.pavement == @pavement }
  claim is_dependency_order(@order, @stages.map(stage => stage.after))
  claim every stage in @stages {
    every first in stage.after { first < @stages.size }
  }

pub fn parse(source: [u8]) -> Site {
  claim if succeeds { result.is_read_from(json.decode_strict<SiteFile>(source)) }
  claim if fails Problem(problem) { json.decode_strict<SiteFile>(source).has(problem) }

  Site.new(json.decode_strict<SiteFile>(source))
}

fn Site.new(file: SiteFile) -> Site {
  claim if succeeds { result.is_read_from(file) }
  claim if fails Problem(problem) { file.has(problem) }

  building = front.parse(file.front)
  street = file.pavement(building.width)
  if file.jobs.is_empty() { fail Problem.no_jobs }

  var positions = Map<Text, Size>()
  for at, entry in file.jobs {
    invariant are_positions_of(positions, file.jobs[..at])

    if positions.has(entry.name) { fail Problem.repeated_name(entry.name) }
    positions[entry.name] = at
  }

  swept = file.swept_jobs(positions)
  var jobs = List<Job>()
  for at, entry in file.jobs {
    invariant jobs.size == at and every id, done in jobs {
      file.jobs[id].is_read_as(done, file) and done.can_be_staged(street, file.poles)
    }

    job = entry.resolve(file, building, street, positions, swept.get(entry.name))

    // This ties a refusal for poles to the file's own sections and `keep_clear`.
    proof entry.needs_its_bays(job, file)
    if job.sweep is none { job.check_fits(file.poles) } else { job.check_columns_fit(file.poles) }
    jobs.push(job)
  }

  check_no_circle(jobs)
  prove every id, job in jobs {
    every problem: Problem {
      if staging.lacks_days(job, problem) { file.has(problem) }
    }
  } by {
    // Taking one entry at a time keeps this proof quick.
    file.lack_of_days_is_real(id, job, problem)
  }

  routes = file.sweeps.map(entry => Route { from: entry.from, width: entry.width })
  stages = staging.split(jobs, staging.cut_sweeps(jobs, routes, file.poles))
  job_stages = staging.by_job(stages, jobs.size)
  order = dependency_order(stages.map(stage => stage.after)) catch _ {
    panic("stages wait in a circle only if their jobs do")
  }

  Site {
    name: file.name,
    calendar: Calendar { start: file.start, week: file.week, days_off: Set.of(file.days_off) },
    stock: file.poles,
    bays_per_day: file.bays_per_day,
    front: building,
    pavement: street,
    jobs,
    stages,
    job_stages,
    order,
  }
}

spec fn are_positions_of(positions: Map<Text, Size>, entries: [JobEntry]) -> Bool {
  (every entry in entries { positions.has(entry.name) })
    and every name, id in positions { entries.get(id)?.name == name }
}

spec fn are_sweeps_in(swept: Map<Text, Size>, entries: [SweepEntry]) -> Bool {
  (every at, entry in entries {
    every name in entry.jobs { swept.get(name) == at }
  }) and every name, at in swept { at < entries.size and entries[at].jobs.has(name) }
}

fn SiteFile.pavement(self, width: Size) -> Pavement {
  proved require width == @width()
  claim if succeeds { result.width() == width and @marks(result) }
  claim if fails Problem(problem) { @has(problem) }

  if @keep_clear.first_where(column => column < 1 or column > width) is some(outside) {
    fail Problem.doorway_outside_front(outside)
  }

  Pavement.new(width, @keep_clear.map(column => Size(column - 1)))
}

// Gives the position of the sweep for each job that's in one.
fn SiteFile.swept_jobs(self, positions: Map<Text, Size>) -> Map<Text, Size> {
  proved require are_positions_of(positions, @jobs)
  claim if succeeds {
    are_sweeps_in(result, @sweeps) and every name, _ in result { positions.has(name) }
  }

  claim if fails Problem(problem) { @has(problem) }

  var swept = Map<Text, Size>()
  for at, entry in @sweeps {
    for done, name in entry.jobs {
      invariant (every each, _ in swept { positions.has(each) })
        and (every each, found in swept {
          if found == at {
            entry.jobs[..done].has(each)
          } else {
            found < at and @sweeps[found].jobs.has(each)
          }
        })
        and (every each in entry.jobs[..done] { swept.get(each) == at })
        and every earlier, other in @sweeps[..at] {
          every each in other.jobs { swept.get(each) == earlier }
        }

      if not positions.has(name) { fail Problem.unknown_in_sweep(name) }
      if swept.has(name) { fail Problem.swept_twice(name) }
      swept[name] = at
    }
  }

  swept
}

fn JobEntry.resolve(
  self,
  file: SiteFile,
  building: Front,
  street: Pavement,
  positions: Map<Text, Size>,
  in_sweep: Size?,
) -> Job {
  proved require building.is_drawn_as(file.front) and are_positions_of(positions, file.jobs)
  proved require file.puts_in(@name, in_sweep)
  proved require street.width() == building.width and file.marks(street)
  claim if fails Problem(problem) { @has(problem, file) }
  claim if succeeds { @is_read_as(result, file) }
  claim if succeeds {
    not result.access.sections.is_empty() and result.access.pavement == street
  }

  var after = List<Size>()
  for first in @after {
    after.push(positions.get(first) else fail Problem.unknown_job(@name, first))
  }

  sections = @sections(building, file.front)
  stranded = sections.filter(section => not street.has_room_near(section.column, @reach))
  if stranded.min_by(section => section.column) is some(leftmost) {
    fail Problem.out_of_reach(@name, leftmost.column + 1)
  }

  Job {
    name: @name,
    days: @days,
    access: Frozen.of(Access.new(street, sections, @reach)),
    after,
    sweep: in_sweep,
    not_before: @not_before else file.start,
    paint: @paint,
    trim: @trim,
  }
}

fn JobEntry.sections(self, building: Front, _drawing: [Text]) -> List<Cell> {
  proved require building.is_drawn_as(_drawing)
  claim if succeeds {
    every cell: Cell { result.has(cell) == @covers(_drawing, cell) }
  }

  claim if fails :no_sections(_) {
    every cell: Cell { not @covers(_drawing, cell) }
  }

  (left, right) = if @columns is some((first, last)) { (first, last) } else { (1, building.width) }
  (bottom, top) = if @floors is some((first, last)) { (first, last) } else { (1, building.height) }
  if right > building.width or top > building.height { fail Problem.outside_front(@name) }

  var sections = List<Cell>()
  for cell, kind in building.sections {
    is_inside = left <= cell.column + 1 <= right and bottom <= cell.level + 1 <= top
    if is_inside and (@only?.has(kind) else true) { sections.push(cell) }
  }

  if sections.is_empty() { fail Problem.no_sections(@name) }
  sections
}
