// Reads a site file's entries, and refuses those that can't be done. The order of the checks
// decides which refusal comes first, and NOTES.md promises much of that.
import ./access { Access }
import ./file_format { JobEntry, SiteFile, SweepEntry }
import ./front { Front }
import ./job { Job }
import ./pavement { Pavement }
import ./problem { Problem }
import ./scaffold { Cell, poles_standing }

pub fn read_pavement(file: SiteFile, width: Size) -> Pavement {
  proved require width == file.width()
  claim if succeeds { result.width() == width and file.marks(result) }
  claim if fails Problem(problem) { file.has(problem) }

  if file.keep_clear.first_where(column => column < 1 or column > width) is some(outside) {
    fail Problem.doorway_outside_front(outside)
  }

  Pavement.new(width, file.keep_clear.map(column => Size(column - 1)))
}

// Checks all the names first, and then each job in the file's order, ending with its poles.
pub fn read_jobs(file: SiteFile, building: Front, pavement: Pavement) -> List<Job> {
  proved require building.is_drawn_as(file.front)
  proved require pavement.width() == building.width and file.marks(pavement)
  claim if succeeds {
    not result.is_empty() and result.size == file.jobs.size and every id, job in result {
      file.jobs[id].is_read_as(job, file) and job.can_be_staged(pavement, file.poles)
    }
  }

  claim if fails Problem(problem) { file.has(problem) }

  if file.jobs.is_empty() { fail Problem.no_jobs }
  positions = job_positions(file)
  swept = swept_jobs(file, positions)
  var jobs = List<Job>()
  for at, entry in file.jobs {
    invariant jobs.size == at and every id, done in jobs {
      file.jobs[id].is_read_as(done, file) and done.can_be_staged(pavement, file.poles)
    }

    job = read_job(entry, file, building, pavement, positions, swept.get(entry.name))

    // This ties a refusal for poles to the file's own sections and `keep_clear`.
    proof needs_its_bays(entry, job, file)
    if job.sweep is none { job.check_fits(file.poles) } else { job.check_columns_fit(file.poles) }
    jobs.push(job)
  }

  jobs
}

fn job_positions(file: SiteFile) -> Map<Text, Size> {
  claim if succeeds { are_positions_of(result, file.jobs) }
  claim if fails Problem(problem) { file.has(problem) }

  var positions = Map<Text, Size>()
  for at, entry in file.jobs {
    invariant are_positions_of(positions, file.jobs[..at])

    if positions.has(entry.name) { fail Problem.repeated_name(entry.name) }
    positions[entry.name] = at
  }

  positions
}

// Gives the position of the sweep for each job that's in one.
fn swept_jobs(file: SiteFile, positions: Map<Text, Size>) -> Map<Text, Size> {
  proved require are_positions_of(positions, file.jobs)
  claim if succeeds {
    are_sweeps_in(result, file.sweeps) and every name, _ in result { positions.has(name) }
  }

  claim if fails Problem(problem) { file.has(problem) }

  var swept = Map<Text, Size>()
  for at, entry in file.sweeps {
    for done, name in entry.jobs {
      invariant (every each, _ in swept { positions.has(each) })
        and (every each, found in swept {
          if found == at {
            entry.jobs[..done].has(each)
          } else {
            found < at and file.sweeps[found].jobs.has(each)
          }
        })
        and (every each in entry.jobs[..done] { swept.get(each) == at })
        and every earlier, other in file.sweeps[..at] {
          every each in other.jobs { swept.get(each) == earlier }
        }

      if not positions.has(name) { fail Problem.unknown_in_sweep(name) }
      if swept.has(name) { fail Problem.swept_twice(name) }
      swept[name] = at
    }
  }

  swept
}

fn read_job(
  entry: JobEntry,
  file: SiteFile,
  building: Front,
  pavement: Pavement,
  positions: Map<Text, Size>,
  in_sweep: Size?,
) -> Job {
  proved require building.is_drawn_as(file.front) and are_positions_of(positions, file.jobs)
  proved require file.puts_in(entry.name, in_sweep)
  proved require pavement.width() == building.width and file.marks(pavement)
  claim if fails Problem(problem) { entry.has(problem, file) }
  claim if succeeds { entry.is_read_as(result, file) }
  claim if succeeds {
    not result.access.sections.is_empty() and result.access.pavement == pavement
  }

  var after = List<Size>()
  for first in entry.after {
    after.push(positions.get(first) else fail Problem.unknown_job(entry.name, first))
  }

  sections = read_sections(entry, building, file.front)
  stranded = sections.filter(section => not pavement.has_room_near(section.column, entry.reach))
  if stranded.min_by(section => section.column) is some(leftmost) {
    fail Problem.out_of_reach(entry.name, leftmost.column + 1)
  }

  Job {
    name: entry.name,
    days: entry.days,
    access: Frozen.of(Access.new(pavement, sections, entry.reach)),
    after,
    sweep: in_sweep,
    not_before: entry.not_before else file.start,
    paint: entry.paint,
    trim: entry.trim,
  }
}

// `_drawing` is only for the claims, which are about the file.
fn read_sections(entry: JobEntry, building: Front, _drawing: [Text]) -> List<Cell> {
  proved require building.is_drawn_as(_drawing)
  claim if succeeds {
    every cell: Cell { result.has(cell) == entry.covers(_drawing, cell) }
  }

  claim if fails :no_sections(_) {
    every cell: Cell { not entry.covers(_drawing, cell) }
  }

  (left, right) = if entry.columns is some((first, last)) {
    (first, last)
  } else {
    (1, building.width)
  }

  (bottom, top) = if entry.floors is some((first, last)) {
    (first, last)
  } else {
    (1, building.height)
  }

  if right > building.width or top > building.height { fail Problem.outside_front(entry.name) }

  var sections = List<Cell>()
  for cell, kind in building.sections {
    is_inside = left <= cell.column + 1 <= right and bottom <= cell.level + 1 <= top
    if is_inside and (entry.only?.has(kind) else true) { sections.push(cell) }
  }

  if sections.is_empty() { fail Problem.no_sections(entry.name) }
  sections
}

spec fn are_positions_of(positions: Map<Text, Size>, entries: [JobEntry]) -> Bool {
  (every entry in entries { positions.has(entry.name) })
    and every name, id in positions { entries.get(id)?.name == name }
}

spec fn are_sweeps_in(swept: Map<Text, Size>, entries: [SweepEntry]) -> Bool {
  (every at, entry in entries {
    every name in entry.jobs { swept.get(name) == at }
  }) and every name, at in swept { at < entries.size and entries[at].jobs.has(name) }
}

proof fn needs_its_bays(entry: JobEntry, job: Job, file: SiteFile) {
  require entry.is_read_as(job, file)
  claim entry.needs(poles_standing(job.access.bays), file)
  claim file.sweeps_along(entry.name) == (job.sweep is not none)

  if job.sweep is some(at) { prove file.sweeps[at].jobs.has(entry.name) }
}
