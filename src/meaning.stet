// What a site file means, in README.md's terms. `site.parse` is proved to read it this way.
part of file_format

// The doorways are just the columns in `keep_clear`, which are all on the front.
pub spec fn SiteFile.marks(self, pavement: Pavement) -> Bool {
  (every column in @keep_clear { 1 <= column <= pavement.width() })
    and every column, is_doorway in pavement.is_doorway {
      is_doorway == @keep_clear.has(column + 1)
    }
}

// Whether a tower may stand in a column, which is counted from 1.
spec fn SiteFile.has_room_at(self, column: Int) -> Bool {
  1 <= column <= @width() and not @keep_clear.has(column)
}

pub spec fn SiteFile.width(self) -> Int { @front.first()?.char_count() else 0 }

// No tower is in a doorway, or gets around one at the end of the front by standing past it.
spec fn SiteFile.allows(self, towers: Towers) -> Bool {
  every column, height in towers.heights { height == 0 or @has_room_at(min(column + 1, @width())) }
}

pub spec fn SiteFile.works_on(self, date: Date) -> Bool {
  @week.has(weekday_on(date.day_number())) and not @days_off.has(date)
}

pub spec fn JobEntry.is_read_as(self, job: Job, file: SiteFile) -> Bool {
  job.name == @name
    and job.days == @days
    and job.not_before == (@not_before else file.start)
    and job.access.reach == @reach
    and job.access.pavement.width() == file.width()
    and file.marks(job.access.pavement)
    and job.paint == @paint
    and job.trim == @trim
    and file.puts_in(@name, job.sweep)
    and (every cell: Cell { job.access.sections.has(cell) == @covers(file.front, cell) })
    and job.after.size == @after.size
    and every at, first in job.after { file.jobs.get(first)?.name == @after[at] }
}

// The job is named by the sweep at this position, if there is one, and by no other.
pub spec fn SiteFile.puts_in(self, name: Text, position: Size?) -> Bool {
  (if position is some(at) { at < @sweeps.size })
    and every at, entry in @sweeps { entry.jobs.has(name) == (position == at) }
}

pub spec fn SiteFile.sweeps_along(self, name: Text) -> Bool {
  any entry in @sweeps { entry.jobs.has(name) }
}

// Whether the job works on a section that's drawn at `cell`.
pub spec fn JobEntry.covers(self, drawing: [Text], cell: Cell) -> Bool {
  is_within(@columns, cell.column + 1) and is_within(@floors, cell.level + 1) and any kind: Kind {
    front.shows(drawing, cell, kind) and if @only is some(kinds) { kinds.has(kind) }
  }
}

spec fn is_within(span: Span?, number: Int) -> Bool {
  if span is some((first, last)) { first <= number <= last }
}

// Whether the file really has the problem that it's refused for.
pub spec fn SiteFile.has(self, problem: Problem) -> Bool {
  match problem {
    :doorway_outside_front(column) => @keep_clear.has(column) and not 1 <= column <= @width()
    :no_jobs => @jobs.is_empty()
    :repeated_name(name) => @jobs.count(entry => entry.name == name) >= 2
    // This is only tested, as `graph` claims nothing of a cycle that it finds.
    :circular(_) => true
    :unknown_in_sweep(name) => @sweeps_along(name) and every entry in @jobs { entry.name != name }
    :swept_twice(name) => any at, entry in @sweeps {
      any place, each in entry.jobs {
        each == name
          and (entry.jobs[..place].has(name)
            or any earlier in @sweeps[..at] { earlier.jobs.has(name) })
      }
    }
    else => any entry in @jobs { entry.has(problem, self) }
  }
}

pub spec fn JobEntry.has(self, problem: Problem, file: SiteFile) -> Bool {
  match problem {
    :unknown_job(name, first) => name == @name
      and @after.has(first)
      and every other in file.jobs { other.name != first }
    :outside_front(name) => name == @name and @goes_past(file.front)
    :no_sections(name) => name == @name and every cell: Cell { not @covers(file.front, cell) }
    :out_of_reach(name, column) => name == @name
      and (any cell: Cell { cell.column + 1 == column and @covers(file.front, cell) })
      and every place in column - @reach..column + @reach + 1 { not file.has_room_at(place) }
    :too_few_poles(name, needed, stock) => name == @name
      and not file.sweeps_along(name)
      and stock == file.poles
      and needed > stock
      and @needs(needed, file)
    :costly_column(name, column, needed, stock) => name == @name
      and file.sweeps_along(name)
      and stock == file.poles
      and needed > stock
      and any job: Job {
        @is_read_as(job, file) and job.access.is_costliest(column - 1, needed)
      }
    :too_few_days(name, stages, days) =>
      name == @name and file.sweeps_along(name) and days == @days and stages > days
    :doorway_outside_front(_)
      | :no_jobs
      | :repeated_name(_)
      | :circular(_)
      | :unknown_in_sweep(_)
      | :swept_twice(_) => false
  }
}

spec fn JobEntry.goes_past(self, drawing: [Text]) -> Bool {
  (@columns is some((_, right)) and every row in drawing { right > row.char_count() })
    or (@floors is some((_, top)) and top > drawing.size)
}

// Some scaffold reaches all the job's sections with this many poles, and none does with fewer.
pub spec fn JobEntry.needs(self, poles: Int, file: SiteFile) -> Bool {
  (any towers: Towers {
    @is_reached_by(towers, file) and poles_standing(towers) == poles
  })
    and every towers: Towers {
      if @is_reached_by(towers, file) { poles_standing(towers) >= poles }
    }
}

spec fn JobEntry.is_reached_by(self, towers: Towers, file: SiteFile) -> Bool {
  file.allows(towers) and every cell: Cell {
    if @covers(file.front, cell) { has_platform_for(towers, cell, @reach) }
  }
}
