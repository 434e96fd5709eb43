// What a site file means, in README.md's terms. `parse` is proved to read it this way.
part of site

pub spec fn Site.is_read_from(self, file: SiteFile) -> Bool {
  @name == file.name
    and @stock == file.poles
    and @bays_per_day == file.bays_per_day
    and (every row in file.front { row.char_count() == @front.width })
    and @calendar.start == file.start
    and (every date: Date { @calendar.is_worked(date) == file.works_on(date) })
    and @jobs.size == file.jobs.size
    and every id, job in @jobs { job.is_read_from(file.jobs[id], file) }
}

spec fn SiteFile.works_on(self, date: Date) -> Bool {
  @week.has(weekday_on(date.day_number())) and not @days_off.has(date)
}

spec fn Job.is_read_from(self, entry: JobEntry, file: SiteFile) -> Bool {
  @name == entry.name
    and @days == entry.days
    and @not_before == (entry.not_before else file.start)
    and @access.reach == entry.reach
    and (every cell: Cell { @access.sections.has(cell) == entry.covers(file.front, cell) })
    and @after.size == entry.after.size
    and every at, first in @after { file.jobs.get(first)?.name == entry.after[at] }
}

// Whether the job works on a section that's drawn at `cell`.
spec fn JobEntry.covers(self, drawing: [Text], cell: Cell) -> Bool {
  is_within(@columns, cell.column + 1) and is_within(@floors, cell.level + 1) and any kind: Kind {
    front.shows(drawing, cell, kind) and if @only is some(kinds) { kinds.has(kind) }
  }
}

spec fn is_within(span: Span?, number: Int) -> Bool {
  if span is some((first, last)) { first <= number <= last }
}
