// Cuts the front into the stretches that a sweep's jobs move along, and shares out their days.
import ./access { Access }
import ./counts { Days, Positive }
import ./front { Stretch }

part proofs/sweep

pub type End = left | right

// The `count` columns that begin at `start` and lead away from this end.
fn End.stretch(self, start: Size, count: Size) -> Stretch {
  match self {
    :left => Stretch { left: start, right: start + count - 1 }
    :right => Stretch { left: start - count + 1, right: start }
  }
}

// How a sweep moves along the front, as the builder gives it.
pub data Route { from: End, width: Positive? }

pub data Sweep { jobs: List<Frozen<Access>>, from: End, width: Positive?, stock: Size }

// The stretch is within the sweep's width, and each job's sections in it fit the stock.
pub spec fn Sweep.allows(self, stretch: Stretch) -> Bool {
  (if @width is some(width) { stretch.right - stretch.left < width })
    and every job in @jobs { job.fits(stretch, @stock) }
}

pub spec fn Sweep.works_in(self, column: Int) -> Bool {
  any job in @jobs { job.has_column(column) }
}

pub spec fn Sweep.can_be_cut_into(self, stretches: [Stretch]) -> Bool {
  (every stretch in stretches { @allows(stretch) }) and every column: Size {
    if @works_in(column) {
      any stretch in stretches { stretch.has(column) }
    }
  }
}

// Each stretch lies wholly beyond those before it.
pub spec fn End.is_start_of(self, stretches: [Stretch]) -> Bool {
  every at, later in stretches {
    every earlier in stretches[..at] {
      if self is :left { earlier.right < later.left } else { later.right < earlier.left }
    }
  }
}

// Lists the stretches in working order.
pub fn Sweep.cut(self) -> List<Stretch> {
  proved require every job in @jobs { job.fits_by_column(@stock) }
  claim @can_be_cut_into(result) and @from.is_start_of(result)
  claim every other: List<Stretch> {
    if @can_be_cut_into(other) { result.size <= other.size }
  }

  starts = @columns_in_order()
  end = starts.last() else return []
  var stretches = List<Stretch>()
  for at, start in starts {
    invariant @is_cut_so_far(stretches, starts, at)

    if stretches.last() is some(latest) and latest.has(start) { continue }
    room = (end - start).abs() + 1
    stretches.push(@widest_from(start, min(room, @width else room)))
  }

  prove every other: List<Stretch> {
    if @can_be_cut_into(other) { stretches.size <= other.size }
  } by {
    @needs_one_for_each(stretches, other)
  }

  stretches
}

// Lists the columns in which any of the jobs has a section.
fn Sweep.columns_in_order(self) -> List<Size> {
  claim every column: Size { result.has(column) == @works_in(column) }
  claim @from.orders(result)

  var columns = Set<Size>()
  for at, job in @jobs {
    invariant every column: Size {
      columns.has(column) == any done in @jobs[..at] { done.has_column(column) }
    }

    columns.extend(job.sections.map(section => section.column))
  }

  columns.keys().sorted_by(column => if @from is :left { Int(column) } else { -column })
}

// More columns never take fewer poles, so each job can only narrow what the others have left.
fn Sweep.widest_from(self, start: Size, most: Size) -> Stretch {
  proved require most >= 1 and every job in @jobs { job.fits_by_column(@stock) }
  claim @from.first_of(result) == start and 0 <= result.right - result.left < most
  claim every job in @jobs { job.fits(result, @stock) }
  claim result.right - result.left + 1 == most or @is_full(result)

  var count = most
  for at, job in @jobs {
    // The jobs so far all fit, and one more column would be too many for one of them.
    invariant 1 <= count <= most
      and (every done in @jobs[..at] { done.fits(@from.stretch(start, count), @stock) })
      and (count == most or @is_full(@from.stretch(start, count)))

    if @fits(job.value, start, count) { continue }
    count = count.partition_point(fewer => @fits(job.value, start, fewer + 1))
  }

  @from.stretch(start, count)
}

fn Sweep.fits(self, job: Access, start: Size, count: Size) -> Bool {
  claim result == job.fits(@from.stretch(start, count), @stock)

  job.within(@from.stretch(start, count)).bays.poles() <= @stock
}

// Each stage gets a day. The rest go one at a time to the stage with the most sections per day so
// far, and a tie goes to the earlier one.
pub fn share_days(total: Days, sections: [Size]) -> List<Days> {
  require 1 <= sections.size <= total and sections.all(count => count > 0)
  claim result.size == sections.size and result.sum() == total

  // A job may have millions of days. A stage that's short of its whole share of the spare ones is
  // always busier than one that has it, so those shares can be given at once.
  spare = total - sections.size
  all_sections = sections.sum()
  var days = sections.map(count => Days(1 + count * spare / all_sections))
  proof shares_are_within(sections, spare, all_sections)
  for given in days.sum()..total {
    invariant days.size == sections.size and days.sum() == given

    days[busiest_stage(sections, days)] += 1
  }

  days
}

// Finds the first stage with the most sections per day.
fn busiest_stage(sections: [Size], days: [Days]) -> Size {
  var most: Size = 0
  for at, count in sections {
    if count * days[most] > sections[most] * days[at] { most = at }
  }

  most
}
