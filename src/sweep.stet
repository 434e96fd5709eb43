// Cuts the front into the stretches that a sweep's jobs move along, and shares out their days.
import ./access { Access }
import ./site { Days, Positive }

pub type End = left | right

// A run of columns, with both ends included.
pub data Stretch { left: Int, right: Int }

pub fn Stretch.has(self, column: Int) -> Bool { @left <= column <= @right }

// The `count` columns that begin at `start` and lead away from this end.
fn End.stretch(self, start: Size, count: Size) -> Stretch {
  match self {
    :left => Stretch { left: start, right: start + count - 1 }
    :right => Stretch { left: start - count + 1, right: start }
  }
}

pub data Sweep { jobs: List<Frozen<Access>>, from: End, width: Positive?, stock: Size }

// Lists the stretches in working order. Each job has to fit the stock in any one column.
pub fn Sweep.cut(self) -> List<Stretch> {
  starts = @columns_in_order()
  end = starts.last() else return []
  var stretches = List<Stretch>()
  for start in starts {
    if stretches.last() is some(latest) and latest.has(start) { continue }
    room = (end - start).abs() + 1
    stretches.push(@widest_from(start, min(room, @width else room)))
  }

  stretches
}

// Lists the columns in which any of the jobs has a section.
fn Sweep.columns_in_order(self) -> List<Size> {
  var columns = Set<Size>()
  for job in @jobs {
    for section in job.sections { columns.add(section.column) }
  }

  columns.keys().sorted_by(column => if @from is :left { Int(column) } else { -column })
}

// More columns never take fewer poles, so each job can only narrow what the others have left.
fn Sweep.widest_from(self, start: Size, most: Size) -> Stretch {
  var count = most
  for job in @jobs {
    if @fits(job.value, start, count) { continue }
    count = count.partition_point(fewer => @fits(job.value, start, fewer + 1))
  }

  @from.stretch(start, count)
}

fn Sweep.fits(self, job: Access, start: Size, count: Size) -> Bool {
  job.within(@from.stretch(start, count)).bays.poles() <= @stock
}

// Each stage gets a day. The rest go one at a time to the stage with the most sections per day so
// far, and a tie goes to the earlier one.
pub fn share_days(total: Days, sections: [Size]) -> List<Days> {
  require 1 <= sections.size <= total and sections.all(count => count > 0)

  // A job may have millions of days. A stage that's short of its whole share of the spare ones is
  // always busier than one that has it, so those shares can be given at once.
  spare = total - sections.size
  all_sections = sections.sum()
  var days = sections.map(count => Days(1 + count * spare / all_sections))
  for _ in days.sum()..total { days[busiest(sections, days)] += 1 }

  days
}

fn busiest(sections: [Size], days: [Days]) -> Size {
  var most: Size = 0
  for at, count in sections {
    if count * days[most] > sections[most] * days[at] { most = at }
  }

  most
}
