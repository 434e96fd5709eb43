import ./pavement { Pavement }
import ./scaffold { Cell }

// A job is given as the number of floors that it covers in each column.
fn job_on(floors: [Int], reach: Size = 0) -> Frozen<Access> {
  var sections = List<Cell>()
  for column, count in floors {
    for level in 0..count { sections.push(Cell { column, level }) }
  }

  Frozen.of(Access.new(Pavement.new(floors.size, []), sections, reach))
}

// Gives each stretch's ends, counting from 1.
fn ends(jobs: [Frozen<Access>], stock: Size, from: End, width: Positive? = none) -> Text {
  stretches = Sweep { jobs, from, width, stock }.cut()
  stretches.map(stretch => "{stretch.left + 1}-{stretch.right + 1}").join(" ")
}

test "a stretch takes as many columns as the stock allows, from either end" {
  wall = job_on([2, 2, 2, 2, 2])
  expect ends([wall], 34, :left) == "1-3 4-5"
  expect ends([wall], 34, :right) == "3-5 1-2"
  expect ends([wall], 33, :left) == "1-2 3-4 5-5"
  expect ends([wall], 54, :right) == "1-5"
}

test "open air counts toward the width, but no stretch begins there" {
  two_houses = job_on([0, 1, 1, 0, 0, 1, 0, 1])
  expect ends([two_houses], 100, :left, width: 3) == "2-4 6-8"
  expect ends([two_houses], 100, :right, width: 4) == "5-8 2-3"
  expect ends([two_houses], 100, :left, width: Int.max_value()) == "2-8"
}

test "each job has the whole stock to itself, and its own reach" {
  expect ends([job_on([2, 2, 0, 0]), job_on([0, 0, 2, 2])], 24, :left) == "1-4"
  expect ends([job_on([2, 2, 2, 2], reach: 1)], 14, :left) == "1-3 4-4"
  expect ends([job_on([2, 2, 2, 2], reach: 1), job_on([1, 1, 1, 1])], 14, :left) == "1-2 3-4"
}

type Floors = Int where 0 <= it <= 3
type Reach = Int where 0 <= it <= 2
type Width = Int where 1 <= it <= 10
type SparePoles = Int where 0 <= it <= 60

// Tries every way to cut, and counts the stretches in the best.
fn fewest_stretches(sweep: Sweep, columns: Size) -> Int {
  var fewest: List<Int> = [0]
  for right in 0..columns {
    is_used = sweep.jobs.any(job => job.sections.any(section => section.column == right))
    var counts: List<Int> = if is_used { [] } else { [fewest[right]] }
    for left in 0..=right {
      if is_allowed(sweep, Stretch { left, right }) { counts.push(fewest[left] + 1) }
    }

    fewest.push(counts.min() else panic("one column fits"))
  }

  fewest[columns]
}

fn is_allowed(sweep: Sweep, stretch: Stretch) -> Bool {
  stretch.right - stretch.left < (sweep.width else 10)
    and sweep.jobs.all(job => job.within(stretch).bays.poles() <= sweep.stock)
}

test "any sweep is cut into the fewest stretches that hold each section once" (
  drawn: [([Floors; 9], Reach)],
  from: End,
  width: Width?,
  spare: SparePoles,
) {
  jobs = drawn.map(((floors, reach)) => job_on(floors.map(count => Int(count)), reach))
  sweep = Sweep { jobs, from, width, stock: 21 + spare }
  stretches = sweep.cut()
  expect stretches.all(stretch => is_allowed(sweep, stretch))
  expect stretches.size == fewest_stretches(sweep, 9)
  for job in jobs {
    expect job.sections.all(section => stretches.count(each => each.has(section.column)) == 1)
  }
}

test "days go to the stage with the most sections per day, and a tie to the earlier" {
  expect share_days(3, [1, 90, 1]) == [1, 1, 1]
  expect share_days(5, [6, 6]) == [3, 2]
  expect share_days(12, [9, 9, 6]) == [5, 4, 3]
  expect share_days(4, [2, 4]) == [2, 2]
  expect share_days(3_652_425, [1, 3]) == [913_107, 2_739_318]
}

type Sections = Int where 1 <= it <= 40
type Stages = List<Sections> where 1 <= it.size <= 12

test "any job's days are shared as they would be one at a time" (stages: Stages, spare: u8) {
  var days = stages.map(_ => 1)
  for _ in 0..spare {
    at = List
        .filled_by(stages.size, each => F64(stages[each]) / F64(days[each]))
        .find_min_by(per_day => -per_day)
      else panic("a job has stages")
    days[at] += 1
  }

  expect share_days(stages.size + spare, stages.map(count => Size(count))).map(each => Int(each))
    == days
}
