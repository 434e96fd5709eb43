// The notice's wording, on examples and against a notice that's worked out another way.
import time { Date }
import ./helpers { keep_clear, plan_of, site_file, sweeps }
import ./plan { Plan }
import ./report { notice }
import ./samples { SampleSite }
import ./wording { two_visits, worded, worded_columns }

test "the notice counts weekends under poles, but not the gap between two visits" {
  expect notice(two_visits()) == """
    1 Test Lane
    Scaffolding stands for 9 days: Mon 1 Mar 2027 to Thu 4 Mar 2027, and Fri 12 Mar 2027 to Tue 16 Mar 2027.
    It's largest on Mon 1 Mar 2027, with 3 bays and 19 of the 20 poles.

    Job      Work  When
    Point  2 days  Tue 2 Mar 2027 to Wed 3 Mar 2027
    Paint   1 day  Mon 15 Mar 2027

    Column  Wrapped  When
         1   4 days  Mon 1 Mar 2027 to Thu 4 Mar 2027
         2   9 days  Mon 1 Mar 2027 to Thu 4 Mar 2027, and Fri 12 Mar 2027 to Tue 16 Mar 2027
         3   0 days  never

    """
}

test "a name can't send commands to the terminal" {
  source = site_file([`"name": "Test", "days": 1`]).replace("Test", `\u001b[2J`)
  expect not notice(plan_of(source)).has(27)
}

test "a stage is named by the job's own sections, in working order" {
  jobs = [
    `"name": "Wash", "days": 7, "reach": 1`,
    `"name": "Doors", "days": 2, "only": ["door"], "after": ["Wash"]`,
  ]
  swept = sweeps([`"jobs": ["Doors", "Wash"], "from": "right", "width": 4`])
  works = plan_of(site_file(jobs, ["###.......", "W#W..W#W#W", "WDW..WDW#W"], 45, 4, swept))
  expect notice(works) == """
    1 Test Lane
    Scaffolding stands for 17 days: Mon 1 Mar 2027 to Wed 17 Mar 2027.
    It's largest on Wed 3 Mar 2027, with 7 bays and 43 of the 45 poles.
    The most poles standing is 45, on Tue 9 Mar 2027.

    Job                  Work  When
    Wash               7 days  Tue 2 Mar 2027 to Mon 15 Mar 2027
      columns 7 to 10  3 days  Tue 2 Mar 2027 to Thu 4 Mar 2027
      columns 3 to 6   2 days  Mon 8 Mar 2027 to Tue 9 Mar 2027
      columns 1 to 2   2 days  Fri 12 Mar 2027 to Mon 15 Mar 2027
    Doors              2 days  Tue 9 Mar 2027 to Tue 16 Mar 2027
      column 7          1 day  Tue 9 Mar 2027
      column 2          1 day  Tue 16 Mar 2027

    Column  Wrapped  When
         1   0 days  never
         2   9 days  Tue 9 Mar 2027 to Wed 17 Mar 2027
         3   0 days  never
         4   9 days  Wed 3 Mar 2027 to Thu 11 Mar 2027
         5   9 days  Wed 3 Mar 2027 to Thu 11 Mar 2027
         6   0 days  never
         7   4 days  Mon 8 Mar 2027 to Thu 11 Mar 2027
         8   8 days  Mon 1 Mar 2027 to Mon 8 Mar 2027
         9   8 days  Mon 1 Mar 2027 to Mon 8 Mar 2027
        10   0 days  never

    """
}

test "the notice gives the most poles, if a day takes more than the largest" {
  jobs = [
    `"name": "Stack", "days": 2, "only": ["chimney"]`,
    `"name": "Wall", "days": 2, "floors": [1, 1], "not_before": "2027-04-01"`,
  ]
  front = ["C.......", "#.......", "#.......", "#.......", "#.......", "#.......", "########"]
  works = plan_of(site_file(jobs, front, 60, 9))
  expect notice(works) == """
    1 Test Lane
    Scaffolding stands for 10 days: Mon 1 Mar 2027 to Thu 4 Mar 2027, and Wed 31 Mar 2027 to Mon 5 Apr 2027.
    It's largest on Wed 31 Mar 2027, with 8 bays and 42 of the 60 poles.
    The most poles standing is 49, on Mon 1 Mar 2027.

    Job      Work  When
    Stack  2 days  Tue 2 Mar 2027 to Wed 3 Mar 2027
    Wall   2 days  Thu 1 Apr 2027 to Fri 2 Apr 2027

    Column  Wrapped  When
         1  10 days  Mon 1 Mar 2027 to Thu 4 Mar 2027, and Wed 31 Mar 2027 to Mon 5 Apr 2027
         2   6 days  Wed 31 Mar 2027 to Mon 5 Apr 2027
         3   6 days  Wed 31 Mar 2027 to Mon 5 Apr 2027
         4   6 days  Wed 31 Mar 2027 to Mon 5 Apr 2027
         5   6 days  Wed 31 Mar 2027 to Mon 5 Apr 2027
         6   6 days  Wed 31 Mar 2027 to Mon 5 Apr 2027
         7   6 days  Wed 31 Mar 2027 to Mon 5 Apr 2027
         8   6 days  Wed 31 Mar 2027 to Mon 5 Apr 2027

    """
}

test "the most poles are given for the first day that has them, and before the doorways" {
  jobs = [
    `"name": "Wall", "days": 1, "columns": [1, 5], "floors": [1, 1]`,
    `"name": "West", "days": 1, "columns": [1, 1], "only": ["chimney"], "not_before": "2027-03-10"`,
    `"name": "East", "days": 1, "columns": [4, 4], "only": ["chimney"], "not_before": "2027-03-17"`,
  ]
  front = ["C..C..", "#..#..", "#..#..", "#####D"]
  works = plan_of(site_file(jobs, front, 30, 9, keep_clear([6])))
  expect notice(works) == """
    1 Test Lane
    Scaffolding stands for 9 days: Mon 1 Mar 2027 to Wed 3 Mar 2027, and Tue 9 Mar 2027 to Thu 11 Mar 2027, and Tue 16 Mar 2027 to Thu 18 Mar 2027.
    It's largest on Mon 1 Mar 2027, with 5 bays and 27 of the 30 poles.
    The most poles standing is 28, on Tue 9 Mar 2027.
    Kept clear at street level: column 6.

    Job    Work  When
    Wall  1 day  Tue 2 Mar 2027
    West  1 day  Wed 10 Mar 2027
    East  1 day  Wed 17 Mar 2027

    Column  Wrapped  When
         1   6 days  Mon 1 Mar 2027 to Wed 3 Mar 2027, and Tue 9 Mar 2027 to Thu 11 Mar 2027
         2   3 days  Mon 1 Mar 2027 to Wed 3 Mar 2027
         3   3 days  Mon 1 Mar 2027 to Wed 3 Mar 2027
         4   6 days  Mon 1 Mar 2027 to Wed 3 Mar 2027, and Tue 16 Mar 2027 to Thu 18 Mar 2027
         5   3 days  Mon 1 Mar 2027 to Wed 3 Mar 2027
         6   0 days  never

    """
}

fn counted(count: Int, noun: Str) -> Text {
  if count == 1 { "1 {noun}" } else { "{count} {noun}s" }
}

fn worded_range(first: Date, last: Date) -> Text {
  if first == last { worded(first) } else { "{worded(first)} to {worded(last)}" }
}

// A run begins at a date whose eve isn't listed, and ends at one whose morrow isn't.
fn worded_runs(listed: [Date]) -> Text {
  if listed.is_empty() { return "never" }
  numbers = listed.map(date => Int(date.day_number()))
  firsts = listed.filter(date => not numbers.has(date.day_number() - 1))
  lasts = listed.filter(date => not numbers.has(date.day_number() + 1))
  List.filled_by(firsts.size, at => worded_range(firsts[at], lasts[at])).join(", and ")
}

// The dates on which a bay stands at any time, in the columns from `left` to `right`.
fn dates_under_poles(works: Plan, left: Int, right: Int) -> List<Date> {
  works.days
    .filter(
      day => [day.morning, day.evening].any(then => then.towers.heights[left - 1..right].sum() > 0)
    )
    .map(day => day.date)
}

fn work_row(works: Plan, name: Str, has_stage: fn(Size) -> Bool) -> Text {
  run = works.days.filter(day => day.working.any(id => has_stage(id))).map(day => day.date)
  "{name} {counted(run.size, "day")} {worded_range(run[0], run[run.size - 1])}"
}

// Works out the notice from the schedule's days, with no padding in its tables.
fn plain_notice(works: Plan, doorways: [Int]) -> List<Text> {
  width = works.site.front.width
  wrapped = dates_under_poles(works, 1, width)
  largest = works.days.sorted_by(day => (-day.evening.towers.heights.sum(), day.date))[0]
  bays = counted(largest.evening.towers.heights.sum(), "bay")
  poles = works.site.stock - largest.evening.yard
  var lines: List<Text> = [
    works.site.name,
    "Scaffolding stands for {counted(wrapped.size, "day")}: {worded_runs(wrapped)}.",
    "It's largest on {worded(largest.date)}, with {bays} and {poles} of the {works.site.stock} poles.",
  ]
  barest = works.days.sorted_by(day => (day.evening.yard, day.date))[0]
  if barest.evening.yard < largest.evening.yard {
    most = works.site.stock - barest.evening.yard
    lines.push("The most poles standing is {most}, on {worded(barest.date)}.")
  }

  match Set.of(doorways).keys().sorted().map(column => "{column}") {
    [] => {}
    [one] => lines.push("Kept clear at street level: column {one}.")
    several => lines.push("Kept clear at street level: columns {several.join(", ")}.")
  }

  lines.append(["", "Job Work When"])
  for id, job in works.site.jobs {
    lines.push(work_row(works, job.name, each => works.site.stages[each].job == id))
    for at, stage in works.site.stages {
      if stage.job == id and worded_columns(works, stage) is some(columns) {
        lines.push(work_row(works, columns, each => each == at))
      }
    }
  }

  lines.append(["", "Column Wrapped When"])
  for column in 1..=width {
    here = dates_under_poles(works, column, column)
    lines.push("{column} {counted(here.size, "day")} {worded_runs(here)}")
  }

  lines
}

test "any site's notice agrees with its schedule, word for word" (sample: SampleSite) {
  works = Plan.new(sample.site())
  expect notice(works).lines().map(line => line.words().list().join(" "))
    == plain_notice(works, sample.kept_clear())
}

fn poles_given(line: Str) -> Int? {
  match line.words().list() {
    ["The", "most", "poles", "standing", "is", poles, ..] => poles.trim_suffix(",").to_int()
    ["It's", "largest", .., poles, "of", "the", _, "poles."] => poles.to_int()
    else => none
  }
}

test "the poles that the notice gives are just enough for every day" (sample: SampleSite) {
  works = Plan.new(sample.site())
  given = notice(works).lines().filter_map(line => poles_given(line))
  expect given.max() == works.days.map(day => works.site.stock - day.evening.yard).max()
}
