// The diary's wording, and a replay of it bay by bay.
import ./helpers { plan_of, site_file, sweeps }
import ./plan { Plan }
import ./report { diary, notice }
import ./samples { SampleSite }
import ./staging { Stage }
import ./wording { two_visits, worded, worded_columns }

test "the diary lists each day's work, moves and poles" {
  expect diary(two_visits()).starts_with("""
    Bays are given as column/floor.

    Mon 1 Mar 2027
      raise   1/1 2/1 2/2
      poles   19 standing, 1 in the yard

    Tue 2 Mar 2027
      work    Point
      poles   19 standing, 1 in the yard

    Wed 3 Mar 2027
      work    Point
      poles   19 standing, 1 in the yard

    Thu 4 Mar 2027
      strike  2/2 1/1 2/1
      poles   0 standing, 20 in the yard

    Fri 12 Mar 2027
    """)
}

test "the notice and the diary name each stage by its columns" {
  jobs = [`"name": "Paint", "days": 5`]
  swept = sweeps([`"jobs": ["Paint"]`])
  works = plan_of(site_file(jobs, ["W#WW#W", "WDWWDW"], 34, 6, swept))
  expect "{notice(works)}\n{diary(works)}" == """
    1 Test Lane
    Scaffolding stands for 11 days: Mon 1 Mar 2027 to Thu 11 Mar 2027.
    It's largest on Mon 1 Mar 2027, with 6 bays and 34 of the 34 poles.

    Job                 Work  When
    Paint             5 days  Tue 2 Mar 2027 to Wed 10 Mar 2027
      columns 1 to 3  3 days  Tue 2 Mar 2027 to Thu 4 Mar 2027
      columns 4 to 6  2 days  Tue 9 Mar 2027 to Wed 10 Mar 2027

    Column  Wrapped  When
         1   8 days  Mon 1 Mar 2027 to Mon 8 Mar 2027
         2   8 days  Mon 1 Mar 2027 to Mon 8 Mar 2027
         3   8 days  Mon 1 Mar 2027 to Mon 8 Mar 2027
         4   7 days  Fri 5 Mar 2027 to Thu 11 Mar 2027
         5   7 days  Fri 5 Mar 2027 to Thu 11 Mar 2027
         6   7 days  Fri 5 Mar 2027 to Thu 11 Mar 2027

    Bays are given as column/floor.

    Mon 1 Mar 2027
      raise   1/1 2/1 3/1 1/2 2/2 3/2
      poles   34 standing, 0 in the yard

    Tue 2 Mar 2027
      work    Paint, columns 1 to 3
      poles   34 standing, 0 in the yard

    Wed 3 Mar 2027
      work    Paint, columns 1 to 3
      poles   34 standing, 0 in the yard

    Thu 4 Mar 2027
      work    Paint, columns 1 to 3
      poles   34 standing, 0 in the yard

    Fri 5 Mar 2027
      strike  1/2 2/2 3/2
      raise   4/1 5/1 6/1
      poles   32 standing, 2 in the yard

    Mon 8 Mar 2027
      strike  1/1 2/1 3/1
      raise   4/2 5/2 6/2
      poles   34 standing, 0 in the yard

    Tue 9 Mar 2027
      work    Paint, columns 4 to 6
      poles   34 standing, 0 in the yard

    Wed 10 Mar 2027
      work    Paint, columns 4 to 6
      poles   34 standing, 0 in the yard

    Thu 11 Mar 2027
      strike  4/2 5/2 6/2 4/1 5/1 6/1
      poles   0 standing, 34 in the yard

    """
}

fn read_bay(word: Str) -> (Int, Int) {
  [column, floor] = word.split('/').filter_map(part => part.to_int()) else panic("that's no bay")
  (column, floor)
}

// Gives every pole a name, so that one which two bays share is counted once.
fn count_poles(bays: Set<(Int, Int)>) -> Int {
  var poles = Set<Text>()
  for (column, floor) in bays {
    for pole in ["ledger", "rail", "brace"] { poles.add("{pole} {column} {floor}") }
    for side in [column, column + 1] {
      for pole in ["inner", "outer"] { poles.add("{pole} {side} {floor}") }
    }
  }

  poles.size
}

fn in_diary(works: Plan, stage: Stage) -> Text {
  name = works.site.jobs[stage.job].name
  if worded_columns(works, stage) is some(columns) { "{name}, {columns}" } else { name }
}

test "a crew that follows the diary bay by bay is never left hanging, short, overworked or in a doorway" (
  sample: SampleSite,
) {
  works = Plan.new(sample.site())
  doorways = sample.kept_clear()
  var bays = Set<(Int, Int)>(), working = List<Stage>(), moves = 0
  for line in diary(works).lines() {
    words = line.words().list()
    match words {
      ["work", ..] => working.push(
        works.site.stages.first_where(stage => in_diary(works, stage) == words[1..].join(" "))
          else panic("that's no stage")
      )
      ["strike", ..] => for word in words[1..] {
        (column, floor) = read_bay(word)
        expect bays.has((column, floor)) and not bays.has((column, floor + 1))
        bays.retain(bay => bay != (column, floor))
        moves += 1
      }
      ["raise", ..] => for word in words[1..] {
        (column, floor) = read_bay(word)
        expect not bays.has((column, floor)) and (floor == 1 or bays.has((column, floor - 1)))
        expect not doorways.has(column)
        bays.add((column, floor))
        moves += 1
        expect count_poles(bays) <= works.site.stock
      }
      ["poles", standing, _, yard, ..] => {
        expect standing.to_int() == count_poles(bays)
        expect yard.to_int() == works.site.stock - count_poles(bays)
      }
      else => {
        working.clear()
        moves = 0
      }
    }

    expect moves <= sample.bays_per_day()
    for stage in working {
      for section in stage.access.sections {
        expect bays.any(((column, floor)) => {
          floor == section.level + 1 and (column - 1 - section.column).abs() <= stage.access.reach
        })
      }
    }
  }

  expect bays.is_empty()
}

test "the diary has only working days, and gives each stage an unbroken run of them" (
  sample: SampleSite,
) {
  works = Plan.new(sample.site())
  worked = sample.date(0)
    .through(sample.date(works.days.size - 1))
    .filter(date => sample.is_worked(date))
    .map(date => worded(date))
  text = diary(works)
  var runs = Map<Text, List<Int>>(), today = -1
  for line in text.lines()[1..] {
    if line.strip_prefix("  work") is some(name) { runs.get_or_insert(name.trim(), []).push(today) }
    if line.is_empty() or line.starts_with(" ") { continue }
    next = worked.find_where(date => date == line) else panic("that isn't a working day")
    expect next > today
    today = next
  }

  for stage in works.site.stages {
    run = runs[in_diary(works, stage)]
    expect run == List.filled_by(stage.days, done => run[0] + done)
  }
}
