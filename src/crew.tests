// The order in which bays are raised and struck, in one shift and then over whole schedules.
import ./helpers { march, plan_of, site_file, sweeps }
import ./report
import ./samples { SampleSite }
import ./schedule { replay }
import ./stories { story, two_floors }

// Returns what stands after one shift. Work ended in each column on the given day of March, or else
// on the first.
fn after_shift(
  standing: [Size],
  booked: [List<Size>],
  max_moves: Int,
  stock: Size = 100,
  wanted_soon: [Size] = [],
  ended: [Int] = [],
) -> List<Size> {
  var scaffold = Scaffold.new(standing.size, stock)
  for column, height in standing {
    for _ in 0..height { expect scaffold.raise(column) }
  }

  orders = Orders {
    booked: booked.map(heights => Towers { heights }),
    wanted_soon: Towers { heights: wanted_soon },
  }

  last_work = List.filled_by(standing.size, column => march(ended.get(column) else 1))
  work_shift(edit scaffold, orders, last_work, max_moves)
  scaffold.towers.heights
}

test "the first job's scaffold rises first, a level at a time" {
  expect after_shift([0, 0, 0], [[0, 2, 2], [1, 0, 0]], 3) == [0, 2, 1]
  expect after_shift([0, 0, 0], [[0, 2, 2], [1, 0, 0]], 9) == [1, 2, 2]
}

test "raising comes before striking, which starts at the top" {
  expect after_shift([1, 3, 0], [[0, 0, 2]], 2) == [1, 3, 2]
  expect after_shift([1, 3, 0], [[0, 0, 2]], 4) == [1, 1, 2]
}

test "spare bays are struck for their poles when the yard runs out" {
  expect after_shift([2, 0, 0], [[0, 0, 2]], 2, stock: 14) == [1, 0, 1]
}

test "a booked bay stays, even if another job is short of poles" {
  expect after_shift([2, 0, 0], [[0, 0, 2], [2, 0, 0]], 9, stock: 14) == [2, 0, 0]
}

test "bays that are wanted soon are the last to give up their poles" {
  expect after_shift([2, 0, 1], [], 9, wanted_soon: [2, 0, 0]) == [2, 0, 0]
  expect after_shift([2, 0, 1, 0, 0], [[0, 0, 0, 0, 1]], 9, 21, [2]) == [2, 0, 0, 0, 1]
  expect after_shift([2, 0, 1, 0, 0], [[0, 0, 0, 0, 2]], 9, 21, [2]) == [1, 0, 0, 0, 2]
}

test "the column whose work ended first is struck first, then the highest and then the leftmost" {
  expect after_shift([3, 1, 2, 2], [], 1, ended: [5, 2, 2, 2]) == [3, 1, 1, 2]
  expect after_shift([3, 1, 2, 2], [], 3, ended: [5, 2, 2, 2]) == [3, 0, 1, 1]
  expect after_shift([3, 1, 2, 2], [], 6, ended: [5, 2, 2, 2]) == [2, 0, 0, 0]
}

test "bays that are wanted soon give up their poles in that order too" {
  expect after_shift([2, 0, 1, 0, 0], [[0, 0, 0, 0, 1]], 9, 21, [2, 0, 1], [5, 1, 2])
    == [2, 0, 0, 0, 1]
}

test "the house that was finished first is cleared to the ground first" {
  jobs = [
    `"name": "a", "days": 2, "columns": [1, 2], "not_before": "2027-03-08"`,
    `"name": "b", "days": 1, "columns": [3, 4], "not_before": "2027-03-08"`,
  ]
  expect story(site_file(jobs, ["W#W#", "D#D#"], 100, 2))
    == "0000 1100 2200 2211 2222 2222 2222 2222ab 2211a 2200 1100 0000"
}

test "a sweep from the right is cleared from the right, and takes the most poles as it moves" {
  jobs = [`"name": "Paint", "days": 4`]
  front = ["########", "########", "########"]
  swept = sweeps([`"jobs": ["Paint"], "from": "right", "width": 2`])
  works = plan_of(site_file(jobs, front, 60, 2, swept))
  expect report.notice(works) == """
    1 Test Lane
    Scaffolding stands for 32 days: Mon 1 Mar 2027 to Thu 1 Apr 2027.
    It's largest on Fri 5 Mar 2027, with 10 bays and 56 of the 60 poles.
    The most poles standing is 60, on Wed 10 Mar 2027.

    Job                 Work  When
    Paint             4 days  Thu 4 Mar 2027 to Fri 26 Mar 2027
      columns 7 to 8   1 day  Thu 4 Mar 2027
      columns 5 to 6   1 day  Wed 10 Mar 2027
      columns 3 to 4   1 day  Thu 18 Mar 2027
      columns 1 to 2   1 day  Fri 26 Mar 2027

    Column  Wrapped  When
         1  15 days  Thu 18 Mar 2027 to Thu 1 Apr 2027
         2  14 days  Fri 19 Mar 2027 to Thu 1 Apr 2027
         3  20 days  Wed 10 Mar 2027 to Mon 29 Mar 2027
         4  19 days  Thu 11 Mar 2027 to Mon 29 Mar 2027
         5  19 days  Thu 4 Mar 2027 to Mon 22 Mar 2027
         6  20 days  Thu 4 Mar 2027 to Tue 23 Mar 2027
         7  12 days  Mon 1 Mar 2027 to Fri 12 Mar 2027
         8  15 days  Mon 1 Mar 2027 to Mon 15 Mar 2027

    """
}

test "spare bays over today's work go after a finished column's" {
  jobs = [`"name": "a", "days": 1`, `"name": "b", "days": 2, "only": ["shop"], "after": ["a"]`]
  expect story(site_file(jobs, ["W#W", "SSD"], 54, 3)) == "111 222 222a 120b 110b 110 110 000"
}

test "a bay that's wanted soon goes last, though its column's work ended first" {
  jobs = [
    `"name": "a", "days": 3, "columns": [2, 3]`,
    `"name": "b", "days": 1, "columns": [2, 2], "floors": [1, 1], "after": ["a"]`,
    `"name": "c", "days": 1, "columns": [1, 1], "after": ["b"]`,
    `"name": "d", "days": 1, "columns": [3, 3], "floors": [1, 1], "after": ["c"]`,
  ]
  expect two_floors(jobs, poles: 24, bays_per_day: 1, more: "")
    == "010 011 021 022 022a 022 022 022a 022a 021b 121 111 111 111 211 201c 101d 001 000"
}

test "each day's strikes are the first of the spare bays, in their order" (sample: SampleSite) {
  site = sample.site()
  bare = Towers.bare(site.front.width)
  var ended = Map<Size, Date>()
  for shift in replay(site, schedule.make(site).filter(each => sample.is_worked(each.date))) {
    schedule.Shift { day, orders, .. } = shift
    for id in day.working {
      for bay in site.stages[id].access.bays.bays_not_in(bare) { ended[bay.column] = day.date }
    }

    spare = day.morning.towers.bays_not_in(bare)
      .filter(bay => not orders.booked.any(bays => bays.has(bay)))
      .sorted_by(bay => (orders.wanted_soon.has(bay), ended[bay.column], -bay.level, bay.column))
    expect Set.of(day.struck()) == Set.of(spare[..day.struck().size])
  }
}
