// Which job gets the poles, and when: going ahead, taking turns and rising just in time.
import ./helpers { every_day, plan_of, site_file }
import ./report
import ./stories { left, right, story, two_floors }

// The stock is enough for one of the three bays.
fn one_bay(jobs: [Str]) -> Text { story(site_file(jobs, ["D#S"], 7, 1, more: "")) }

test "a chain of jobs is finished on its bays, though another has waited longer" {
  second = `"name": "c", "days": 2, "columns": [1, 1], "after": ["a"]`
  third = `"name": "d", "days": 2, "columns": [1, 1], "after": ["c"]`
  expect one_bay([left, second, third, right])
    == "100 100a 100a 100c 100c 100 100 100d 100d 000 001 001b 001 001 000"
}

test "a job takes over the bays that stand with no link, and ahead of one with more work" {
  bell = `"name": "c", "days": 1, "columns": [1, 1], "not_before": "2027-03-04"`
  sign = `"name": "b", "days": 2, "columns": [3, 3]`
  expect one_bay([left, bell, sign]) == "100 100a 100a 100c 000 000 000 001 001b 001b 000"
}

test "a job whose date hasn't come loses its bays to one that's waiting" {
  gloss = `"name": "c", "days": 2, "columns": [1, 1], "after": ["a"], "not_before": "2027-03-05"`
  expect one_bay([left, gloss, right])
    == "100 100a 100a 000 001 001 001 001b 000 100 100c 100c 100 100 000"
}

test "a job that lacks one of its bays waits its turn" {
  low = left + `, "floors": [1, 1]`
  high = `"name": "c", "days": 1, "columns": [1, 1], "after": ["a"], "not_before": "2027-03-05"`
  expect two_floors([low, right, high], poles: 14) == "100 100a 101a 002 002b 101 200 200c 000"
}

test "a job runs on the bays that are left, even if another has begun to take their poles" {
  late = `"name": "c", "days": 3, "columns": [1, 1], "floors": [1, 1], "not_before": "2027-03-06"`
  expect two_floors([left, right, late], poles: 14, bays_per_day: 1)
    == "100 200 200a 200a 100 101c 101c 101c 001 002 002b 001 000"
}

test "jobs that take over one scaffold together are listed with the most work first" {
  short = `"name": "c", "days": 1, "columns": [1, 1], "after": ["a"]`
  long = `"name": "d", "days": 2, "columns": [1, 1], "after": ["a"]`
  also_short = short.replace(`"c"`, `"e"`)
  expect two_floors([left, short, long, also_short]) == "200 200a 200a 200dce 200d 000"
}

test "a booked job keeps its bays while another goes ahead of it on idle ones" {
  jobs = [
    `"name": "a", "days": 1, "columns": [2, 2]`,
    `"name": "b", "days": 1, "columns": [3, 3]`,
    `"name": "c", "days": 1, "columns": [1, 1], "floors": [1, 1], "after": ["b"]`,
    `"name": "d", "days": 10, "columns": [3, 3], "after": ["c"]`,
    `"name": "e", "days": 10, "columns": [1, 1]`,
  ]
  expect two_floors(jobs, poles: 31, bays_per_day: 1)
    == "001 002 102b 202c {"212ed ".repeat(10)}112 122 121a 021 020 010 000"
}

test "a job that's overtaken leaves its tower part-built until the others are done" {
  jobs = [
    `"name": "Wall", "days": 1, "columns": [2, 2]`,
    `"name": "Strip", "days": 1, "columns": [3, 3]`,
    `"name": "Step", "days": 1, "columns": [1, 1], "floors": [1, 1], "after": ["Strip"]`,
    `"name": "Paint east", "days": 4, "columns": [3, 3], "after": ["Step"]`,
    `"name": "Paint west", "days": 4, "columns": [1, 1]`,
  ]
  works = plan_of(site_file(jobs, ["W#W", "D#D"], 31, 1).replace("1 Test Lane", "Three houses"))
  expect "{report.notice(works)}\n{report.diary(works)}" == """
    Three houses
    Scaffolding stands for 19 days: Mon 1 Mar 2027 to Fri 19 Mar 2027.
    It's largest on Fri 5 Mar 2027, with 5 bays and 31 of the 31 poles.

    Job           Work  When
    Wall         1 day  Mon 15 Mar 2027
    Strip        1 day  Wed 3 Mar 2027
    Step         1 day  Thu 4 Mar 2027
    Paint east  4 days  Fri 5 Mar 2027 to Wed 10 Mar 2027
    Paint west  4 days  Fri 5 Mar 2027 to Wed 10 Mar 2027

    Column  Wrapped  When
         1  14 days  Wed 3 Mar 2027 to Tue 16 Mar 2027
         2  15 days  Fri 5 Mar 2027 to Fri 19 Mar 2027
         3  17 days  Mon 1 Mar 2027 to Wed 17 Mar 2027

    Bays are given as column/floor.

    Mon 1 Mar 2027
      raise   3/1
      poles   7 standing, 24 in the yard

    Tue 2 Mar 2027
      raise   3/2
      poles   14 standing, 17 in the yard

    Wed 3 Mar 2027
      work    Strip
      raise   1/1
      poles   21 standing, 10 in the yard

    Thu 4 Mar 2027
      work    Step
      raise   1/2
      poles   28 standing, 3 in the yard

    Fri 5 Mar 2027
      work    Paint west
      work    Paint east
      raise   2/1
      poles   31 standing, 0 in the yard

    Mon 8 Mar 2027
      work    Paint west
      work    Paint east
      poles   31 standing, 0 in the yard

    Tue 9 Mar 2027
      work    Paint west
      work    Paint east
      poles   31 standing, 0 in the yard

    Wed 10 Mar 2027
      work    Paint west
      work    Paint east
      poles   31 standing, 0 in the yard

    Thu 11 Mar 2027
      strike  1/2
      poles   24 standing, 7 in the yard

    Fri 12 Mar 2027
      raise   2/2
      poles   29 standing, 2 in the yard

    Mon 15 Mar 2027
      work    Wall
      strike  3/2
      poles   24 standing, 7 in the yard

    Tue 16 Mar 2027
      strike  1/1
      poles   19 standing, 12 in the yard

    Wed 17 Mar 2027
      strike  3/1
      poles   14 standing, 17 in the yard

    Thu 18 Mar 2027
      strike  2/2
      poles   7 standing, 24 in the yard

    Fri 19 Mar 2027
      strike  2/1
      poles   0 standing, 31 in the yard

    """
}

test "jobs that follow each other share a scaffold" {
  expect two_floors([`"name": "c", "days": 1, "columns": [1, 1], "after": ["a"]`, left])
    == "200 200a 200a 200c 000"
}

test "the first house is finished before its poles go to the second" {
  jobs = [
    `"name": "Roof 1", "days": 3, "columns": [1, 3], "floors": [3, 3]`,
    `"name": "Paint 1", "days": 5, "columns": [1, 3], "floors": [1, 2], "after": ["Roof 1"]`,
    `"name": "Roof 2", "days": 3, "columns": [4, 6], "floors": [3, 3]`,
    `"name": "Paint 2", "days": 5, "columns": [4, 6], "floors": [1, 2], "after": ["Roof 2"]`,
  ]
  source = site_file(jobs, ["^^^^^^", "W#WW#W", "WDWWDW"], 51, 3)
  expect report.notice(plan_of(source)) == """
    1 Test Lane
    Scaffolding stands for 33 days: Mon 1 Mar 2027 to Fri 2 Apr 2027.
    It's largest on Wed 3 Mar 2027, with 9 bays and 51 of the 51 poles.

    Job        Work  When
    Roof 1   3 days  Thu 4 Mar 2027 to Mon 8 Mar 2027
    Paint 1  5 days  Tue 9 Mar 2027 to Mon 15 Mar 2027
    Roof 2   3 days  Mon 22 Mar 2027 to Wed 24 Mar 2027
    Paint 2  5 days  Thu 25 Mar 2027 to Wed 31 Mar 2027

    Column  Wrapped  When
         1  18 days  Mon 1 Mar 2027 to Thu 18 Mar 2027
         2  18 days  Mon 1 Mar 2027 to Thu 18 Mar 2027
         3  19 days  Mon 1 Mar 2027 to Fri 19 Mar 2027
         4  23 days  Thu 11 Mar 2027 to Fri 2 Apr 2027
         5  23 days  Thu 11 Mar 2027 to Fri 2 Apr 2027
         6  23 days  Thu 11 Mar 2027 to Fri 2 Apr 2027

    """
}

test "jobs run side by side if there are poles for both, and otherwise take turns" {
  expect two_floors([left, right], poles: 28) == "200 202a 202ab 101 000"
  expect two_floors([left, right], poles: 14) == "200 200a 200a 101 002 002b 000"
}

test "the job with the most work behind it gets the poles first" {
  last = `"name": "c", "days": 2, "columns": [3, 3], "after": ["b"]`
  expect two_floors([left, right, last], poles: 14).starts_with("002 002b")
}

test "the work behind a job is counted to the end of its chain" {
  second = `"name": "c", "days": 1, "columns": [3, 3], "after": ["b"]`
  third = `"name": "d", "days": 1, "columns": [3, 3], "after": ["c"]`
  expect two_floors([left, right, second, third], poles: 14).starts_with("002 002b")
}

test "of two jobs with equal work behind them, the one listed first gets the poles" {
  other = `"name": "b", "days": 2, "columns": [3, 3]`
  expect two_floors([left, other], poles: 14).starts_with("200 200a")
  expect two_floors([other, left], poles: 14).starts_with("002 002b")
}

test "a scaffold goes up just in time for its job's date" {
  expect two_floors([left + `, "not_before": "2027-03-06"`], bays_per_day: 1)
    == "000 000 000 100 200 200a 200a 100 000"
  expect two_floors([left + `, "not_before": "2027-03-07"`], more: "")
    == "000 000 000 000 200 200 200 200a 200a 000"
  expect two_floors([left + `, "not_before": "1999-01-01"`]) == "200 200a 200a 000"
}

test "a scaffold stands through a shutdown, unless its job's date leaves time to raise it after" {
  shutdown = every_day + `"days_off": ["2027-03-03", "2027-03-04", "2027-03-05"],`
  expect two_floors([left + `, "not_before": "2027-03-06"`], more: shutdown)
    == "000 200 200 200 200 200a 200a 000"
  expect two_floors([left + `, "not_before": "2027-03-07"`], more: shutdown)
    == "000 000 000 000 000 200 200a 200a 000"
}

test "a scaffold that's due after Christmas rises on the last working day before it" {
  jobs = [`"name": "Render", "days": 6, "not_before": "2028-01-03"`]
  calendar = """
    "week": ["mon", "tue", "wed", "thu", "fri", "sat"],
    "days_off": ["2027-12-23", "2027-12-24", "2027-12-25", "2027-12-26", "2027-12-27",
      "2027-12-28", "2027-12-29", "2027-12-30", "2027-12-31", "2028-01-01"],
    """
  source = site_file(jobs, ["W#W", "WDW"], 34, 6, calendar, "2027-12-20")
  works = plan_of(source.replace("1 Test Lane", "Mill Cottage"))
  expect "{report.notice(works)}\n{report.diary(works)}" == """
    Mill Cottage
    Scaffolding stands for 20 days: Wed 22 Dec 2027 to Mon 10 Jan 2028.
    It's largest on Wed 22 Dec 2027, with 6 bays and 34 of the 34 poles.

    Job       Work  When
    Render  6 days  Mon 3 Jan 2028 to Sat 8 Jan 2028

    Column  Wrapped  When
         1  20 days  Wed 22 Dec 2027 to Mon 10 Jan 2028
         2  20 days  Wed 22 Dec 2027 to Mon 10 Jan 2028
         3  20 days  Wed 22 Dec 2027 to Mon 10 Jan 2028

    Bays are given as column/floor.

    Wed 22 Dec 2027
      raise   1/1 2/1 3/1 1/2 2/2 3/2
      poles   34 standing, 0 in the yard

    Mon 3 Jan 2028
      work    Render
      poles   34 standing, 0 in the yard

    Tue 4 Jan 2028
      work    Render
      poles   34 standing, 0 in the yard

    Wed 5 Jan 2028
      work    Render
      poles   34 standing, 0 in the yard

    Thu 6 Jan 2028
      work    Render
      poles   34 standing, 0 in the yard

    Fri 7 Jan 2028
      work    Render
      poles   34 standing, 0 in the yard

    Sat 8 Jan 2028
      work    Render
      poles   34 standing, 0 in the yard

    Mon 10 Jan 2028
      strike  1/2 2/2 3/2 1/1 2/1 3/1
      poles   0 standing, 34 in the yard

    """
}

test "two jobs with one date are both ready for it" {
  date = `, "not_before": "2027-03-05"`
  expect two_floors([left + date, right + date]) == "000 000 200 202 202ab 200a 000"
}

test "the next job's scaffold rises while the one before it finishes" {
  expect two_floors([left, right + `, "after": ["a"]`]) == "200 200a 202a 002b 000"
}
