// Sites that keep a doorway clear. access.tests has more on where their towers stand.
import ./helpers { keep_clear, plan_of, refusal, site_file, sweeps }
import ./report
import ./site as sites

const shopfront = `"name": "Paint", "days": 2, "reach": 1`

test "keep_clear is refused unless it's a list of the front's columns" {
  for (value, message) in [
    ("[2, 4]", "keep_clear has column 4, which is outside the front"),
    ("[0]", "keep_clear has column 0, which is outside the front"),
    ("[3, -1, 9]", "keep_clear has column -1, which is outside the front"),
    ("[3, 1, 3]", "accepted"),
    ("[]", "accepted"),
  ] {
    expect refusal(site_file([shopfront], ["SDS"], more: "\"keep_clear\": {value},")) == message
  }

  for value in [
    "2",
    "null",
    "\{}",
    `"2"`,
    `["2"]`,
    "[1.5]",
    "[true]",
    "[null]",
    "[[2]]",
    "[1e30]",
  ] {
    expect refusal(site_file([shopfront], ["SDS"], more: "\"keep_clear\": {value},"))
      .starts_with(`"keep_clear`)
  }
}

test "the poles that leave a doorway clear are the ones that have to fit the stock" {
  site = sites.parse(site_file([shopfront], ["SDS"], 14, more: keep_clear([2])))
  expect site.stages[0].access.bays.heights == [1, 0, 1]
  expect refusal(site_file([shopfront], ["SDS"], 13, more: keep_clear([2])))
    == "'Paint' needs 14 poles at once, but the stock is 13: split it, or add poles"
}

test "a job is refused if no tower may stand within reach of a section, on any floor" {
  front = ["^^^^^", "SDDDS"]
  roof = `"name": "Roof", "days": 9, "only": ["roof"]`
  message = "'Roof' can't reach column 3: every column within its reach is in keep_clear"
  swept = each("", sweeps([`"jobs": ["Roof"], "from": "right"`]))
  cases: List<(Int, List<Int>, Text)> = [
    (0, [4, 3], message),
    (1, [2, 3, 4], message),
    (1, [4, 2, 3], message),
    (2, [2, 3, 4], "accepted"),
    (2, [3, 4, 5], message.replace("3", "5")),
    (1 << 56, [1, 2, 3, 4, 5], message.replace("3", "1")),
  ]
  for (reach, doorways, answer) in cases {
    more = keep_clear(doorways) + swept
    expect refusal(site_file([roof + ", \"reach\": {reach}"], front, more: more)) == answer
  }

  expect refusal(site_file([roof], front, poles: 1, more: keep_clear([3]) + swept)) == message
}

test "a job on a door is done from beside it, and a sweep's stage may reach back over one" {
  door =
    sites.parse(site_file([shopfront + `, "only": ["door"]`], ["SD."], 7, more: keep_clear([2])))
  expect door.stages[0].access.bays.heights == [0, 0, 1]

  more = keep_clear([2]) + sweeps([`"jobs": ["Paint"], "width": 1`])
  swept = sites.parse(site_file([shopfront], ["SD"], 7, more: more))
  expect swept.stages.map(stage => stage.access.bays.heights) == [[1, 0], [1, 0]]
}

fn corner_shop(jobs: [Str], front: [Str], poles: Int, more: Str) -> Text {
  source = site_file(jobs, front, poles, 2, more).replace("1 Test Lane", "Corner shop")
  report.notice(plan_of(source))
}

test "the notice names a doorway that's kept clear, and has no such line if there's none" {
  jobs = [`"name": "Paint", "days": 2, "reach": 1`]
  expect corner_shop(jobs, ["SDS"], 14, keep_clear([2])) == """
    Corner shop
    Scaffolding stands for 4 days: Mon 1 Mar 2027 to Thu 4 Mar 2027.
    It's largest on Mon 1 Mar 2027, with 2 bays and 14 of the 14 poles.
    Kept clear at street level: column 2.

    Job      Work  When
    Paint  2 days  Tue 2 Mar 2027 to Wed 3 Mar 2027

    Column  Wrapped  When
         1   4 days  Mon 1 Mar 2027 to Thu 4 Mar 2027
         2   0 days  never
         3   4 days  Mon 1 Mar 2027 to Thu 4 Mar 2027

    """
  expect corner_shop(jobs, ["SDS"], 14, each("", keep_clear([]))) == """
    Corner shop
    Scaffolding stands for 4 days: Mon 1 Mar 2027 to Thu 4 Mar 2027.
    It's largest on Mon 1 Mar 2027, with 1 bay and 7 of the 14 poles.

    Job      Work  When
    Paint  2 days  Tue 2 Mar 2027 to Wed 3 Mar 2027

    Column  Wrapped  When
         1   0 days  never
         2   4 days  Mon 1 Mar 2027 to Thu 4 Mar 2027
         3   0 days  never

    """
}

test "the notice gives the doorways once each and in rising order, whatever is drawn there" {
  jobs = [`"name": "Paint", "days": 3, "reach": 2, "columns": [1, 7]`]
  expect corner_shop(jobs, ["SSDDSSS.#"], 30, keep_clear([8, 4, 3, 4])) == """
    Corner shop
    Scaffolding stands for 5 days: Mon 1 Mar 2027 to Fri 5 Mar 2027.
    It's largest on Mon 1 Mar 2027, with 2 bays and 14 of the 30 poles.
    Kept clear at street level: columns 3, 4, 8.

    Job      Work  When
    Paint  3 days  Tue 2 Mar 2027 to Thu 4 Mar 2027

    Column  Wrapped  When
         1   0 days  never
         2   5 days  Mon 1 Mar 2027 to Fri 5 Mar 2027
         3   0 days  never
         4   0 days  never
         5   0 days  never
         6   0 days  never
         7   5 days  Mon 1 Mar 2027 to Fri 5 Mar 2027
         8   0 days  never
         9   0 days  never

    """
}

test "a doorway moves only the towers that would have stood in it" {
  jobs = [
    `"name": "Roof", "days": 2, "columns": [1, 2], "only": ["roof"]`,
    `"name": "Shopfront", "days": 1, "columns": [3, 5], "floors": [1, 1], "reach": 1, "after": ["Roof"]`,
  ]
  expect corner_shop(jobs, ["^^^..", "W#W..", "SSSSD"], 45, keep_clear([4])) == """
    Corner shop
    Scaffolding stands for 12 days: Mon 1 Mar 2027 to Fri 12 Mar 2027.
    It's largest on Fri 5 Mar 2027, with 7 bays and 41 of the 45 poles.
    The most poles standing is 43, on Mon 8 Mar 2027.
    Kept clear at street level: column 4.

    Job          Work  When
    Roof       2 days  Thu 4 Mar 2027 to Fri 5 Mar 2027
    Shopfront   1 day  Tue 9 Mar 2027

    Column  Wrapped  When
         1  10 days  Mon 1 Mar 2027 to Wed 10 Mar 2027
         2  11 days  Mon 1 Mar 2027 to Thu 11 Mar 2027
         3   7 days  Fri 5 Mar 2027 to Thu 11 Mar 2027
         4   0 days  never
         5   5 days  Mon 8 Mar 2027 to Fri 12 Mar 2027

    """
}

test "a sweep is cut by the poles that leave its doorways clear" {
  jobs = [`"name": "Paint", "days": 3, "reach": 1`]
  more = keep_clear([2]) + sweeps([`"jobs": ["Paint"]`])
  expect corner_shop(jobs, ["SDSSS"], 7, more) == """
    Corner shop
    Scaffolding stands for 8 days: Mon 1 Mar 2027 to Mon 8 Mar 2027.
    It's largest on Mon 1 Mar 2027, with 1 bay and 7 of the 7 poles.
    Kept clear at street level: column 2.

    Job                 Work  When
    Paint             3 days  Tue 2 Mar 2027 to Fri 5 Mar 2027
      columns 1 to 2   1 day  Tue 2 Mar 2027
      columns 3 to 5  2 days  Thu 4 Mar 2027 to Fri 5 Mar 2027

    Column  Wrapped  When
         1   3 days  Mon 1 Mar 2027 to Wed 3 Mar 2027
         2   0 days  never
         3   0 days  never
         4   6 days  Wed 3 Mar 2027 to Mon 8 Mar 2027
         5   0 days  never

    """
}

test "two sweeps pass a doorway from opposite ends, and then the door is done" {
  jobs = [
    `"name": "Roof", "days": 4, "only": ["roof"], "reach": 1`,
    `"name": "Paint", "days": 5, "floors": [1, 2], "reach": 1, "after": ["Roof"]`,
    `"name": "Door", "days": 1, "only": ["door"], "reach": 1, "after": ["Paint"]`,
  ]
  swept = sweeps([`"jobs": ["Roof"], "width": 3`, `"jobs": ["Paint"], "from": "right", "width": 2`])
  source = site_file(jobs, ["^^^^^^", "W#WW#W", "SSDSSS"], 60, 4, keep_clear([3]) + swept)
  expect report.notice(plan_of(source.replace("1 Test Lane", "Market Row"))) == """
    Market Row
    Scaffolding stands for 16 days: Mon 1 Mar 2027 to Tue 16 Mar 2027.
    It's largest on Wed 3 Mar 2027, with 6 bays and 42 of the 60 poles.
    Kept clear at street level: column 3.

    Job                 Work  When
    Roof              4 days  Tue 2 Mar 2027 to Fri 5 Mar 2027
      columns 1 to 3  2 days  Tue 2 Mar 2027 to Wed 3 Mar 2027
      columns 4 to 6  2 days  Thu 4 Mar 2027 to Fri 5 Mar 2027
    Paint             5 days  Mon 8 Mar 2027 to Fri 12 Mar 2027
      columns 5 to 6  2 days  Mon 8 Mar 2027 to Tue 9 Mar 2027
      columns 3 to 4  2 days  Wed 10 Mar 2027 to Thu 11 Mar 2027
      columns 1 to 2   1 day  Fri 12 Mar 2027
    Door               1 day  Mon 15 Mar 2027

    Column  Wrapped  When
         1   0 days  never
         2   9 days  Mon 1 Mar 2027 to Thu 4 Mar 2027, and Thu 11 Mar 2027 to Mon 15 Mar 2027
         3   0 days  never
         4   8 days  Tue 9 Mar 2027 to Tue 16 Mar 2027
         5   6 days  Wed 3 Mar 2027 to Mon 8 Mar 2027
         6   6 days  Fri 5 Mar 2027 to Wed 10 Mar 2027

    """
}
