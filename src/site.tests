import ./helpers { json_list, keep_clear, march, site_file, sweeps }
import ./samples { SampleSite }

fn bays_for(members: Str) -> List<Size> {
  parse(site_file([`"name": "a", "days": 1` + members])).jobs[0].access.bays.heights
}

fn refusal(source: Str) -> Text {
  _ = parse(source) catch e { return "{e}" }
  "accepted"
}

test "a job covers the whole front unless it's narrowed" {
  expect bays_for("") == [3, 3, 3, 2]
  expect bays_for(`, "columns": [2, 3]`) == [0, 3, 3, 0]
  expect bays_for(`, "floors": [3, 3]`) == [3, 3, 3, 0]
  expect bays_for(`, "floors": [3, 3], "reach": 1`) == [0, 3, 0, 0]
  expect bays_for(`, "only": ["door", "shop"]`) == [1, 0, 1, 0]
}

test "a job may come after one that's listed later" {
  site = parse(site_file([
    `"name": "a", "days": 1, "after": ["b"]`,
    `"name": "b", "days": 2, "not_before": "2027-03-09"`,
  ]))
  expect site.order == [1, 0] and site.jobs[0].after == [1]
  expect site.jobs.map(job => job.not_before) == [march(1), march(9)]
}

test "any job is read with the sections, days and turn that its entry gives" (sample: SampleSite) {
  site = sample.site()
  expect site.jobs.size == sample.jobs.size
  for id, entry in sample.jobs {
    job = site.jobs.first_where(each => each.name == "j{id}") else panic("a job was lost")
    expect job.access.sections.map(cell => (cell.column + 1, cell.level + 1))
      == sample.covered_by(entry)
    expect job.days == sample.days_of(entry) and job.access.reach == sample.reach_of(entry)
    expect job.not_before == sample.date(entry.delay else 0)
    firsts: List<Text> = if id == 0 { [] } else { entry.after.map(first => "j{first % id}") }
    expect job.after.map(first => site.jobs[first].name) == firsts
  }
}

test "any site is worked on just the dates that its file gives" (sample: SampleSite) {
  site = sample.site()
  expect site.calendar.start == sample.date(0)
  for date in sample.date(0).through(sample.date(60)) {
    expect site.calendar.is_worked(date) == sample.is_worked(date)
  }
}

test "jobs that can't be done are refused by name" {
  a = `"name": "a", "days": 1`
  expect refusal(site_file([])) == "there are no jobs"
  expect refusal(site_file([a, a])) == "two jobs are named 'a'"
  expect refusal(site_file([a + `, "after": ["z"]`]))
    == "'a' comes after 'z', but there's no such job"
  expect refusal(site_file([a + `, "after": ["a"]`])) == "jobs wait in a circle: 'a' after 'a'"
  expect refusal(site_file([a + `, "after": ["b"]`, `"name": "b", "days": 1, "after": ["a"]`]))
    == "jobs wait in a circle: 'a' after 'b' after 'a'"
  expect refusal(site_file([a + `, "columns": [1, 5]`])) == "'a' goes past the edge of the front"
  expect refusal(site_file([a + `, "floors": [4, 4]`])) == "'a' goes past the edge of the front"
  expect refusal(site_file([a + `, "only": ["chimney"]`])) == "'a' has no wall sections to work on"
  expect refusal(site_file([a], front: [])) == "'a' has no wall sections to work on"
}

type JobName = a | b | c | d | e

// Each pair is a job, and one that comes first.
test "jobs are refused for waiting in a circle only if they do" (waits: [(JobName, JobName)]) {
  // A job that waits for itself would hide most of the longer circles, so try without those too.
  for pairs in [copy waits, waits.filter(((job, first)) => job != first)] {
    entries = JobName.all.map(job => {
      firsts = pairs.filter(pair => pair.0 == job).map(pair => pair.1)
      "\"name\": \"{job}\", \"days\": 1, \"after\": {json_list(firsts)}"
    })

    _ = parse(site_file(entries.map(entry => entry[..]))) catch Problem(:circular(circle)) {
      expect not circle.is_empty()
      for at, job in circle {
        first = circle[(at + 1) % circle.size]
        expect pairs.any(pair => pair.0.name == job and pair.1.name == first)
      }
    }
  }
}

test "a job may use the very last pole" {
  a = `"name": "a", "days": 1`
  expect refusal(site_file([a], front: ["##"], poles: 12)) == "accepted"
  expect refusal(site_file([a], front: ["##"], poles: 11))
    == "'a' needs 12 poles at once, but the stock is 11: split it, or add poles"
}

test "a wrong value is refused by its place in the file" {
  a = `"name": "a", "days": 1`
  expect refusal(site_file([`"name": "a", "days": 0`])) == `"jobs[0].days": must be 1 to 3652425`
  expect refusal(site_file([a + `, "floors": [2, 1]`]))
    == `"jobs[0].floors": must be [first, last], counting from 1`
  expect refusal(site_file([a], more: `"week": [],`)) == `"week": must have a working day`
  expect refusal(site_file([a], bays_per_day: 0)) == `"bays_per_day": must be at least 1`
  expect refusal(site_file([a + `, "afer": []`])).contains("afer")
}

test "a gable is refused only if there are too few poles for one tower under its peak" {
  job = `"name": "a", "days": 2, "reach": 1`
  gable = [".#.", "###", "###"]
  expect refusal(site_file([job], gable, poles: 21)) == "accepted"
  expect refusal(site_file([job], gable, poles: 20))
    == "'a' needs 21 poles at once, but the stock is 20: split it, or add poles"
}

// The heights and the poles of a site's only job.
fn layout(front: [Str], poles: Int, members: Str) -> (List<Size>, Int) {
  site = parse(site_file([`"name": "a", "days": 2, ` + members], front, poles))
  bays = site.jobs[0].access.bays
  (bays.heights, bays.poles())
}

test "a job's towers stand where they take the fewest poles" {
  alder_street = [
    ".C..........",
    "^^^^^^......",
    "WW#WWW....C.",
    "WW#WWW^^^^^^",
    "WW#WWWW#WW#W",
    "SSDSSSW#DW#W",
  ]
  expect layout([".#.", "###", "###"], 100, `"reach": 1`) == ([0, 3, 0], 21)
  expect layout(alder_street, 126, `"reach": 1`) == ([0, 6, 0, 0, 5, 0, 0, 3, 0, 0, 4, 0], 126)
  expect layout(alder_street, 190, `"columns": [8, 12], "reach": 2`)
    == ([0, 0, 0, 0, 0, 0, 0, 0, 0, 4, 0, 0], 28)
}

test "towers stand together to share uprights, and a tie goes to the right" {
  expect layout(["W##W", "WD#W"], 24, `"reach": 1`) == ([0, 2, 2, 0], 24)
  expect layout(["W#W#W#W", "W#WDW#W"], 100, `"reach": 1`) == ([0, 2, 0, 0, 2, 2, 0], 38)
}

test "a sweep is refused for its fields, and for a name that's unknown or appears twice" {
  jobs = [`"name": "a", "days": 9`, `"name": "b", "days": 9`]
  for (entry, message) in [
    (`"jobs": []`, `"sweeps[0].jobs": must have a job`),
    (`"from": "left"`, `"sweeps[0].jobs": is needed`),
    (`"jobs": ["a"], "from": "top"`, `"sweeps[0].from": must be left or right`),
    (`"jobs": ["a"], "width": 0`, `"sweeps[0].width": must be at least 1`),
    (
      `"jobs": ["a"], "widht": 2`,
      `"sweeps[0]": line 2: widht isn't allowed here. Did you mean width?`,
    ),
    (`"jobs": ["a", "z"]`, "a sweep has 'z', but there's no such job"),
    (`"jobs": ["a", "b", "a"]`, "'a' appears twice in the sweeps"),
  ] {
    // With so few poles, both jobs would be refused too.
    expect refusal(site_file(jobs, poles: 1, more: sweeps([entry]))) == message
  }

  expect refusal(site_file(jobs, more: sweeps([`"jobs": ["a", "b"]`, `"jobs": ["b"]`])))
    == "'b' appears twice in the sweeps"
  expect refusal(site_file(jobs, more: sweeps([]))) == "accepted"
}

test "a job in a sweep is refused for poles only by its costliest column, the leftmost on a tie" {
  stacks = ["..C..C", ".^^^^^", "W#WW#W", "WDWWDW"]
  point = `"name": "Point", "days": 12`
  swept = sweeps([`"jobs": ["Point"], "from": "right"`])
  expect refusal(site_file([point], stacks, 20, more: swept))
    == "'Point' needs 28 poles for column 3, but the stock is 20"
  expect refusal(site_file([point], stacks, 27, more: swept)).contains("column 3")
  expect refusal(site_file([point], stacks, 28, more: swept)) == "accepted"
  expect refusal(site_file([point, `"name": "a", "days": 1`], stacks, 28, more: swept))
    == "'a' needs 105 poles at once, but the stock is 28: split it, or add poles"
}

test "a job needs a day for each of its stages" {
  cottages = ["W#WW#W", "WDWWDW"]
  paint = `"name": "Paint", "days": 3`
  swept = sweeps([`"jobs": ["Paint"]`])
  expect refusal(site_file([paint], cottages, 24, more: swept)) == "accepted"
  expect refusal(site_file([paint.replace("3", "2")], cottages, 24, more: swept))
    == "'Paint' has 3 stages, but only 2 days: give it at least 3 days, or try another width for its sweep"
  expect refusal(site_file([paint.replace("3", "1")], cottages, 24, more: swept))
    == "'Paint' has 3 stages, but only 1 day: give it at least 3 days, or try another width for its sweep"
}

test "a job that more poles would cut in two is told what to change" {
  jobs = [`"name": "Wall", "days": 8`, `"name": "Sign", "days": 1, "columns": [3, 4]`]
  swept = sweeps([`"jobs": ["Wall", "Sign"]`])
  expect refusal(site_file(jobs, ["########"], each(14, 22), more: swept)) == "accepted"
  expect refusal(site_file(jobs, ["########"], 17, more: swept))
    == "'Sign' has 2 stages, but only 1 day: give it at least 2 days, or try another width for its sweep"

  narrower = sweeps([`"jobs": ["Wall", "Sign"], "width": 2`])
  expect refusal(site_file(jobs, ["########"], 17, more: narrower)) == "accepted"
}

fn with_days(source: Str, job: Job, days: Int) -> Text {
  entry = "\"name\": \"{job.name}\", \"days\": "
  source.replace("{entry}{job.days},", "{entry}{days},")
}

test "any job that's refused for too few days is told the fewest that will do" (
  sample: SampleSite,
) {
  site = sample.site()
  for id, job in site.jobs {
    if site.job_stages[id].size == 1 { continue }
    source = sample.file(site.stock)
    (_, some(advice)) = refusal(with_days(source, job, 1)).cut_text("give it at least ")
      else panic("the refusal gives no days")
    days = advice.cut(' ').0.to_int() else panic("that's no number")
    expect refusal(with_days(source, job, days)) == "accepted"
    expect refusal(with_days(source, job, days - 1)).ends_with(advice)
  }
}

const shopfront = `"name": "Paint", "days": 2, "reach": 1`

test "the poles that leave a doorway clear are the ones that have to fit the stock" {
  site = parse(site_file([shopfront], ["SDS"], 14, more: keep_clear([2])))
  expect site.stages[0].access.bays.heights == [1, 0, 1]
  expect refusal(site_file([shopfront], ["SDS"], 13, more: keep_clear([2])))
    == "'Paint' needs 14 poles at once, but the stock is 13: split it, or add poles"
}

test "keep_clear is refused unless it's a list of the front's columns" {
  for (value, message) in [
    ("[2, 4]", "keep_clear has column 4, which is outside the front"),
    ("[0]", "keep_clear has column 0, which is outside the front"),
    ("[3, -1, 9]", "keep_clear has column -1, which is outside the front"),
    ("[3, 1, 3]", "accepted"),
    ("[]", "accepted"),
  ] {
    expect refusal(site_file([shopfront], ["SDS"], more: "\"keep_clear\": {value},")) == message
  }

  for value in [
    "2",
    "null",
    "\{}",
    `"2"`,
    `["2"]`,
    "[1.5]",
    "[true]",
    "[null]",
    "[[2]]",
    "[1e30]",
  ] {
    expect refusal(site_file([shopfront], ["SDS"], more: "\"keep_clear\": {value},"))
      .starts_with(`"keep_clear`)
  }
}

test "a job is refused if no tower may stand within reach of a section, on any floor" {
  front = ["^^^^^", "SDDDS"]
  roof = `"name": "Roof", "days": 9, "only": ["roof"]`
  message = "'Roof' can't reach column 3: every column within its reach is in keep_clear"
  swept = each("", sweeps([`"jobs": ["Roof"], "from": "right"`]))
  cases: List<(Int, List<Int>, Text)> = [
    (0, [4, 3], message),
    (1, [2, 3, 4], message),
    (2, [2, 3, 4], "accepted"),
    (2, [3, 4, 5], message.replace("3", "5")),
    (1 << 56, [1, 2, 3, 4, 5], message.replace("3", "1")),
  ]
  for (reach, doorways, answer) in cases {
    more = keep_clear(doorways) + swept
    expect refusal(site_file([roof + ", \"reach\": {reach}"], front, more: more)) == answer
  }

  expect refusal(site_file([roof], front, poles: 1, more: keep_clear([3]) + swept)) == message
}

test "a job on a door is done from beside it, and a sweep's stage may reach back over one" {
  door = parse(site_file([shopfront + `, "only": ["door"]`], ["SD."], 7, more: keep_clear([2])))
  expect door.stages[0].access.bays.heights == [0, 0, 1]

  more = keep_clear([2]) + sweeps([`"jobs": ["Paint"], "width": 1`])
  swept = parse(site_file([shopfront], ["SD"], 7, more: more))
  expect swept.stages.map(stage => stage.access.bays.heights) == [[1, 0], [1, 0]]
}

// Each fault is mended in turn, until the site is accepted.
test "of several faults, the one that NOTES.md puts first is refused" {
  jobs = [
    `"name": "a", "days": 1, "columns": [3, 5], "after": ["a"]`,
    `"name": "b", "days": 1, "columns": [1, 2], "reach": 0`,
    `"name": "c", "days": 2, "columns": [4, 5]`,
    `"name": "d", "days": 1, "columns": [2, 3]`,
  ]
  more = keep_clear([9, 0]) + sweeps([`"jobs": ["d", "a", "z"]`])
  var source = site_file(jobs, ["D####"], 7, more: more)
  for (message, fault, mended) in [
    ("keep_clear has column 9", "[9, 0]", "[1]"),
    ("a sweep has 'z'", `, "z"`, ""),
    ("'b' can't reach column 1", `"reach": 0`, `"reach": 1`),
    ("'c' needs 12 poles", "[4, 5]", "[5, 5]"),
    ("jobs wait in a circle", `"after": ["a"]`, `"after": []`),
    ("'a' has 3 stages", "[3, 5]", "[3, 3]"),
    ("'d' has 2 stages", "[2, 3]", "[2, 2]"),
  ] {
    expect refusal(source).starts_with(message)
    source = source.replace(fault, mended)
  }

  expect refusal(source) == "accepted"
}
