// How a site file is read, and what it's refused for. See also doorways.tests and staging.tests.
import ./helpers { json_list, keep_clear, march, refusal, site_file, sweeps }
import ./samples { SampleSite }

fn bays_for(members: Str) -> List<Size> {
  parse(site_file([`"name": "a", "days": 1` + members])).jobs[0].access.bays.heights
}

test "a job covers the whole front unless it's narrowed" {
  expect bays_for("") == [3, 3, 3, 2]
  expect bays_for(`, "columns": [2, 3]`) == [0, 3, 3, 0]
  expect bays_for(`, "floors": [3, 3]`) == [3, 3, 3, 0]
  expect bays_for(`, "floors": [3, 3], "reach": 1`) == [0, 3, 0, 0]
  expect bays_for(`, "only": ["door", "shop"]`) == [1, 0, 1, 0]
}

test "a job may come after one that's listed later" {
  site = parse(site_file([
    `"name": "a", "days": 1, "after": ["b"]`,
    `"name": "b", "days": 2, "not_before": "2027-03-09"`,
  ]))
  expect site.order == [1, 0] and site.jobs[0].after == [1]
  expect site.jobs.map(job => job.not_before) == [march(1), march(9)]
}

test "any job is read with the sections, days and turn that its entry gives" (sample: SampleSite) {
  site = sample.site()
  expect site.jobs.size == sample.jobs.size
  for id, entry in sample.jobs {
    job = site.jobs.first_where(each => each.name == "j{id}") else panic("a job was lost")
    expect job.access.sections.map(cell => (cell.column + 1, cell.level + 1))
      == sample.covered_by(entry)
    expect job.days == sample.days_of(entry) and job.access.reach == sample.reach_of(entry)
    expect job.not_before == sample.date(entry.delay else 0)
    firsts: List<Text> = if id == 0 { [] } else { entry.after.map(first => "j{first % id}") }
    expect job.after.map(first => site.jobs[first].name) == firsts
  }
}

test "any site is worked on just the dates that its file gives" (sample: SampleSite) {
  site = sample.site()
  expect site.calendar.start == sample.date(0)
  for date in sample.date(0).through(sample.date(60)) {
    expect site.calendar.is_worked(date) == sample.is_worked(date)
  }
}

test "jobs that can't be done are refused by name" {
  a = `"name": "a", "days": 1`
  expect refusal(site_file([])) == "there are no jobs"
  expect refusal(site_file([a, a])) == "two jobs are named 'a'"
  expect refusal(site_file([a + `, "after": ["z"]`]))
    == "'a' comes after 'z', but there's no such job"
  expect refusal(site_file([a + `, "after": ["a"]`])) == "jobs wait in a circle: 'a' after 'a'"
  expect refusal(site_file([a + `, "after": ["b"]`, `"name": "b", "days": 1, "after": ["a"]`]))
    == "jobs wait in a circle: 'a' after 'b' after 'a'"
  expect refusal(site_file([a + `, "columns": [1, 5]`])) == "'a' goes past the edge of the front"
  expect refusal(site_file([a + `, "floors": [4, 4]`])) == "'a' goes past the edge of the front"
  expect refusal(site_file([a + `, "only": ["chimney"]`])) == "'a' has no wall sections to work on"
  expect refusal(site_file([a], front: [])) == "'a' has no wall sections to work on"
}

test "a circle of three jobs is refused with all their names" {
  jobs = [
    `"name": "Strip", "days": 1, "after": ["Paint"]`,
    `"name": "Prime", "days": 1, "after": ["Strip"]`,
    `"name": "Paint", "days": 1, "after": ["Prime"]`,
  ]
  expect refusal(site_file(jobs, ["W#W"]))
    == "jobs wait in a circle: 'Strip' after 'Paint' after 'Prime' after 'Strip'"
}

type JobName = a | b | c | d | e

// Each pair is a job, and one that comes first.
test "jobs are refused for waiting in a circle only if they do" (waits: [(JobName, JobName)]) {
  // A job that waits for itself would hide most of the longer circles, so try without those too.
  for pairs in [copy waits, waits.filter(((job, first)) => job != first)] {
    entries = JobName.all.map(job => {
      firsts = pairs.filter(pair => pair.0 == job).map(pair => pair.1)
      "\"name\": \"{job}\", \"days\": 1, \"after\": {json_list(firsts)}"
    })

    _ = parse(site_file(entries.map(entry => entry[..]))) catch Problem(:circular(circle)) {
      expect not circle.is_empty()
      for at, job in circle {
        first = circle[(at + 1) % circle.size]
        expect pairs.any(pair => pair.0.name == job and pair.1.name == first)
      }
    }
  }
}

test "a job may use the very last pole" {
  a = `"name": "a", "days": 1`
  expect refusal(site_file([a], front: ["##"], poles: 12)) == "accepted"
  expect refusal(site_file([a], front: ["##"], poles: 11))
    == "'a' needs 12 poles at once, but the stock is 11: split it, or add poles"
}

test "a wrong value is refused by its place in the file" {
  a = `"name": "a", "days": 1`
  expect refusal(site_file([`"name": "a", "days": 0`])) == `"jobs[0].days": must be 1 to 3652425`
  expect refusal(site_file([a + `, "floors": [2, 1]`]))
    == `"jobs[0].floors": must be [first, last], counting from 1`
  expect refusal(site_file([a], more: `"week": [],`)) == `"week": must have a working day`
  expect refusal(site_file([a], bays_per_day: 0)) == `"bays_per_day": must be at least 1`
  expect refusal(site_file([a + `, "afer": []`])).contains("afer")
}

test "a gable is refused only if there are too few poles for one tower under its peak" {
  job = `"name": "a", "days": 2, "reach": 1`
  gable = [".#.", "###", "###"]
  expect refusal(site_file([job], gable, poles: 21)) == "accepted"
  expect refusal(site_file([job], gable, poles: 20))
    == "'a' needs 21 poles at once, but the stock is 20: split it, or add poles"
}

test "a sweep is refused for its fields, and for a name that's unknown or appears twice" {
  jobs = [`"name": "a", "days": 9`, `"name": "b", "days": 9`]
  for (entry, message) in [
    (`"jobs": []`, `"sweeps[0].jobs": must have a job`),
    (`"from": "left"`, `"sweeps[0].jobs": is needed`),
    (`"jobs": ["a"], "from": "top"`, `"sweeps[0].from": must be left or right`),
    (`"jobs": ["a"], "width": 0`, `"sweeps[0].width": must be at least 1`),
    (
      `"jobs": ["a"], "widht": 2`,
      `"sweeps[0]": line 2: widht isn't allowed here. Did you mean width?`,
    ),
    (`"jobs": ["a", "z"]`, "a sweep has 'z', but there's no such job"),
    (`"jobs": ["a", "b", "a"]`, "'a' appears twice in the sweeps"),
  ] {
    // With so few poles, both jobs would be refused too.
    expect refusal(site_file(jobs, poles: 1, more: sweeps([entry]))) == message
  }

  expect refusal(site_file(jobs, more: sweeps([`"jobs": ["a", "b"]`, `"jobs": ["b"]`])))
    == "'b' appears twice in the sweeps"
  expect refusal(site_file(jobs, more: sweeps([]))) == "accepted"
}

test "a job in a sweep is refused for poles only by its costliest column, the leftmost on a tie" {
  stacks = ["..C..C", ".^^^^^", "W#WW#W", "WDWWDW"]
  point = `"name": "Point", "days": 12`
  swept = sweeps([`"jobs": ["Point"], "from": "right"`])
  expect refusal(site_file([point], stacks, 20, more: swept))
    == "'Point' needs 28 poles for column 3, but the stock is 20"
  expect refusal(site_file([point], stacks, 27, more: swept)).contains("column 3")
  expect refusal(site_file([point], stacks, 28, more: swept)) == "accepted"
  expect refusal(site_file([point, `"name": "a", "days": 1`], stacks, 28, more: swept))
    == "'a' needs 105 poles at once, but the stock is 28: split it, or add poles"
}

// Each fault is mended in turn, until the site is accepted.
test "of several faults, the one that NOTES.md puts first is refused" {
  jobs = [
    `"name": "a", "days": 1, "columns": [3, 5], "after": ["a"]`,
    `"name": "b", "days": 1, "columns": [1, 2], "reach": 0`,
    `"name": "c", "days": 2, "columns": [4, 5]`,
    `"name": "d", "days": 1, "columns": [2, 3]`,
  ]
  more = keep_clear([9, 0]) + sweeps([`"jobs": ["d", "a", "z"]`])
  var source = site_file(jobs, ["D####"], 7, more: more)
  for (message, fault, mended) in [
    ("keep_clear has column 9", "[9, 0]", "[1]"),
    ("a sweep has 'z'", `, "z"`, ""),
    ("'b' can't reach column 1", `"reach": 0`, `"reach": 1`),
    ("'c' needs 12 poles", "[4, 5]", "[5, 5]"),
    ("jobs wait in a circle", `"after": ["a"]`, `"after": []`),
    ("'a' has 3 stages", "[3, 5]", "[3, 3]"),
    ("'d' has 2 stages", "[2, 3]", "[2, 2]"),
  ] {
    expect refusal(source).starts_with(message)
    source = source.replace(fault, mended)
  }

  expect refusal(source) == "accepted"
}
