// What a stage waits for, and the days that it needs. sweep.tests has where the front is cut.
import ./helpers { json_list, plan_of, refusal, site_file, sweeps }
import ./report
import ./samples { SampleSite, SampleSweep }
import ./schedule
import ./site as sites { Site }

// Names each stage by its job and its one column, and follows it with those that it waits for.
fn prerequisites(jobs: [Str], entries: [Str]) -> Text {
  site = sites.parse(site_file(jobs, ["###"], 7, more: sweeps(entries)))
  names = site.stages.map(stage => {
    "{site.jobs[stage.job].name}{stage.access.sections[0].column + 1}"
  })

  List
    .filled_by(names.size, id => {
      names[id] + site.stages[id].after.sorted().map(first => "<{names[first]}").join("")
    })
    .join(" ")
}

const a = `"name": "a", "days": 3`
const b = `"name": "b", "days": 3, "after": ["a"]`
const c = `"name": "c", "days": 3, "after": ["b"]`
const only_left = `, "columns": [1, 1]`
const only_right = `, "columns": [3, 3]`

test "a stage waits for the one before it, and for the same stage of a job that comes first" {
  expect prerequisites([a, b, c], [`"jobs": ["c", "a", "b"]`])
    == "a1 a2<a1 a3<a2 b1<a1 b2<a2<b1 b3<a3<b2 c1<b1 c2<b2<c1 c3<b3<c2"
  expect prerequisites([b, a], [`"jobs": ["a", "b"], "from": "right"`])
    == "b3<a3 b2<b3<a2 b1<b2<a1 a3 a2<a3 a1<a2"
}

test "a job that skips a stage still passes on the order of those before it" {
  all = `"jobs": ["a", "b", "c"]`
  expect prerequisites([a, b + only_left, c], [all])
    == "a1 a2<a1 a3<a2 b1<a1 c1<b1 c2<a2<b1<c1 c3<a3<b1<c2"
  expect prerequisites([a, b + only_right, c], [all])
    == "a1 a2<a1 a3<a2 b3<a3 c1<a1 c2<a2<c1 c3<b3<c2"
}

test "a job in another sweep, or in none, waits for the whole of every job that comes first" {
  first_two = `"jobs": ["a", "b"]`
  expect prerequisites([a, b + only_left, c + only_left], [first_two])
    == "a1 a2<a1 a3<a2 b1<a1 c1<a3<b1"
  expect prerequisites([a, b + only_left, c], [first_two, `"jobs": ["c"]`])
    .ends_with("c1<a3<b1 c2<a3<b1<c1 c3<a3<b1<c2")
}

test "a job outside a sweep that comes between two of its jobs keeps them wholly apart" {
  expect prerequisites([a, b + only_right, c], [`"jobs": ["a", "c"]`])
    == "a1 a2<a1 a3<a2 b3<a3 c1<b3 c2<b3<c1 c3<b3<c2"
}

test "a job with one stage has one row, and the rest wait for the jobs that it follows" {
  jobs = [
    `"name": "Survey", "days": 1, "columns": [6, 6], "floors": [1, 1], "not_before": "2027-03-03"`,
    `"name": "Roof", "days": 8, "only": ["roof"], "after": ["Survey"]`,
    `"name": "Shops", "days": 1, "only": ["shop"], "after": ["Roof"]`,
    `"name": "Windows", "days": 2, "only": ["window"], "after": ["Shops"]`,
    `"name": "Sign", "days": 1, "columns": [1, 2], "floors": [1, 1], "after": ["Windows"]`,
  ]
  swept = sweeps([`"jobs": ["Roof", "Shops", "Windows"], "width": 3`])
  works = plan_of(site_file(jobs, ["^^^^^^", "W#WW#W", "SSDW#W"], 200, 12, swept))
  expect report.notice(works) == """
    1 Test Lane
    Scaffolding stands for 17 days: Tue 2 Mar 2027 to Thu 18 Mar 2027.
    It's largest on Tue 9 Mar 2027, with 18 bays and 96 of the 200 poles.

    Job                 Work  When
    Survey             1 day  Wed 3 Mar 2027
    Roof              8 days  Thu 4 Mar 2027 to Mon 15 Mar 2027
      columns 1 to 3  4 days  Thu 4 Mar 2027 to Tue 9 Mar 2027
      columns 4 to 6  4 days  Wed 10 Mar 2027 to Mon 15 Mar 2027
    Shops              1 day  Wed 10 Mar 2027
    Windows           2 days  Thu 11 Mar 2027 to Tue 16 Mar 2027
      columns 1 to 3   1 day  Thu 11 Mar 2027
      columns 4 to 6   1 day  Tue 16 Mar 2027
    Sign               1 day  Wed 17 Mar 2027

    Column  Wrapped  When
         1  13 days  Wed 3 Mar 2027 to Fri 12 Mar 2027, and Tue 16 Mar 2027 to Thu 18 Mar 2027
         2  12 days  Wed 3 Mar 2027 to Thu 11 Mar 2027, and Tue 16 Mar 2027 to Thu 18 Mar 2027
         3  10 days  Wed 3 Mar 2027 to Fri 12 Mar 2027
         4   9 days  Tue 9 Mar 2027 to Wed 17 Mar 2027
         5   8 days  Tue 9 Mar 2027 to Tue 16 Mar 2027
         6  12 days  Tue 2 Mar 2027 to Thu 4 Mar 2027, and Tue 9 Mar 2027 to Wed 17 Mar 2027

    """
}

test "a sweep that fits the stock is one stage" {
  jobs = [`"name": "Render", "days": 3`, `"name": "Paint", "days": 1, "after": ["Render"]`]
  swept = sweeps([`"jobs": ["Render", "Paint"], "from": "right"`])
  works = plan_of(site_file(jobs, ["W#WW#", "WDWWD"], 60, 6, swept))
  expect report.notice(works) == """
    1 Test Lane
    Scaffolding stands for 10 days: Mon 1 Mar 2027 to Wed 10 Mar 2027.
    It's largest on Tue 2 Mar 2027, with 10 bays and 54 of the 60 poles.

    Job       Work  When
    Render  3 days  Wed 3 Mar 2027 to Fri 5 Mar 2027
    Paint    1 day  Mon 8 Mar 2027

    Column  Wrapped  When
         1   9 days  Mon 1 Mar 2027 to Tue 9 Mar 2027
         2  10 days  Mon 1 Mar 2027 to Wed 10 Mar 2027
         3  10 days  Mon 1 Mar 2027 to Wed 10 Mar 2027
         4  10 days  Mon 1 Mar 2027 to Wed 10 Mar 2027
         5  10 days  Mon 1 Mar 2027 to Wed 10 Mar 2027

    """
}

test "a job needs a day for each of its stages" {
  cottages = ["W#WW#W", "WDWWDW"]
  paint = `"name": "Paint", "days": 3`
  swept = sweeps([`"jobs": ["Paint"]`])
  expect refusal(site_file([paint], cottages, 24, more: swept)) == "accepted"
  expect refusal(site_file([paint.replace("3", "2")], cottages, 24, more: swept))
    == "'Paint' has 3 stages, but only 2 days: give it at least 3 days, or try another width for its sweep"
  expect refusal(site_file([paint.replace("3", "1")], cottages, 24, more: swept))
    == "'Paint' has 3 stages, but only 1 day: give it at least 3 days, or try another width for its sweep"
}

test "a job that more poles would cut in two is told what to change" {
  jobs = [`"name": "Wall", "days": 8`, `"name": "Sign", "days": 1, "columns": [3, 4]`]
  swept = sweeps([`"jobs": ["Wall", "Sign"]`])
  expect refusal(site_file(jobs, ["########"], each(14, 22), more: swept)) == "accepted"
  expect refusal(site_file(jobs, ["########"], 17, more: swept))
    == "'Sign' has 2 stages, but only 1 day: give it at least 2 days, or try another width for its sweep"

  narrower = sweeps([`"jobs": ["Wall", "Sign"], "width": 2`])
  expect refusal(site_file(jobs, ["########"], 17, more: narrower)) == "accepted"
}

fn with_days(source: Str, job: Job, days: Int) -> Text {
  entry = "\"name\": \"{job.name}\", \"days\": "
  source.replace("{entry}{job.days},", "{entry}{days},")
}

test "any job that's refused for too few days is told the fewest that will do" (
  sample: SampleSite,
) {
  site = sample.site()
  for id, job in site.jobs {
    if site.job_stages[id].size == 1 { continue }
    source = sample.file(site.stock)
    (_, some(advice)) = refusal(with_days(source, job, 1)).cut_text("give it at least ")
      else panic("the refusal gives no days")
    days = advice.cut(' ').0.to_int() else panic("that's no number")
    expect refusal(with_days(source, job, days)) == "accepted"
    expect refusal(with_days(source, job, days - 1)).ends_with(advice)
  }
}

// A stage as README.md describes it, with the position of its stretch in its sweep.
data PlainStage { job: Size, sweep: Int?, turn: Int, access: Access }

fn plain_part(job: Job, columns: [Int]) -> Access {
  sections = job.access.sections.filter(section => columns.has(section.column))
  Access.new(job.access.pavement, sections, job.access.reach)
}

// Takes a column at a time, for as long as the stretch is allowed.
fn plain_cut(site: Site, jobs: [Job], entry: SampleSweep) -> List<List<Int>> {
  var columns = List.filled_by(site.front.width, column => Int(column))
  if entry.from is :right { columns.reverse() }

  var stretches = List<List<Int>>(), open = List<Int>()
  for column in columns {
    wider = open + [column]
    if wider.size > (entry.width else 9)
        or jobs.any(job => plain_part(job, wider).bays.poles() > site.stock) {
      stretches.push(replace(edit open, []))
    }

    if not open.is_empty() or jobs.any(job => not plain_part(job, [column]).sections.is_empty()) {
      open.push(column)
    }
  }

  stretches + [open]
}

fn plain_stages(sample: SampleSite, site: Site) -> List<PlainStage> {
  in_sweep = Map.of_pairs(
    List.filled_by(sample.jobs.size, id => ("j{id}", sample.sweep_of(sample.jobs[id])))
  )
  var stages = List<PlainStage>()
  for id, job in site.jobs {
    (some(at), some(entries)) = (in_sweep[job.name], sample.sweeps) else {
      stages.push(PlainStage { job: id, sweep: none, turn: 0, access: job.access.value })
      continue
    }

    fellows = site.jobs.filter(each => in_sweep[each.name] == at)
    for turn, columns in plain_cut(site, fellows, entries[at]) {
      stages.push(PlainStage { job: id, sweep: at, turn, access: plain_part(job, columns) })
    }
  }

  stages.filter(stage => not stage.access.sections.is_empty())
}

fn follows(site: Site, id: Size, first: Size) -> Bool {
  var firsts = Set.of(site.jobs[id].after)
  for _ in site.jobs {
    firsts.extend(firsts.keys().flat_map(each => site.jobs[each].after))
  }

  firsts.has(first)
}

fn has_to_wait(site: Site, stage: PlainStage, first: PlainStage) -> Bool {
  if first.job == stage.job { return first.turn < stage.turn }
  is_same_sweep = stage.sweep is not none and stage.sweep == first.sweep
  follows(site, stage.job, first.job) and (not is_same_sweep or first.turn <= stage.turn)
}

// Writes each stage as a job of its own, with all that it waits for.
fn as_separate_jobs(sample: SampleSite, site: Site, stages: [PlainStage]) -> Site {
  ids = List.filled_by(stages.size, id => id)
  entries = ids.map(id => {
    stage = stages[id]
    name = site.jobs[stage.job].name
    job = sample.jobs[name[1..].to_int() else panic("a job is named by its number")]
    columns = stage.access.sections.map(section => section.column + 1).sorted()
    after = ids.filter(first => has_to_wait(site, stage, stages[first]))
    """
      "name": "{id}", "days": {site.stages[id].days}, "after": {json_list(after)},
      "columns": [{columns[0]}, {columns[columns.size - 1]}], {sample.other_members(job)}
      """
  })

  sites.parse(sample.file_with(entries, site.stock))
}

test "any site's stages are planned just as separate jobs would be" (sample: SampleSite) {
  site = sample.site()
  stages = plain_stages(sample, site)
  expect site.stages.map(stage => (stage.job, stage.access.sections))
    == stages.map(stage => (stage.job, stage.access.sections))
  for id, job in site.jobs {
    own = site.stages.filter(stage => stage.job == id)
    expect own.map(stage => stage.days)
      == sweep.share_days(job.days, own.map(stage => stage.access.sections.size))
  }

  expect schedule.make(site) == schedule.make(as_separate_jobs(sample, site, stages))
}

test "no job works in a column where one that comes first has work left" (sample: SampleSite) {
  site = sample.site()
  var days_left = site.stages.map(stage => Int(stage.days))
  for day in schedule.make(site) {
    for stage in day.working.map(id => site.stages[id]) {
      columns = stage.access.sections.map(section => section.column)
      for id, other in site.stages {
        if days_left[id] > 0 and other.access.sections.any(section => columns.has(section.column)) {
          expect not follows(site, stage.job, other.job)
        }
      }
    }

    for id in day.working { days_left[id] -= 1 }
  }
}
