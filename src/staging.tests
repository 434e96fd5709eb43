import ./helpers { json_list, site_file, sweeps }
import ./samples { SampleSite, SampleSweep }
import ./schedule
import ./site as sites { Site }

// Names each stage by its job and its one column, and follows it with those that it waits for.
fn prerequisites(jobs: [Str], entries: [Str]) -> Text {
  site = sites.parse(site_file(jobs, ["###"], 7, more: sweeps(entries)))
  names = site.stages.map(stage => {
    "{site.jobs[stage.job].name}{stage.access.sections[0].column + 1}"
  })

  List
    .filled_by(names.size, id => {
      names[id] + site.stages[id].after.sorted().map(first => "<{names[first]}").join("")
    })
    .join(" ")
}

const a = `"name": "a", "days": 3`
const b = `"name": "b", "days": 3, "after": ["a"]`
const c = `"name": "c", "days": 3, "after": ["b"]`
const only_left = `, "columns": [1, 1]`
const only_right = `, "columns": [3, 3]`

test "a stage waits for the one before it, and for the same stage of a job that comes first" {
  expect prerequisites([a, b, c], [`"jobs": ["c", "a", "b"]`])
    == "a1 a2<a1 a3<a2 b1<a1 b2<a2<b1 b3<a3<b2 c1<b1 c2<b2<c1 c3<b3<c2"
  expect prerequisites([b, a], [`"jobs": ["a", "b"], "from": "right"`])
    == "b3<a3 b2<b3<a2 b1<b2<a1 a3 a2<a3 a1<a2"
}

test "a job that skips a stage still passes on the order of those before it" {
  all = `"jobs": ["a", "b", "c"]`
  expect prerequisites([a, b + only_left, c], [all])
    == "a1 a2<a1 a3<a2 b1<a1 c1<b1 c2<a2<b1<c1 c3<a3<b1<c2"
  expect prerequisites([a, b + only_right, c], [all])
    == "a1 a2<a1 a3<a2 b3<a3 c1<a1 c2<a2<c1 c3<b3<c2"
}

test "a job in another sweep, or in none, waits for the whole of every job that comes first" {
  first_two = `"jobs": ["a", "b"]`
  expect prerequisites([a, b + only_left, c + only_left], [first_two])
    == "a1 a2<a1 a3<a2 b1<a1 c1<a3<b1"
  expect prerequisites([a, b + only_left, c], [first_two, `"jobs": ["c"]`])
    .ends_with("c1<a3<b1 c2<a3<b1<c1 c3<a3<b1<c2")
}

test "a job outside a sweep that comes between two of its jobs keeps them wholly apart" {
  expect prerequisites([a, b + only_right, c], [`"jobs": ["a", "c"]`])
    == "a1 a2<a1 a3<a2 b3<a3 c1<b3 c2<b3<c1 c3<b3<c2"
}

// A stage as README.md describes it, with the position of its stretch in its sweep.
data PlainStage { job: Size, sweep: Int?, turn: Int, access: Access }

fn plain_part(job: Job, columns: [Int]) -> Access {
  sections = job.access.sections.filter(section => columns.has(section.column))
  Access.new(job.access.pavement, sections, job.access.reach)
}

// Takes a column at a time, for as long as the stretch is allowed.
fn plain_cut(site: Site, jobs: [Job], entry: SampleSweep) -> List<List<Int>> {
  var columns = List.filled_by(site.front.width, column => Int(column))
  if entry.from is :right { columns.reverse() }

  var stretches = List<List<Int>>(), open = List<Int>()
  for column in columns {
    wider = open + [column]
    if wider.size > (entry.width else 9)
        or jobs.any(job => plain_part(job, wider).bays.poles() > site.stock) {
      stretches.push(replace(edit open, []))
    }

    if not open.is_empty() or jobs.any(job => not plain_part(job, [column]).sections.is_empty()) {
      open.push(column)
    }
  }

  stretches + [open]
}

fn plain_stages(sample: SampleSite, site: Site) -> List<PlainStage> {
  in_sweep = Map.of_pairs(
    List.filled_by(sample.jobs.size, id => ("j{id}", sample.sweep_of(sample.jobs[id])))
  )
  var stages = List<PlainStage>()
  for id, job in site.jobs {
    (some(at), some(entries)) = (in_sweep[job.name], sample.sweeps) else {
      stages.push(PlainStage { job: id, sweep: none, turn: 0, access: job.access.value })
      continue
    }

    fellows = site.jobs.filter(each => in_sweep[each.name] == at)
    for turn, columns in plain_cut(site, fellows, entries[at]) {
      stages.push(PlainStage { job: id, sweep: at, turn, access: plain_part(job, columns) })
    }
  }

  stages.filter(stage => not stage.access.sections.is_empty())
}

fn follows(site: Site, id: Size, first: Size) -> Bool {
  var firsts = Set.of(site.jobs[id].after)
  for _ in site.jobs {
    firsts.extend(firsts.keys().flat_map(each => site.jobs[each].after))
  }

  firsts.has(first)
}

fn has_to_wait(site: Site, stage: PlainStage, first: PlainStage) -> Bool {
  if first.job == stage.job { return first.turn < stage.turn }
  is_same_sweep = stage.sweep is not none and stage.sweep == first.sweep
  follows(site, stage.job, first.job) and (not is_same_sweep or first.turn <= stage.turn)
}

// Writes each stage as a job of its own, with all that it waits for.
fn as_separate_jobs(sample: SampleSite, site: Site, stages: [PlainStage]) -> Site {
  ids = List.filled_by(stages.size, id => id)
  entries = ids.map(id => {
    stage = stages[id]
    name = site.jobs[stage.job].name
    job = sample.jobs[name[1..].to_int() else panic("a job is named by its number")]
    columns = stage.access.sections.map(section => section.column + 1).sorted()
    after = ids.filter(first => has_to_wait(site, stage, stages[first]))
    """
      "name": "{id}", "days": {site.stages[id].days}, "after": {json_list(after)},
      "columns": [{columns[0]}, {columns[columns.size - 1]}], {sample.other_members(job)}
      """
  })

  sites.parse(sample.file_with(entries, site.stock))
}

test "any site's stages are planned just as separate jobs would be" (sample: SampleSite) {
  site = sample.site()
  stages = plain_stages(sample, site)
  expect site.stages.map(stage => (stage.job, stage.access.sections))
    == stages.map(stage => (stage.job, stage.access.sections))
  for id, job in site.jobs {
    own = site.stages.filter(stage => stage.job == id)
    expect own.map(stage => stage.days)
      == sweep.share_days(job.days, own.map(stage => stage.access.sections.size))
  }

  expect schedule.make(site) == schedule.make(as_separate_jobs(sample, site, stages))
}

test "no job works in a column where one that comes first has work left" (sample: SampleSite) {
  site = sample.site()
  var days_left = site.stages.map(stage => Int(stage.days))
  for day in schedule.make(site) {
    for stage in day.working.map(id => site.stages[id]) {
      columns = stage.access.sections.map(section => section.column)
      for id, other in site.stages {
        if days_left[id] > 0 and other.access.sections.any(section => columns.has(section.column)) {
          expect not follows(site, stage.job, other.job)
        }
      }
    }

    for id in day.working { days_left[id] -= 1 }
  }
}
