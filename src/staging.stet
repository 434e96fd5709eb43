// Splits the builder's jobs into the stages that get scheduled.
import graph
import time { Date }
import ./access { Access }
import ./scaffold { poles_standing }
import ./site { Days, Job, Problem }
import ./sweep { Stretch }

// A part of a job that needs all its bays at once, and runs without a break.
pub data Stage {
  job: Size,
  to_go: Size,  // Its sweep has this many more stretches. A job outside any sweep has none.
  days: Days,
  access: Frozen<Access>,
  after: List<Size>,  // These are the positions of the stages that come first.
  not_before: Date,
}

// The stage has something to work on, and bays that fit the front and the stock.
pub spec fn Stage.can_be_done(self, width: Size, stock: Size) -> Bool {
  not @access.sections.is_empty()
    and @access.bays.heights.size == width
    and poles_standing(@access.bays) <= stock
}

// Lists each job's stages in its place, in working order. `cuts` has the stretches of each sweep.
pub fn split(jobs: [Job], cuts: [List<Stretch>]) -> List<Stage> {
  var stages = List<Stage>()
  for id, job in jobs {
    if job.sweep is some(at) {
      stages.append(split_along(id, job, cuts[at]))
    } else {
      stages.push(stage_of(id, job, Part { to_go: 0, access: job.access }, job.days))
    }
  }

  job_stages = by_job(stages, jobs.size)
  List.filled_by(stages.size, id => {
    Stage { ..stages[id], after: waits_of(jobs, stages, job_stages, id) }
  })
}

// A job's sections in one stretch.
data Part { to_go: Size, access: Frozen<Access> }

fn stage_of(id: Size, job: Job, part: Part, days: Days) -> Stage {
  Stage {
    job: id,
    to_go: part.to_go,
    days,
    access: part.access,
    after: [],
    not_before: job.not_before,
  }
}

fn split_along(id: Size, job: Job, stretches: [Stretch]) -> List<Stage> {
  var parts = List<Part>()
  for at, stretch in stretches {
    access = job.access.within(stretch)
    if access.sections.is_empty() { continue }
    parts.push(Part { to_go: stretches.size - 1 - at, access: Frozen.of(access) })
  }

  if parts.size > job.days { fail Problem.too_few_days(job.name, parts.size, job.days) }
  days = sweep.share_days(job.days, parts.map(part => part.access.sections.size))
  List.filled_by(parts.size, at => stage_of(id, job, parts[at], days[at]))
}

// A stage waits for its job's stage before it, and for each job that comes first, directly or
// through others. The search stops at a job that has to get just as far, since its stage already
// waits for the rest. So a long chain doesn't give every stage a long list.
fn waits_of(jobs: [Job], stages: [Stage], job_stages: [List<Size>], id: Size) -> List<Size> {
  stage = stages[id]
  firsts = graph.reachable(jobs[stage.job].after, first => {
    to_go = may_have_to_go(jobs, first, stage)
    if job_stages[first].any(each => stages[each].to_go == to_go) { [] } else { jobs[first].after }
  })

  var waits = firsts.keys().filter_map(first => {
    last_up_to(stages, job_stages[first], may_have_to_go(jobs, first, stage))
  })

  if last_up_to(stages, job_stages[stage.job], stage.to_go + 1) is some(previous) {
    waits.push(previous)
  }

  waits
}

// How many stretches a job that comes first may still have to go when this stage begins.
fn may_have_to_go(jobs: [Job], first: Size, stage: Stage) -> Size {
  if jobs[first].sweep == jobs[stage.job].sweep { stage.to_go } else { 0 }
}

// Finds the last of one job's stages that leaves at least this many stretches to go.
fn last_up_to(stages: [Stage], ids: [Size], to_go: Int) -> Size? {
  ids.last_where(id => stages[id].to_go >= to_go)
}

// For each job, lists the positions of its stages.
pub fn by_job(stages: [Stage], job_count: Size) -> List<List<Size>> {
  var job_stages = List.filled(job_count, List<Size>())
  for id, stage in stages { job_stages[stage.job].push(id) }
  job_stages
}
