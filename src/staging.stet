// Splits the builder's jobs into the stages that get scheduled.
import graph
import time { Date }
import ./access { Access }
import ./scaffold { poles_standing }
import ./site { Days, Job, Problem }
import ./sweep { Stretch }

part proofs/staging

// A part of a job that needs all its bays at once, and runs without a break.
pub data Stage {
  job: Size,
  to_go: Size,  // Its sweep has this many more stretches. A job outside any sweep has none.
  days: Days,
  access: Frozen<Access>,
  after: List<Size>,  // These are the positions of the stages that come first.
  not_before: Date,
}

// The stage has something to work on, and bays that fit the front and the stock.
pub spec fn Stage.can_be_done(self, width: Size, stock: Size) -> Bool {
  not @access.sections.is_empty()
    and @access.bays.heights.size == width
    and poles_standing(@access.bays) <= stock
}

// Each section of a job is in exactly one of its stages, and their days add up to the job's. They
// have its reach and its date, and a job outside any sweep has only one.
pub spec fn are_stages_of(stages: [Stage], jobs: [Job]) -> Bool {
  (every stage in stages { jobs.get(stage.job) is some(job) and stage.is_part_of(job) })
    and (every id, job in jobs { make_up(stages, id, job) })
    and every at, stage in stages {
      every other in stages[..at] { are_in_step(jobs, other, stage) }
    }
}

pub spec fn Stage.is_part_of(self, job: Job) -> Bool {
  @access.reach == job.access.reach
    and @not_before == job.not_before
    and (every section in @access.sections { job.access.sections.has(section) })
    and if job.sweep is none { @to_go == 0 }
}

pub spec fn make_up(stages: [Stage], id: Size, job: Job) -> Bool {
  stages.sum(stage => if stage.job == id { stage.days } else { 0 }) == job.days
    and every section in job.access.sections {
      any stage in stages { stage.job == id and stage.access.sections.has(section) }
    }
}

// A job's stages are listed in working order, and a sweep's jobs all take a column in the same
// stretch. So no two stages of a job share a column.
pub spec fn are_in_step(jobs: [Job], earlier: Stage, later: Stage) -> Bool {
  (if earlier.job == later.job { earlier.to_go > later.to_go })
    and if share_a_sweep(jobs, earlier.job, later.job) and share_a_column(earlier, later) {
      earlier.to_go == later.to_go
    }
}

pub spec fn share_a_sweep(jobs: [Job], a: Size, b: Size) -> Bool {
  jobs.get(a) is some(job)
    and job.sweep is some(at)
    and jobs.get(b) is some(other)
    and other.sweep == at
}

pub spec fn share_a_column(a: Stage, b: Stage) -> Bool {
  any section in a.access.sections {
    any other in b.access.sections { section.column == other.column }
  }
}

pub spec data Steps { count: Int }

// Whether a job comes before another by `after`, directly or through others.
pub spec fn comes_first(jobs: [Job], first: Size, id: Size) -> Bool {
  any steps: Steps { comes_within(jobs, first, id, steps.count) }
}

pub spec fn comes_within(jobs: [Job], first: Size, id: Size, steps: Int) -> Bool {
  decreases max(steps, 0)

  steps > 0
    and jobs.get(id) is some(job)
    and any next in job.after { next == first or comes_within(jobs, first, next, steps - 1) }
}

// A stage has to wait for its job's earlier stages, and for each job that comes first: up to and
// including the same stretch if they share a sweep, and otherwise for all of it.
pub spec fn has_to_wait(jobs: [Job], stage: Stage, first: Stage) -> Bool {
  (first.job == stage.job and first.to_go > stage.to_go)
    or (comes_first(jobs, first.job, stage.job)
      and if share_a_sweep(jobs, first.job, stage.job) { first.to_go >= stage.to_go })
}

// These are all stages that this one has to wait for, and they have to wait for any others.
pub spec fn are_waits_of(after: [Size], stage: Stage, stages: [Stage], jobs: [Job]) -> Bool {
  (every id in after { id < stages.size and has_to_wait(jobs, stage, stages[id]) })
    and every id, first in stages {
      if has_to_wait(jobs, stage, first) {
        any next in after { next == id or has_to_wait(jobs, stages[next], first) }
      }
    }
}

pub spec fn are_by_job(job_stages: [List<Size>], stages: [Stage]) -> Bool {
  (every id, stage in stages { job_stages.get(stage.job) is some(ids) and ids.has(id) })
    and every job, ids in job_stages {
      (every id in ids { id < stages.size and stages[id].job == job })
        and every later in 0..ids.size {
          every earlier in 0..later { ids[earlier] < ids[later] }
        }
    }
}

// Each job's sections lie in its sweep's stretches, of which no two overlap.
pub spec fn are_cuts_for(cuts: [List<Stretch>], jobs: [Job]) -> Bool {
  are_linked(jobs) and every job in jobs { is_cut_for(cuts, job) }
}

pub spec fn are_linked(jobs: [Job]) -> Bool {
  every job in jobs {
    every first in job.after { first < jobs.size }
  }
}

pub spec fn is_cut_for(cuts: [List<Stretch>], job: Job) -> Bool {
  not job.access.sections.is_empty()
    and if job.sweep is some(at) {
      at < cuts.size and are_apart(cuts[at]) and every section in job.access.sections {
        any stretch in cuts[at] { stretch.has(section.column) }
      }
    }
}

pub spec fn are_apart(stretches: [Stretch]) -> Bool {
  every at, later in stretches {
    every earlier in stretches[..at] { earlier.right < later.left or later.right < earlier.left }
  }
}

pub spec fn Stage.follows_cut(self, jobs: [Job], cuts: [List<Stretch>]) -> Bool {
  jobs.get(@job) is some(job) and is_cut_from(@access.value, @to_go, job, cuts)
}

// These are the job's sections in one stretch of its sweep, or all of them if it's in none.
pub spec fn is_cut_from(part: Access, to_go: Size, job: Job, cuts: [List<Stretch>]) -> Bool {
  at = job.sweep else return identical(part, job.access.value) and to_go == 0
  cuts.get(at) is some(stretches)
    and stretches.get(stretches.size - 1 - to_go) is some(stretch)
    and not part.sections.is_empty()
    and part.is_part_of(job.access.value, stretch)
}

pub spec fn lacks_days(job: Job, problem: Problem) -> Bool {
  problem is :too_few_days(name, stages, days)
    and name == job.name
    and job.sweep is not none
    and stages > days
    and days == job.days
}

// Lists each job's stages in its place, in working order. `cuts` has the stretches of each sweep.
pub fn split(jobs: [Job], cuts: [List<Stretch>]) -> List<Stage> {
  proved require are_cuts_for(cuts, jobs)
  claim if succeeds { are_stages_of(result, jobs) }
  claim if succeeds {
    every stage in result { are_waits_of(stage.after, stage, result, jobs) }
  }

  claim if succeeds {
    every stage in result { stage.follows_cut(jobs, cuts) }
  }

  claim if fails Problem(problem) {
    any job in jobs { lacks_days(job, problem) }
  }

  var stages = List<Stage>()
  for id, job in jobs {
    invariant are_split_up_to(stages, jobs, cuts, id)

    own = stages_of(id, job, cuts)
    stages.append(own)
  }

  proof are_all_split(stages, jobs, cuts)
  job_stages = by_job(stages, jobs.size)
  linked = List.filled_by(stages.size, id => {
    Stage { ..stages[id], after: waits_of(jobs, stages, job_stages, stages[id]) }
  })

  proof linking_changes_nothing_else(stages, linked, jobs)
  linked
}

fn stages_of(id: Size, job: Job, cuts: [List<Stretch>]) -> List<Stage> {
  proved require is_cut_for(cuts, job)
  claim if succeeds { are_split_from(result, id, job, cuts) }
  claim if fails Problem(problem) { lacks_days(job, problem) }

  parts = if job.sweep is some(at) {
    parts_along(job.access.value, cuts[at])
  } else {
    [Part { to_go: 0, access: job.access }]
  }

  if parts.size > job.days { fail Problem.too_few_days(job.name, parts.size, job.days) }
  days = sweep.share_days(job.days, parts.map(part => part.access.sections.size))
  List.filled_by(parts.size, at => Stage {
    job: id,
    to_go: parts[at].to_go,
    days: days[at],
    access: parts[at].access,
    after: [],
    not_before: job.not_before,
  })
}

// A job's sections in one stretch.
data Part { to_go: Size, access: Frozen<Access> }

fn parts_along(whole: Access, stretches: [Stretch]) -> List<Part> {
  claim are_parts_up_to(result, whole, stretches, stretches.size)

  var parts = List<Part>()
  for at, stretch in stretches {
    access = whole.within(stretch)
    if access.sections.is_empty() { continue }
    parts.push(Part { to_go: stretches.size - 1 - at, access: Frozen.of(access) })
  }

  parts
}

// A stage waits for its job's stage before it, and for each job that comes first, directly or
// through others. The search stops at a job that has to get just as far, since its stage already
// waits for the rest. So a long chain doesn't give every stage a long list.
fn waits_of(jobs: [Job], stages: [Stage], job_stages: [List<Size>], stage: Stage) -> List<Size> {
  proved require are_stages_of(stages, jobs) and are_by_job(job_stages, stages)
  proved require job_stages.size == jobs.size and stages.has(stage) and are_linked(jobs)
  claim are_waits_of(result, stage, stages, jobs)

  firsts = graph
    .reachable(jobs[stage.job].after, first => {
      to_go = may_have_to_go(jobs, first, stage)
      if job_stages[first].any(each => stages[each].to_go == to_go) {
        []
      } else {
        jobs[first].after
      }
    })
    .keys()

  proof finds_only_firsts(jobs, firsts, stage.job)
  prove is_search_for(firsts, stage, stages, jobs)
  var waits = firsts.filter_map(first => {
    last_up_to(stages, job_stages[first], may_have_to_go(jobs, first, stage))
  })

  if last_up_to(stages, job_stages[stage.job], stage.to_go + 1) is some(previous) {
    waits.push(previous)
  }

  proof search_finds_the_waits(waits, firsts, stage, stages, jobs)
  waits
}

// How many stretches a job that comes first may still have to go when this stage begins.
fn may_have_to_go(jobs: [Job], first: Size, stage: Stage) -> Size {
  if jobs[first].sweep == jobs[stage.job].sweep { stage.to_go } else { 0 }
}

// Finds the last of one job's stages that leaves at least this many stretches to go.
fn last_up_to(stages: [Stage], ids: [Size], to_go: Int) -> Size? {
  ids.last_where(id => stages[id].to_go >= to_go)
}

// For each job, lists the positions of its stages.
pub fn by_job(stages: [Stage], job_count: Size) -> List<List<Size>> {
  claim result.size == job_count and are_by_job(result, stages)

  var job_stages = List.filled(job_count, List<Size>())
  for id, stage in stages { job_stages[stage.job].push(id) }

  job_stages
}
