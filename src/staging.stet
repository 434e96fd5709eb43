// Splits the builder's jobs into the stages that get scheduled.
//
// - A stretch is a run of columns. A sweep's jobs all move through the same stretches, in turn.
// - A cut is the list of one sweep's stretches, in working order.
// - A part is one job's sections in one stretch, with their bays. A job has no part in a stretch
//   where it has no sections, and a job outside any sweep is a single part.
// - A stage is a part with its share of the job's days, and its prerequisites, which are the stages
//   that it waits for.
//
// README.md and NOTES.md say "stage" for a stretch as well.
import graph
import time { Date }
import ./access { Access }
import ./counts { Days }
import ./front { Stretch }
import ./job { Job }
import ./problem { Problem }
import ./scaffold { poles_standing }
import ./sweep { Route, Sweep }

part splitting, proofs/staging

// A stage needs all its bays at once, and runs without a break.
pub data Stage {
  job: Size,
  // Its sweep has this many more stretches. Counting backward puts the end of every sweep at 0,
  // along with a job that's in none. So waiting for the whole of a job is just waiting until it has
  // none to go, however long its sweep is.
  to_go: Size,
  days: Days,
  access: Frozen<Access>,
  after: List<Size>,  // These are the positions of its prerequisites.
  not_before: Date,
}

// Gives the cut of each sweep, from the jobs that are in it.
pub fn cut_sweeps(jobs: [Job], routes: [Route], stock: Size) -> List<List<Stretch>> {
  proved require every job in jobs {
    if job.sweep is some(at) { at < routes.size and job.access.fits_by_column(stock) }
  }

  claim result.size == routes.size and every stretches in result { are_apart(stretches) }
  claim every job in jobs {
    if job.sweep is some(at) {
      (every stretch in result[at] { job.access.fits(stretch, stock) })
        and every section in job.access.sections {
          any stretch in result[at] { stretch.has(section.column) }
        }
    }
  }

  var cuts = List<List<Stretch>>()
  for at, route in routes {
    invariant cuts.size == at and every stretches in cuts { are_apart(stretches) }
    invariant every job in jobs {
      if job.sweep is some(done) and done < at {
        (every stretch in cuts[done] { job.access.fits(stretch, stock) })
          and every section in job.access.sections {
            any stretch in cuts[done] { stretch.has(section.column) }
          }
      }
    }

    accesses = jobs.filter(job => job.sweep == at).map(job => job.access)
    cuts.push(Sweep { jobs: accesses, from: route.from, width: route.width, stock }.cut())
  }

  cuts
}

// Lists each job's stages in its place, in working order. `cuts` has the stretches of each sweep.
pub fn split(jobs: [Job], cuts: [List<Stretch>]) -> List<Stage> {
  proved require are_cuts_for(cuts, jobs)
  claim if succeeds { are_stages_of(result, jobs) }
  claim if succeeds {
    every stage in result { are_prerequisites_of(stage.after, stage, result, jobs) }
  }

  claim if succeeds {
    every stage in result { stage.follows_cut(jobs, cuts) }
  }

  claim if fails Problem(problem) {
    any job in jobs { lacks_days(job, problem) }
  }

  var stages = List<Stage>()
  for id, job in jobs {
    invariant are_split_up_to(stages, jobs, cuts, id)

    own = stages_of(id, job, cuts)
    stages.append(own)
  }

  proof are_all_split(stages, jobs, cuts)
  job_stages = by_job(stages, jobs.size)
  linked = List.filled_by(stages.size, id => {
    Stage { ..stages[id], after: prerequisites_of(jobs, stages, job_stages, stages[id]) }
  })

  proof linking_changes_nothing_else(stages, linked, jobs)
  linked
}

fn stages_of(id: Size, job: Job, cuts: [List<Stretch>]) -> List<Stage> {
  proved require is_cut_for(cuts, job)
  claim if succeeds { are_split_from(result, id, job, cuts) }
  claim if fails Problem(problem) { lacks_days(job, problem) }

  parts = if job.sweep is some(at) {
    parts_along(job.access.value, cuts[at])
  } else {
    [Part { to_go: 0, access: job.access }]
  }

  if parts.size > job.days { fail Problem.too_few_days(job.name, parts.size, job.days) }
  days = sweep.share_days(job.days, parts.map(part => part.access.sections.size))
  List.filled_by(parts.size, at => Stage {
    job: id,
    to_go: parts[at].to_go,
    days: days[at],
    access: parts[at].access,
    after: [],
    not_before: job.not_before,
  })
}

// A job's sections in one stretch.
data Part { to_go: Size, access: Frozen<Access> }

fn parts_along(whole: Access, stretches: [Stretch]) -> List<Part> {
  claim are_parts_up_to(result, whole, stretches, stretches.size)

  var parts = List<Part>()
  for at, stretch in stretches {
    access = whole.within(stretch)
    if access.sections.is_empty() { continue }
    parts.push(Part { to_go: stretches.size - 1 - at, access: Frozen.of(access) })
  }

  parts
}

// A stage waits for its job's stage before it, and for each job that comes first, directly or
// through others.
fn prerequisites_of(
  jobs: [Job],
  stages: [Stage],
  job_stages: [List<Size>],
  stage: Stage,
) -> List<Size> {
  proved require are_stages_of(stages, jobs) and are_by_job(job_stages, stages)
  proved require job_stages.size == jobs.size and stages.has(stage) and are_linked(jobs)
  claim are_prerequisites_of(result, stage, stages, jobs)

  firsts = search_firsts(jobs, stages, job_stages, stage)
  var prerequisites = firsts.filter_map(first => {
    last_up_to(stages, job_stages[first], may_have_to_go(jobs, first, stage))
  })

  if last_up_to(stages, job_stages[stage.job], stage.to_go + 1) is some(previous) {
    prerequisites.push(previous)
  }

  prove every first in firsts {
    if last_up_to(stages, job_stages[first], may_have_to_go(jobs, first, stage)) is some(last) {
      prerequisites.has(last)
    }
  }

  prove every first in firsts {
    limit_for(jobs, first, stage) == may_have_to_go(jobs, first, stage)
  }

  proof search_finds_the_prerequisites(prerequisites, firsts, stage, stages, jobs)
  prerequisites
}

// Lists the jobs that come first. The search stops at a job that has to get just as far, since its
// stage already waits for the rest. So a long chain doesn't give every stage a long list.
fn search_firsts(
  jobs: [Job],
  stages: [Stage],
  job_stages: [List<Size>],
  stage: Stage,
) -> List<Size> {
  proved require are_by_job(job_stages, stages) and job_stages.size == jobs.size
  proved require stage.job < jobs.size and are_linked(jobs)
  proved require if jobs[stage.job].sweep is none { stage.to_go == 0 }
  claim is_search_for(result, stage, stages, jobs)

  firsts = graph
    .reachable(jobs[stage.job].after, first => search_on(jobs, stages, job_stages, stage, first))
    .keys()

  proof finds_only_firsts(jobs, firsts, stage.job)
  prove every first in firsts {
    every next in search_on(jobs, stages, job_stages, stage, first) { firsts.has(next) }
  }

  firsts
}

// The jobs that the search goes on to from this one.
fn search_on(
  jobs: [Job],
  stages: [Stage],
  job_stages: [List<Size>],
  stage: Stage,
  first: Size,
) -> List<Size> {
  require first < jobs.size
  proved require are_by_job(job_stages, stages) and job_stages.size == jobs.size
  proved require stage.job < jobs.size and if jobs[stage.job].sweep is none { stage.to_go == 0 }
  claim never panics
  claim terminates
  claim result == jobs[first].after
    or result.is_empty() and stops_search(first, stage, stages, jobs)

  to_go = may_have_to_go(jobs, first, stage)
  if job_stages[first].any(each => stages[each].to_go == to_go) { [] } else { jobs[first].after }
}

// How many stretches a job that comes first may still have to go when this stage begins.
fn may_have_to_go(jobs: [Job], first: Size, stage: Stage) -> Size {
  if jobs[first].sweep == jobs[stage.job].sweep { stage.to_go } else { 0 }
}

// Finds the last of one job's stages that leaves at least this many stretches to go.
fn last_up_to(stages: [Stage], ids: [Size], to_go: Int) -> Size? {
  proved require every id in ids { id < stages.size }
  claim never panics

  ids.last_where(id => stages[id].to_go >= to_go)
}

// For each job, lists the positions of its stages.
pub fn by_job(stages: [Stage], job_count: Size) -> List<List<Size>> {
  claim result.size == job_count and are_by_job(result, stages)

  var job_stages = List.filled(job_count, List<Size>())
  for id, stage in stages { job_stages[stage.job].push(id) }

  job_stages
}
