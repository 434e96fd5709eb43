// What it means to split jobs into stages. `split` is proved to do it this way.
part of staging

// The stage has something to work on, and bays that fit the front and the stock.
pub spec fn Stage.can_be_done(self, width: Size, stock: Size) -> Bool {
  not @access.sections.is_empty()
    and @access.bays.heights.size == width
    and poles_standing(@access.bays) <= stock
}

// Each section of a job is in exactly one of its stages, and their days add up to the job's. They
// have its reach and its date, and a job outside any sweep has only one.
pub spec fn are_stages_of(stages: [Stage], jobs: [Job]) -> Bool {
  (every stage in stages { jobs.get(stage.job) is some(job) and stage.is_part_of(job) })
    and (every id, job in jobs { make_up(stages, id, job) })
    and every at, stage in stages {
      every other in stages[..at] { are_in_step(jobs, other, stage) }
    }
}

pub spec fn Stage.is_part_of(self, job: Job) -> Bool {
  @access.reach == job.access.reach
    and @not_before == job.not_before
    and (every section in @access.sections { job.access.sections.has(section) })
    and if job.sweep is none { @to_go == 0 }
}

pub spec fn make_up(stages: [Stage], id: Size, job: Job) -> Bool {
  stages.sum(stage => if stage.job == id { stage.days } else { 0 }) == job.days
    and every section in job.access.sections {
      any stage in stages { stage.job == id and stage.access.sections.has(section) }
    }
}

// A job's stages are listed in working order, and a sweep's jobs all take a column in the same
// stretch. So no two stages of a job share a column.
pub spec fn are_in_step(jobs: [Job], earlier: Stage, later: Stage) -> Bool {
  (if earlier.job == later.job { earlier.to_go > later.to_go })
    and if share_a_sweep(jobs, earlier.job, later.job) and share_a_column(earlier, later) {
      earlier.to_go == later.to_go
    }
}

pub spec fn share_a_sweep(jobs: [Job], a: Size, b: Size) -> Bool {
  jobs.get(a) is some(job)
    and job.sweep is some(at)
    and jobs.get(b) is some(other)
    and other.sweep == at
}

pub spec fn share_a_column(a: Stage, b: Stage) -> Bool {
  any section in a.access.sections {
    any other in b.access.sections { section.column == other.column }
  }
}

pub spec data Steps { count: Int }

// Whether a job comes before another by `after`, directly or through others.
pub spec fn comes_first(jobs: [Job], first: Size, id: Size) -> Bool {
  any steps: Steps { comes_within(jobs, first, id, steps.count) }
}

pub spec fn comes_within(jobs: [Job], first: Size, id: Size, steps: Int) -> Bool {
  decreases max(steps, 0)

  steps > 0
    and jobs.get(id) is some(job)
    and any next in job.after { next == first or comes_within(jobs, first, next, steps - 1) }
}

// A stage has to wait for its job's earlier stages, and for each job that comes first: up to and
// including the same stretch if they share a sweep, and otherwise for all of it.
pub spec fn has_to_wait(jobs: [Job], stage: Stage, first: Stage) -> Bool {
  (first.job == stage.job and first.to_go > stage.to_go)
    or (comes_first(jobs, first.job, stage.job)
      and if share_a_sweep(jobs, first.job, stage.job) { first.to_go >= stage.to_go })
}

// These are all stages that this one has to wait for, and they have to wait for any others.
pub spec fn are_prerequisites_of(
  after: [Size],
  stage: Stage,
  stages: [Stage],
  jobs: [Job],
) -> Bool {
  (every id in after { id < stages.size and has_to_wait(jobs, stage, stages[id]) })
    and every id, first in stages {
      if has_to_wait(jobs, stage, first) {
        any next in after { next == id or has_to_wait(jobs, stages[next], first) }
      }
    }
}

pub spec fn are_by_job(job_stages: [List<Size>], stages: [Stage]) -> Bool {
  (every id, stage in stages { job_stages.get(stage.job) is some(ids) and ids.has(id) })
    and every job, ids in job_stages {
      (every id in ids { id < stages.size and stages[id].job == job })
        and every later in 0..ids.size {
          every earlier in 0..later { ids[earlier] < ids[later] }
        }
    }
}

// Each job's sections lie in its sweep's stretches, of which no two overlap.
pub spec fn are_cuts_for(cuts: [List<Stretch>], jobs: [Job]) -> Bool {
  are_linked(jobs) and every job in jobs { is_cut_for(cuts, job) }
}

pub spec fn are_linked(jobs: [Job]) -> Bool {
  every job in jobs {
    every first in job.after { first < jobs.size }
  }
}

pub spec fn is_cut_for(cuts: [List<Stretch>], job: Job) -> Bool {
  not job.access.sections.is_empty()
    and if job.sweep is some(at) {
      at < cuts.size and are_apart(cuts[at]) and every section in job.access.sections {
        any stretch in cuts[at] { stretch.has(section.column) }
      }
    }
}

pub spec fn are_apart(stretches: [Stretch]) -> Bool {
  every at, later in stretches {
    every earlier in stretches[..at] { earlier.right < later.left or later.right < earlier.left }
  }
}

pub spec fn Stage.follows_cut(self, jobs: [Job], cuts: [List<Stretch>]) -> Bool {
  jobs.get(@job) is some(job) and is_cut_from(@access.value, @to_go, job, cuts)
}

// These are the job's sections in one stretch of its sweep, or all of them if it's in none.
pub spec fn is_cut_from(part: Access, to_go: Size, job: Job, cuts: [List<Stretch>]) -> Bool {
  at = job.sweep else return identical(part, job.access.value) and to_go == 0
  cuts.get(at) is some(stretches)
    and stretches.get(stretches.size - 1 - to_go) is some(stretch)
    and not part.sections.is_empty()
    and part.is_part_of(job.access.value, stretch)
}

pub spec fn lacks_days(job: Job, problem: Problem) -> Bool {
  problem is :too_few_days(name, stages, days)
    and name == job.name
    and job.sweep is not none
    and stages > days
    and days == job.days
}
