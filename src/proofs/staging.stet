// Why the stages make up their jobs, and why their short lists of prerequisites are enough.
part of staging

// These are the whole's sections in each of the stretches before `end`, unless it has none there.
spec fn are_parts_up_to(parts: [Part], whole: Access, stretches: [Stretch], end: Int) -> Bool {
  0 <= end <= stretches.size
    and (every part in parts {
      0 <= stretches.size - 1 - part.to_go < end
        and not part.access.sections.is_empty()
        and part.access.is_part_of(whole, stretches[stretches.size - 1 - part.to_go])
    })
    and (every at, part in parts {
      every earlier in parts[..at] { earlier.to_go > part.to_go }
    })
    and every section in whole.sections {
      every stretch in stretches[..end] {
        if stretch.has(section.column) {
          any part in parts { part.access.sections.has(section) }
        }
      }
    }
}

spec fn are_split_from(own: [Stage], id: Size, job: Job, cuts: [List<Stretch>]) -> Bool {
  (every stage in own {
    stage.job == id
      and stage.not_before == job.not_before
      and is_cut_from(stage.access.value, stage.to_go, job, cuts)
  })
    and (every at, stage in own {
      every earlier in own[..at] { earlier.to_go > stage.to_go }
    })
    and own.sum(stage => stage.days) == job.days
    and every section in job.access.sections {
      any stage in own { stage.access.sections.has(section) }
    }
}

spec fn are_split_up_to(stages: [Stage], jobs: [Job], cuts: [List<Stretch>], end: Int) -> Bool {
  0 <= end <= jobs.size
    and (every stage in stages {
      stage.job < end
        and stage.not_before == jobs[stage.job].not_before
        and stage.follows_cut(jobs, cuts)
    })
    and (every id, job in jobs[..end] { make_up(stages, id, job) })
    and every at, stage in stages {
      every earlier in stages[..at] {
        if earlier.job == stage.job { earlier.to_go > stage.to_go }
      }
    }
}

proof fn are_all_split(stages: [Stage], jobs: [Job], cuts: [List<Stretch>]) {
  require are_cuts_for(cuts, jobs), are_split_up_to(stages, jobs, cuts, jobs.size)
  claim are_stages_of(stages, jobs)
}

proof fn linking_changes_nothing_else(stages: [Stage], linked: [Stage], jobs: [Job]) {
  require are_stages_of(stages, jobs), linked.size == stages.size
  require every id, stage in linked {
    identical(stage, Stage { ..stages[id], after: stage.after })
      and are_prerequisites_of(stage.after, stages[id], stages, jobs)
  }

  claim are_stages_of(linked, jobs)
  claim every stage in linked { are_prerequisites_of(stage.after, stage, linked, jobs) }
}

spec fn limit_for(jobs: [Job], first: Size, stage: Stage) -> Int {
  if share_a_sweep(jobs, first, stage.job) { stage.to_go } else { 0 }
}

// One of this job's stages has to get just as far as the stage needs.
spec fn stops_search(first: Size, stage: Stage, stages: [Stage], jobs: [Job]) -> Bool {
  any other in stages {
    other.job == first and other.to_go == limit_for(jobs, first, stage)
  }
}

spec fn is_search_for(firsts: [Size], stage: Stage, stages: [Stage], jobs: [Job]) -> Bool {
  stage.job < jobs.size
    and (every first in firsts { first < jobs.size and comes_first(jobs, first, stage.job) })
    and (every first in jobs[stage.job].after { firsts.has(first) })
    and every first in firsts {
      stops_search(first, stage, stages, jobs)
        or every next in jobs[first].after { firsts.has(next) }
    }
}

// Of the job's stages that leave at least `to_go`, the last is in `prerequisites`.
spec fn has_last(prerequisites: [Size], stages: [Stage], job: Size, to_go: Int) -> Bool {
  every id, other in stages {
    if other.job == job and other.to_go >= to_go {
      any last in prerequisites {
        last < stages.size
          and stages[last].job == job
          and (last == id or to_go <= stages[last].to_go < other.to_go)
      }
    }
  }
}

proof fn search_finds_the_prerequisites(
  prerequisites: [Size],
  firsts: [Size],
  stage: Stage,
  stages: [Stage],
  jobs: [Job],
) {
  require is_search_for(firsts, stage, stages, jobs)
  require every id in prerequisites { id < stages.size and has_to_wait(jobs, stage, stages[id]) }
  require every first in firsts {
    has_last(prerequisites, stages, first, limit_for(jobs, first, stage))
  }

  require has_last(prerequisites, stages, stage.job, stage.to_go + 1)
  claim are_prerequisites_of(prerequisites, stage, stages, jobs)

  prove every first in stages {
    every steps: Steps {
      if comes_within(jobs, first.job, stage.job, steps.count) {
        is_found(first.job, firsts, stage, stages, jobs)
      }
    }
  } by {
    finds_or_stops(first.job, stage.job, steps.count, firsts, stage, stages, jobs)
  }
}

// The search found this job, or stopped at one that comes after it.
spec fn is_found(first: Size, firsts: [Size], stage: Stage, stages: [Stage], jobs: [Job]) -> Bool {
  firsts.has(first) or any stop in firsts {
    stops_search(stop, stage, stages, jobs) and comes_first(jobs, first, stop)
  }
}

proof fn finds_or_stops(
  first: Size,
  id: Size,
  steps: Int,
  firsts: [Size],
  stage: Stage,
  stages: [Stage],
  jobs: [Job],
) {
  require is_search_for(firsts, stage, stages, jobs), comes_within(jobs, first, id, steps)
  require id < jobs.size, every next in jobs[id].after { firsts.has(next) }
  decreases steps
  claim is_found(first, firsts, stage, stages, jobs)

  prove every next in jobs[id].after {
    if comes_within(jobs, first, next, steps - 1) { is_found(first, firsts, stage, stages, jobs) }
  } by {
    if not stops_search(next, stage, stages, jobs) {
      finds_or_stops(first, next, steps - 1, firsts, stage, stages, jobs)
    }
  }
}

proof fn counts_as_first(jobs: [Job], first: Size, id: Size, steps: Steps) {
  require comes_within(jobs, first, id, steps.count)
  claim comes_first(jobs, first, id)
}

proof fn one_step_further(jobs: [Job], first: Size, next: Size, id: Size, steps: Int) {
  require comes_within(jobs, next, id, steps), next < jobs.size, jobs[next].after.has(first)
  decreases steps
  claim comes_within(jobs, first, id, steps + 1)

  prove every each in jobs[id].after {
    if comes_within(jobs, next, each, steps - 1) { comes_within(jobs, first, each, steps) }
  } by {
    one_step_further(jobs, first, next, each, steps - 1)
  }
}

// Each job that a search finds is named by the job that it began at, or by one that it found
// before.
proof fn finds_only_firsts(jobs: [Job], firsts: [Size], id: Size) {
  require id < jobs.size, are_linked(jobs)
  require every at, first in firsts {
    jobs[id].after.has(first) or any earlier in 0..at {
      jobs.get(firsts[earlier]) is some(job) and job.after.has(first)
    }
  }

  decreases firsts.size
  claim every first in firsts { first < jobs.size and comes_first(jobs, first, id) }

  if firsts.last() is some(last) {
    finds_only_firsts(jobs, firsts[..firsts.size - 1], id)
    if jobs[id].after.has(last) { counts_as_first(jobs, last, id, Steps { count: 1 }) }
    prove every next in firsts[..firsts.size - 1] {
      every steps: Steps {
        if comes_within(jobs, next, id, steps.count) and jobs[next].after.has(last) {
          comes_first(jobs, last, id)
        }
      }
    } by {
      one_step_further(jobs, last, next, id, steps.count)
      counts_as_first(jobs, last, id, Steps { count: steps.count + 1 })
    }
  }
}
