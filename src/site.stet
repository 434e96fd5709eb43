// A site that has passed every check, with its jobs split into stages.
import json
import time { Date }
import ./calendar { Calendar }
import ./counts { Positive }
import ./dependency { dependency_order, is_dependency_order, max_stages }
import ./file_format { SiteFile }
import ./front { Front }
import ./job { Job, check_no_circle }
import ./pavement { Pavement }
import ./problem { Problem }
import ./reading
import ./staging { Stage }
import ./sweep { Route }

pub type Site {
  pub readonly name: Text,
  pub readonly calendar: Calendar,
  pub readonly stock: Size,
  pub readonly bays_per_day: Positive,
  pub readonly front: Front,
  pub readonly pavement: Pavement,
  pub readonly jobs: List<Job>,
  pub readonly stages: List<Stage>,
  // For each job, these are its stages in working order.
  pub readonly job_stages: List<List<Size>>,
  pub readonly order: List<Size>,  // This lists each stage's position after those that come first.
}
  claim staging.are_stages_of(@stages, @jobs)
  claim every stage in @stages {
    staging.are_prerequisites_of(stage.after, stage, @stages, @jobs)
  }
  claim @job_stages.size == @jobs.size and staging.are_by_job(@job_stages, @stages)
  claim 1 <= @stages.size <= max_stages
  claim every stage in @stages { stage.can_be_done(@front.width, @stock) }
  claim @pavement.width() == @front.width
  claim every stage in @stages { stage.access.pavement == @pavement }
  claim is_dependency_order(@order, @stages.map(stage => stage.after))
  claim every stage in @stages {
    every first in stage.after { first < @stages.size }
  }

pub spec fn Site.is_read_from(self, file: SiteFile) -> Bool {
  @name == file.name
    and @stock == file.poles
    and @bays_per_day == file.bays_per_day
    and @front.is_drawn_as(file.front)
    and file.marks(@pavement)
    and @calendar.start == file.start
    and (every date: Date { @calendar.is_worked(date) == file.works_on(date) })
    and @jobs.size == file.jobs.size
    and every id, job in @jobs { file.jobs[id].is_read_as(job, file) }
}

pub fn parse(source: [u8]) -> Site {
  claim if succeeds { result.is_read_from(json.decode_strict<SiteFile>(source)) }
  claim if fails Problem(problem) { json.decode_strict<SiteFile>(source).has(problem) }

  Site.new(json.decode_strict<SiteFile>(source))
}

// The order of these steps is promised, as it decides which of a file's faults is reported. See
// "Which refusal comes first" in NOTES.md before you move one.
fn Site.new(file: SiteFile) -> Site {
  claim if succeeds { result.is_read_from(file) }
  claim if fails Problem(problem) { file.has(problem) }

  building = front.parse(file.front)
  pavement = reading.read_pavement(file, building.width)
  jobs = reading.read_jobs(file, building, pavement)
  check_no_circle(jobs)

  // Splitting has the last refusal, which is for too few days.
  prove every id, job in jobs {
    every problem: Problem {
      if staging.lacks_days(job, problem) { file.has(problem) }
    }
  } by {
    // Taking one entry at a time keeps this proof quick.
    lack_of_days_is_real(file, id, job, problem)
  }

  routes = file.sweeps.map(entry => Route { from: entry.from, width: entry.width })
  stages = staging.split(jobs, staging.cut_sweeps(jobs, routes, file.poles))
  job_stages = staging.by_job(stages, jobs.size)
  order = dependency_order(stages.map(stage => stage.after)) catch _ {
    panic("stages wait in a circle only if their jobs do")
  }

  Site {
    name: file.name,
    calendar: Calendar { start: file.start, week: file.week, days_off: Set.of(file.days_off) },
    stock: file.poles,
    bays_per_day: file.bays_per_day,
    front: building,
    pavement,
    jobs,
    stages,
    job_stages,
    order,
  }
}

proof fn lack_of_days_is_real(file: SiteFile, id: Size, job: Job, problem: Problem) {
  require id < file.jobs.size, file.jobs[id].is_read_as(job, file), staging.lacks_days(job, problem)
  claim file.has(problem)

  if job.sweep is some(at) { prove file.sweeps[at].jobs.has(job.name) }
}
