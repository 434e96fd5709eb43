// Splits the builder's jobs into the stages that get scheduled.
import time { Date }
import ./access { Access }
import ./scaffold { poles_standing }
import ./site { Days, Job }

// A part of a job that needs all its bays at once, and runs without a break.
pub data Stage {
  job: Size,
  days: Days,
  access: Frozen<Access>,
  after: List<Size>,  // These are the positions of the stages that come first.
  not_before: Date,
}

// The stage has something to work on, and bays that fit the front and the stock.
pub spec fn Stage.can_be_done(self, width: Size, stock: Size) -> Bool {
  not @access.sections.is_empty()
    and @access.bays.heights.size == width
    and poles_standing(@access.bays) <= stock
}

pub fn split(jobs: [Job]) -> List<Stage> {
  List.filled_by(jobs.size, id => {
    job = jobs[id]
    Stage {
      job: id,
      days: job.days,
      access: job.access,
      after: job.after,
      not_before: job.not_before,
    }
  })
}

// For each job, lists the positions of its stages.
pub fn by_job(stages: [Stage], job_count: Size) -> List<List<Size>> {
  var job_stages = List.filled(job_count, List<Size>())
  for id, stage in stages { job_stages[stage.job].push(id) }
  job_stages
}
