// What a site can be refused for, once its JSON and its drawing have been read.

pub type Problem =
  | doorway_outside_front(column: Int)
  | no_jobs
  | repeated_name(job: Text)
  | unknown_job(job: Text, first: Text)
  | outside_front(job: Text)
  | no_sections(job: Text)
  | out_of_reach(job: Text, column: Int)
  | too_few_poles(job: Text, needed: Int, stock: Int)
  | circular(jobs: List<Text>)
  | unknown_in_sweep(job: Text)
  | swept_twice(job: Text)
  | costly_column(job: Text, column: Int, needed: Int, stock: Int)
  | too_few_days(job: Text, stages: Int, days: Int)

pub Problem is Shown {
  fn text(self) -> Text {
    match self {
      :doorway_outside_front(column) => "keep_clear has column {column}, which is outside the front"
      :no_jobs => "there are no jobs"
      :repeated_name(job) => "two jobs are named '{job}'"
      :unknown_job(job, first) => "'{job}' comes after '{first}', but there's no such job"
      :outside_front(job) => "'{job}' goes past the edge of the front"
      :no_sections(job) => "'{job}' has no wall sections to work on"
      :out_of_reach(job, column) =>
        "'{job}' can't reach column {column}: every column within its reach is in keep_clear"
      :too_few_poles(job, needed, stock) =>
        "'{job}' needs {needed} poles at once, but the stock is {stock}: split it, or add poles"
      :circular(jobs) => "jobs wait in a circle: '{jobs.join("' after '")}' after '{jobs[0]}'"
      :unknown_in_sweep(job) => "a sweep has '{job}', but there's no such job"
      :swept_twice(job) => "'{job}' appears twice in the sweeps"
      :costly_column(job, column, needed, stock) =>
        "'{job}' needs {needed} poles for column {column}, but the stock is {stock}"
      :too_few_days(job, stages, days) =>
        "'{job}' has {stages} stages, but only {days.with_noun("day")}: "
          + "give it at least {stages} days, or try another width for its sweep"
    }
  }
}
