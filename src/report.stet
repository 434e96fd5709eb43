// The plan in words: a notice for the neighbors, and a diary for the crew.
import printf { replace_control_chars }
import unicode
import ./calendar { short_date }
import ./plan { Period, Plan }
import ./scaffold { Cell }
import ./site { Site }
import ./staging { Stage }

pub fn notice(plan: Plan) -> Text {
  wrapped = plan.front_wrapped()
  largest = plan.days[plan.largest_day()]
  towers = largest.evening.towers
  """
    {replace_control_chars(plan.site.name)}
    Scaffolding stands for {total_days(wrapped)}: {dates(plan, wrapped)}.
    It's largest on {short_date(largest.date)}, with {towers.bay_count().with_noun("bay")} and {towers.poles()} of the {plan.site.stock} poles.
    {peak_line(plan)}{doorway_line(plan.site)}
    {job_table(plan)}
    {column_table(plan)}
    """
}

// This is empty if no day takes more poles than the largest.
fn peak_line(plan: Plan) -> Text {
  peak = plan.peak_of_poles() else return ""
  day = plan.days[peak]
  "The most poles standing is {day.evening.towers.poles()}, on {short_date(day.date)}.\n"
}

// This is empty if nothing is kept clear.
fn doorway_line(site: Site) -> Text {
  columns = site.pavement.doorways().map(column => "{column + 1}")
  if columns.is_empty() { return "" }
  noun = if columns.size == 1 { "column" } else { "columns" }
  "Kept clear at street level: {noun} {columns.join(", ")}.\n"
}

fn total_days(periods: [Period]) -> Text { periods.sum(period => period.length()).with_noun("day") }

fn dates(plan: Plan, periods: [Period]) -> Text {
  periods.map(period => date_range(plan, period)).join(", and ")
}

fn date_range(plan: Plan, period: Period) -> Text {
  first = short_date(plan.days[period.first].date)
  if period.length() == 1 { first } else { "{first} to {short_date(plan.days[period.last].date)}" }
}

fn job_table(plan: Plan) -> Text {
  var rows: List<List<Text>> = [["Job", "Work", "When"]]
  for id, job in plan.site.jobs {
    rows.push([job.name, job.days.with_noun("day"), date_range(plan, plan.job_period(id))])
    if not has_several_stages(plan.site, id) { continue }
    for stage_id in plan.site.job_stages[id] {
      stage = plan.site.stages[stage_id]
      when = date_range(plan, plan.stage_period(stage_id))
      rows.push(["  {columns_of(stage)}", stage.days.with_noun("day"), when])
    }
  }

  unicode.format_table(rows, [:left, :right])
}

fn has_several_stages(site: Site, job: Size) -> Bool { site.job_stages[job].size > 1 }

fn columns_of(stage: Stage) -> Text {
  columns = stage.access.sections.map(section => section.column + 1).sorted()
  (left, right) = (columns[0], columns[columns.size - 1])
  if left == right { "column {left}" } else { "columns {left} to {right}" }
}

// Tells each neighbor how long there will be poles outside their own part of the front.
fn column_table(plan: Plan) -> Text {
  var rows: List<List<Text>> = [["Column", "Wrapped", "When"]]
  for column in 0..plan.site.front.width {
    wrapped = plan.column_wrapped(column)
    when = if wrapped.is_empty() { "never" } else { dates(plan, wrapped) }
    rows.push(["{column + 1}", total_days(wrapped), when])
  }

  unicode.format_table(rows, [:right, :right])
}

// Lists each day on which something happens. The moves are in an order that's safe to follow: bays
// are struck first, from the top, so the yard has the poles for those that then rise from the
// ground.
pub fn diary(plan: Plan) -> Text {
  names = plan.site.stages.map(stage => work_name(plan.site, stage))
  var text = "Bays are given as column/floor.\n"
  for day in plan.days {
    struck = day.struck()
    raised = day.raised()
    if struck.is_empty() and raised.is_empty() and day.working.is_empty() { continue }

    text.add("\n{short_date(day.date)}\n")
    for id in day.working { text.add("  work    {names[id]}\n") }
    if not struck.is_empty() { text.add("  strike  {bay_names(struck)}\n") }
    if not raised.is_empty() { text.add("  raise   {bay_names(raised)}\n") }
    text.add("  poles   {day.evening.towers.poles()} standing, {day.evening.yard} in the yard\n")
  }

  text
}

fn work_name(site: Site, stage: Stage) -> Text {
  name = replace_control_chars(site.jobs[stage.job].name)
  if has_several_stages(site, stage.job) { "{name}, {columns_of(stage)}" } else { name }
}

fn bay_names(bays: [Cell]) -> Text {
  bays.map(bay => "{bay.column + 1}/{bay.level + 1}").join(" ")
}
