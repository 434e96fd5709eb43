// The plan in words: a notice for the neighbors, and a diary for the crew.
import printf { replace_control_chars }
import unicode
import ./calendar { short_date }
import ./plan { Period, Plan }
import ./scaffold { Cell }

pub fn notice(plan: Plan) -> Text {
  wrapped = plan.front_wrapped()
  busiest = plan.days[plan.busiest_day()]
  towers = busiest.evening.towers
  """
    {replace_control_chars(plan.site.name)}
    Scaffolding stands for {total_days(wrapped)}: {dates(plan, wrapped)}.
    It's largest on {short_date(busiest.date)}, with {towers.bay_count().with_noun("bay")} and {towers.poles()} of the {plan.site.stock} poles.

    {job_table(plan)}
    {column_table(plan)}
    """
}

fn total_days(periods: [Period]) -> Text { periods.sum(period => period.length()).with_noun("day") }

fn dates(plan: Plan, periods: [Period]) -> Text {
  periods.map(period => date_range(plan, period)).join(", and ")
}

fn date_range(plan: Plan, period: Period) -> Text {
  first = short_date(plan.days[period.first].date)
  if period.length() == 1 { first } else { "{first} to {short_date(plan.days[period.last].date)}" }
}

fn job_table(plan: Plan) -> Text {
  var rows: List<List<Text>> = [["Job", "Work", "When"]]
  for id, job in plan.site.jobs {
    rows.push([job.name, job.days.with_noun("day"), date_range(plan, plan.job_period(id))])
  }

  unicode.format_table(rows, [:left, :right])
}

// Tells each neighbor how long there will be poles outside their own part of the front.
fn column_table(plan: Plan) -> Text {
  var rows: List<List<Text>> = [["Column", "Wrapped", "When"]]
  for column in 0..plan.site.front.width {
    wrapped = plan.column_wrapped(column)
    when = if wrapped.is_empty() { "never" } else { dates(plan, wrapped) }
    rows.push(["{column + 1}", total_days(wrapped), when])
  }

  unicode.format_table(rows, [:right, :right])
}

// Lists each day on which something happens. The moves are in an order that's safe to follow: bays
// are struck first, from the top, so the yard has the poles for those that then rise from the
// ground.
pub fn diary(plan: Plan) -> Text {
  var text = "Bays are given as column/floor.\n"
  for day in plan.days {
    struck = day.struck()
    raised = day.raised()
    if struck.is_empty() and raised.is_empty() and day.working.is_empty() { continue }

    text.add("\n{short_date(day.date)}\n")
    for id in day.working {
      text.add("  work    {replace_control_chars(plan.site.jobs[plan.site.stages[id].job].name)}\n")
    }

    if not struck.is_empty() { text.add("  strike  {bay_names(struck)}\n") }
    if not raised.is_empty() { text.add("  raise   {bay_names(raised)}\n") }
    text.add("  poles   {day.evening.towers.poles()} standing, {day.evening.yard} in the yard\n")
  }

  text
}

fn bay_names(bays: [Cell]) -> Text {
  bays.map(bay => "{bay.column + 1}/{bay.level + 1}").join(" ")
}
