// Draws the timeline under the street: the poles that stand, and a bar for each job. The origin is
// its top left corner.
import markup
import ../calendar { short_date }
import ../plan { Period, Plan }
import ./layers { Layer }
import ./lettering { fitted_size }
import ./rigging { job_color }

const left = 230
const width = 940
const poles_top = 40
const poles_height = 48
const jobs_top = poles_top + poles_height + 10
const row_height = 22

pub data Chart { height: Int, backdrop: Html, cursor: List<Layer> }

pub fn Chart.new(plan: Plan) -> Chart {
  bottom = jobs_top + plan.site.jobs.size * row_height
  days_off = plan
    .periods(day => not plan.site.calendar.is_worked(day.date))
    .map(period => bar(plan, period, poles_top, bottom - poles_top))
  jobs = List.filled_by(plan.site.jobs.size, id => job_row(plan, id))
  cursor = List.filled_by(plan.days.size, day => {
    today = bar(plan, Period { first: day, last: day }, poles_top - 3, bottom - poles_top + 6)
    layers.on_day(day, "<g fill='#ffd84d' fill-opacity='.3' stroke='#22303c'>{today}</g>")
  })

  Chart {
    height: bottom + 18,
    backdrop: "<g fill='#ebe6d8'>{days_off}</g>{date_labels(plan)}{pole_graph(plan)}{jobs}",
    cursor,
  }
}

// Where a day begins, to a tenth of a unit.
fn x_of(plan: Plan, day: Int) -> F64 { F64(left * 10 + day * width * 10 / plan.days.size) / 10.0 }

fn bar(plan: Plan, period: Period, top: Int, height: Int) -> Html {
  start = x_of(plan, period.first)
  "<path d='M{start} {top}H{x_of(plan, period.last + 1)}v{height}H{start}z'/>"
}

// The labels are a whole number of weeks apart, unless the works are very short.
fn date_labels(plan: Plan) -> Html {
  count = plan.days.size
  step = if count <= 14 { count.ceil_div(7) } else { count.ceil_div(7).round_up(7) }
  var labels: Html = ""
  for day in 0..count {
    x = x_of(plan, day)
    if day % step != 0 or x > F64(left + width - 80) { continue }
    labels.add("""
      <path d='M{x} 18V{poles_top}' stroke='#9aa3ab'/>
      <text x='{x}' dx='5' y='29' font-size='12'>{short_date(plan.days[day].date)}</text>
      """)
  }

  labels
}

// Draws the poles that stand at the end of each day. The dashed line is the whole stock.
fn pole_graph(plan: Plan) -> Html {
  base = poles_top + poles_height
  var outline = "M{left} {base}"
  for at, day in plan.days {
    if day.evening.yard == day.morning.yard { continue }
    outline.add(
      "H{x_of(plan, at)}V{base - (day.evening.towers.poles() * poles_height).ceil_div(plan.site.stock)}"
    )
  }

  """
    <text x='30' y='{base - 26}' font-size='14' font-weight='bold'>Poles standing</text>
    <text x='30' y='{base - 9}' font-size='12'>of {plan.site.stock} in stock</text>
    <path d='{outline}z' fill='#8798a8'/>
    <path d='M{left} {poles_top}h{width}' stroke='#66737f' stroke-dasharray='4 4'/>
    """
}

fn job_row(plan: Plan, id: Size) -> Html {
  name = plan.site.jobs[id].name
  top = jobs_top + id * row_height
  stages = plan.site.job_stages[id]
  bars = plan
    .periods(day => stages.any(stage => day.working.has(stage)))
    .map(period => bar(plan, period, top + 3, 16))
  """
    <text x='30' y='{top + 16}' font-size='{fitted_size(name, 14, left - 40)}'>{name}</text>
    <path d='M30 {top}H{left + width}' stroke='#ddd7c6'/>
    <g fill='{job_color(id)}'>{bar(plan, plan.job_period(id), top + 10, 2)}{bars}</g>
    """
}
