// Puts the whole picture together, as an SVG file.
import markup
import time { Date }
import ../calendar { long_date }
import ../front { Front }
import ../plan { Plan }
import ./building { cell_height, cell_width }
import ./chart { Chart }
import ./layers { Layer }
import ./lettering { fitted_size }
import ./rigging
import ./yard

const sprites: Html = embed "sprites.svg"

const page_width = 1200
const street_height = 660
const ground = 610
const pavement_depth = 26

// The building is scaled to fit this part of the street.
const plot_left = 100
const plot_width = 820
const plot_height = 490
const max_scale = 1.6

pub type Scene {
  name: Text,
  front: Front,
  doorways: List<Size>,
  last_date: Date,
  day_count: Size,
  poster: Size,
  sky: List<Layer>,
  plot: List<Layer>,  // These are in the building's coordinates.
  foreground: List<Layer>,
  timeline: Chart,
}

pub fn Scene.new(plan: Plan) -> Scene {
  day_count = plan.days.size
  Scene {
    name: plan.site.name,
    front: plan.site.front,
    doorways: plan.site.pavement.doorways(),
    last_date: plan.days[day_count - 1].date,
    day_count,
    poster: plan.largest_day(),
    sky: List.filled_by(day_count, day => layers.on_day(day, clouds(day))),
    plot: building.draw(plan) + rigging.draw(plan),
    foreground: List.filled_by(day_count, day => {
      layers.on_day(day, "{dateline(plan, day)}{yard.draw(plan, day)}")
    }),
    timeline: Chart.new(plan),
  }
}

pub fn Scene.time_lapse(self) -> Text {
  @compose(stack => layers.animate(stack, @day_count, @poster))
}

pub fn Scene.still(self, day: Size) -> Text { @compose(stack => layers.still(stack, day)) }

fn Scene.compose(self, show: fn([Layer]) -> Html) -> Text {
  width = F64(@front.width * cell_width)
  height = F64(@front.height * cell_height)
  scale = min(max_scale, min(F64(plot_width) / width, F64(plot_height) / height))
  left = F64(plot_left) + (F64(plot_width) - width * scale) / 2.0
  page: Html = """
    <svg xmlns='http://www.w3.org/2000/svg' viewBox='0 0 {page_width} {street_height + @timeline.height}' fill='#22303c'>
    <title>{@name}</title>
    {sprites}
    <use href='#street'/>{hatching(@doorways, left, F64(cell_width) * scale)}
    {show(@sky)}
    <g transform='translate({left} {ground}) scale({scale})'>{show(@plot)}</g>
    <text x='30' y='48' font-size='{fitted_size(@name, 30, 700)}' font-weight='bold'>{@name}</text>
    <text x='30' y='74' font-size='17'>The last pole comes down on {long_date(@last_date)}</text>
    {column_numbers(@front.width, left, F64(cell_width) * scale)}
    {show(@foreground)}
    <g transform='translate(0 {street_height})'>
    <rect width='{page_width}' height='{@timeline.height}' fill='#fbf8ef'/>
    {@timeline.backdrop}{show(@timeline.cursor)}
    </g>
    </svg>

    """
  page.xml()
}

// Marks the pavement in front of each doorway. The pattern isn't in sprites.svg, so that a film
// with no doorways doesn't carry it.
fn hatching(doorways: [Size], left: F64, spacing: F64) -> Html {
  if doorways.is_empty() { return "" }
  var patches: Html = ""
  for column in doorways {
    x = left + F64(column) * spacing
    patches.add("<rect x='{x}' y='{ground}' width='{spacing}' height='{pavement_depth}'/>")
  }

  """
    <pattern id='hatching' width='10' height='10' patternUnits='userSpaceOnUse' patternTransform='rotate(45)'>
    <path d='M0 0h10v10H0z' fill='#565b63'/><path d='M0 0h5v10H0z' fill='#ffd21f'/></pattern>
    <g fill='url(#hatching)' stroke='#ffd21f'>{patches}</g>
    """
}

// Paints the notice's column numbers on the road, leaving some out if they'd overlap.
fn column_numbers(count: Size, left: F64, spacing: F64) -> Html {
  var numbers: Html = "", free_from = left
  for column in 0..count {
    x = left + (F64(column) + 0.5) * spacing
    if x < free_from { continue }
    free_from = x + 28.0
    numbers.add("<text x='{x}' y='655'>{column + 1}</text>")
  }

  "<g fill='#e9e6dc' font-size='12' text-anchor='middle'>{numbers}</g>"
}

fn dateline(plan: Plan, day: Size) -> Html {
  date = plan.days[day].date
  note = if plan.site.calendar.is_worked(date) { "" } else { "No work today · " }
  """
    <text x='1170' y='46' font-size='24' font-weight='bold' text-anchor='end'>{long_date(date)}</text>
    <text x='1170' y='74' font-size='17' text-anchor='end'>{note}Day {day + 1} of {plan.days.size}</text>
    """
}

// Each cloud drifts at its own speed, and comes round again.
fn clouds(day: Size) -> Html {
  var drawn: Html = ""
  for (start, y, speed) in [(80, 150, 17), (560, 128, 11), (900, 230, 23)] {
    drawn.add("<use href='#cloud' x='{(start + day * speed) % (page_width - 100)}' y='{y}'/>")
  }

  drawn
}
