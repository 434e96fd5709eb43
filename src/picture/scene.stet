// Puts the whole picture together, as an SVG file.
import markup
import unicode
import ../calendar { long_date }
import ../front { Front }
import ../plan { Plan }
import ./building { cell_height, cell_width }
import ./layers { Layer }
import ./rigging
import ./yard

const sprites: Html = embed "sprites.svg"

const page_width = 1200
const street_height = 660
const ground = 610

// The building is scaled to fit this part of the street.
const plot_left = 100
const plot_width = 820
const plot_height = 490
const max_scale = 1.6

pub type Scene {
  name: Text,
  front: Front,
  day_count: Size,
  poster: Size,
  sky: List<Layer>,
  plot: List<Layer>,  // These are in the building's coordinates.
  foreground: List<Layer>,
}

pub fn Scene.new(plan: Plan) -> Scene {
  day_count = plan.days.size
  Scene {
    name: plan.site.name,
    front: plan.site.front,
    day_count,
    poster: plan.busiest_day(),
    sky: List.filled_by(day_count, day => layers.on_day(day, clouds(day))),
    plot: building.draw(plan) + rigging.draw(plan),
    foreground: List.filled_by(day_count, day => {
      layers.on_day(day, "{dateline(plan, day)}{yard.draw(plan, day)}")
    }),
  }
}

pub fn Scene.time_lapse(self) -> Text {
  @compose(stack => layers.animate(stack, @day_count, @poster))
}

fn Scene.compose(self, show: fn([Layer]) -> Html) -> Text {
  width = F64(@front.width * cell_width)
  height = F64(@front.height * cell_height)
  scale = min(max_scale, min(F64(plot_width) / width, F64(plot_height) / height))
  left = F64(plot_left) + (F64(plot_width) - width * scale) / 2.0
  page: Html = """
    <svg xmlns='http://www.w3.org/2000/svg' viewBox='0 0 {page_width} {street_height}' fill='#22303c'>
    <title>{@name}</title>
    {sprites}
    <use href='#street'/>
    {show(@sky)}
    <g transform='translate({left} {ground}) scale({scale})'>{show(@plot)}</g>
    <text x='30' y='48' font-size='{fitted_size(@name, 30, 700)}' font-weight='bold'>{@name}</text>
    {show(@foreground)}
    </svg>

    """
  page.xml()
}

// Shrinks the type if a name would be wider than `room`.
pub fn fitted_size(name: Str, size: Int, room: Int) -> F64 {
  min(F64(size), F64(room) / (0.58 * F64(unicode.display_width(name))))
}

fn dateline(plan: Plan, day: Size) -> Html {
  date = plan.days[day].date
  note = if plan.site.calendar.is_worked(date) { "" } else { "No work today · " }
  """
    <text x='1170' y='46' font-size='24' font-weight='bold' text-anchor='end'>{long_date(date)}</text>
    <text x='1170' y='74' font-size='17' text-anchor='end'>{note}Day {day + 1} of {plan.days.size}</text>
    """
}

// Each cloud drifts at its own speed, and comes round again.
fn clouds(day: Size) -> Html {
  var drawn: Html = ""
  for (start, y, speed) in [(80, 150, 17), (560, 128, 11), (900, 230, 23)] {
    drawn.add("<use href='#cloud' x='{(start + day * speed) % (page_width - 100)}' y='{y}'/>")
  }

  drawn
}
