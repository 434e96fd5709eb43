// Draws the scaffold and the people on it, in the building's coordinates.
import markup
import ../access { platform_for }
import ../plan { Plan }
import ../scaffold { Cell }
import ./building { x_of, y_of }
import ./layers { Layer }

const job_colors: List<Text> = [
  "#e4572e", "#2e86c1", "#8e5bb5", "#1fa187", "#d6478b", "#7a9a1e", "#c78a12", "#4b5fd6",
]

pub fn job_color(id: Size) -> Text { job_colors[id % job_colors.size] }

// Each frame shows the bays that stand at the end of its day.
pub fn draw(plan: Plan) -> List<Layer> {
  var drawn = List<Layer>(), raised_on = Map<Cell, Size>()
  for at, day in plan.days {
    for bay in day.raised() { raised_on[bay] = at }
    for bay in day.struck() {
      first = raised_on.get(bay) else panic("a bay is raised before it's struck")
      drawn.push(layers.between(first, at - 1, draw_bay(bay)))
    }
  }

  for at, day in plan.days {
    var activity = day.struck().map(bay => sprite(:struck, bay))
    for bay in day.raised() { activity.push(sprite(:raised, bay)) }
    for id in day.working { activity.push(draw_workers(plan, id, at)) }
    if not activity.is_empty() { drawn.push(layers.on_day(at, "{activity}")) }
  }

  drawn
}

// These are drawn in sprites.svg.
type Sprite = bay | brace_up | brace_down | base_plates | raised | struck | worker

fn sprite(name: Sprite, cell: Cell) -> Html {
  "<use href='#{name}' x='{x_of(cell)}' y='{y_of(cell)}'/>"
}

// The braces zigzag up each tower.
fn draw_bay(bay: Cell) -> Html {
  var drawn = sprite(if (bay.column + bay.level) % 2 == 0 { :brace_up } else { :brace_down }, bay)
  drawn.add(sprite(:bay, bay))
  if bay.level == 0 { drawn.add(sprite(:base_plates, bay)) }
  drawn
}

// Puts someone at the first and the last of the day's sections.
fn draw_workers(plan: Plan, id: Size, day: Size) -> Html {
  stage = plan.site.stages[id]
  sections = plan.sections_worked(id, day)
  var platforms = List<Cell>()
  for section in [sections[0], sections[sections.size - 1]] {
    platform = platform_for(stage.access.bays, section, stage.access.reach)
      else panic("every section has a platform")
    _ = platforms.push_unique(platform)
  }

  "<g fill='{job_color(stage.job)}'>{platforms.map(platform => sprite(:worker, platform))}</g>"
}
