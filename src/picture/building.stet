// Draws the front as it's repaired. The origin is its bottom left corner.
import colors { Color }
import markup
import ../front { Front, Kind }
import ../plan { Plan }
import ../scaffold { Cell }
import ./layers { Layer }

// The shapes in sprites.svg are drawn for cells of this size.
pub const cell_width = 64
pub const cell_height = 72

pub fn x_of(cell: Cell) -> Int { cell.column * cell_width }

pub fn y_of(cell: Cell) -> Int { -(cell.level + 1) * cell_height }

data Look { paint: Color, trim: Color, is_worn: Bool }

fn original_look(kind: Kind) -> Look {
  paint = if kind is :roof { colors.rgb(112, 110, 108) } else { colors.rgb(176, 108, 82) }
  Look { paint, trim: colors.rgb(196, 186, 164), is_worn: true }
}

// A job finishes a section.
data Repair { day: Size, job: Size }

pub fn draw(plan: Plan) -> List<Layer> {
  var repairs = Map<Cell, List<Repair>>()
  for id, stage in plan.site.stages {
    for at, section in stage.access.sections {
      repairs.get_or_insert(section, [])
        .push(Repair { day: plan.finish_day(id, at), job: stage.job })
    }
  }

  front = plan.site.front
  var drawn = List<Layer>()
  for cell, kind in front.sections {
    var look = original_look(kind), since: Size = 0
    for repair in repairs.get_or_insert(cell, []).sorted_by(each => each.day) {
      if repair.day > since {
        drawn.push(layers.between(since, repair.day - 1, draw_section(front, cell, kind, look)))
      }

      job = plan.site.jobs[repair.job]
      look = Look {
        paint: job.paint else look.paint,
        trim: job.trim else look.trim,
        is_worn: false,
      }

      since = repair.day
    }

    drawn.push(layers.between(since, plan.days.size - 1, draw_section(front, cell, kind, look)))
  }

  drawn
}

// The outline of a section's masonry or tiles.
type Outline = block | stack | pitch | left_hip | right_hip | peak

// A roof slopes down toward the open air, unless something stands on it.
fn outline_of(front: Front, cell: Cell, kind: Kind) -> Outline {
  if kind is :chimney { return :stack }
  if kind is not :roof { return :block }
  if front.sections.has(Cell { ..cell, level: cell.level + 1 }) { return :pitch }
  has_left = cell.column > 0 and front.sections.has(Cell { ..cell, column: cell.column - 1 })
  has_right = front.sections.has(Cell { ..cell, column: cell.column + 1 })
  match (has_left, has_right) {
    (true, true) => :pitch
    (false, true) => :left_hip
    (true, false) => :right_hip
    (false, false) => :peak
  }
}

fn draw_section(front: Front, cell: Cell, kind: Kind, look: Look) -> Html {
  outline = outline_of(front, cell, kind)
  texture = if kind is :roof { "tiles" } else { "bricks" }
  var wear: Html = ""
  if look.is_worn {
    wear.add("<use href='#{outline}' fill='#33302a' opacity='.3'/>")
    if outline is :block {
      wear.add("<use href='#damage{(cell.column * 2 + cell.level) % 3}'/>")
    }
  }

  """
    <g transform='translate({x_of(cell)} {y_of(cell)})'><use href='#{outline}' fill='{look.paint}'/>
    <use href='#{outline}' class='{texture}'/><use href='#{kind}' fill='{look.trim}'/>{wear}</g>
    """
}
