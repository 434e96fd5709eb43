// Draws the rack of spare poles, and whoever is out on the pavement.
import markup
import ../plan { Plan }

// The rack in sprites.svg holds a square of pole ends.
const rack_left = 990
const rack_bottom = 600
const rack_side = 16
const pole_size = 10

pub fn draw(plan: Plan, at: Size) -> Html {
  day = plan.days[at]
  var drawn = pile(day.evening.yard, plan.site.stock)
  drawn.add("""
    <text x='1070' y='392' font-size='17' font-weight='bold' text-anchor='middle'>{day.evening.yard} in the yard</text>
    <text x='1070' y='413' font-size='15' text-anchor='middle'>{day.evening.towers.poles()} standing</text>
    """)
  stride = at % 3 * 22
  if not day.raised().is_empty() {
    drawn.add("<use href='#carrying_out' x='{820 - stride}' y='632'/>")
  }

  if not day.struck().is_empty() {
    drawn.add("<use href='#carrying_back' x='{940 + stride}' y='624'/>")
  }

  if not plan.site.calendar.is_worked(day.date) {
    drawn.add("<use href='#neighbor' x='{120 + at * 170 % 760}' y='630'/>")
  }

  drawn
}

// If the stock wouldn't fit the rack, each pole end stands for several poles.
fn pile(poles: Size, stock: Size) -> Html {
  ends = poles.ceil_div(stock.ceil_div(rack_side * rack_side))
  top = rack_bottom - ends / rack_side * pole_size
  """
    <rect class='poles' x='{rack_left}' y='{top}' width='{rack_side * pole_size}' height='{rack_bottom - top}'/>
    <rect class='poles' x='{rack_left}' y='{top - pole_size}' width='{ends % rack_side * pole_size}' height='{pole_size}'/>
    """
}

test "the pile has an end for each pole, until the stock outgrows the rack" {
  expect pile(35, 256).xml().contains("y='580' width='160' height='20'")
  expect pile(35, 256).xml().contains("y='570' width='30'")
  expect pile(2560, 2560).xml() == pile(256, 256).xml()
}
