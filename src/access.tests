import ./helpers { site_file }
import ./site as sites

fn heights(
  width: Size,
  sections: [(Size, Size)],
  reach: Size,
  doorways: [Size] = [],
) -> List<Size> {
  cells = sections.map(((column, level)) => Cell { column, level })
  Access.new(Pavement.new(width, doorways), cells, reach).bays.heights
}

test "a high section gets a platform and every bay under it" {
  expect heights(3, [(1, 3)], 0) == [0, 4, 0]
  expect heights(3, [(0, 0), (2, 1), (0, 2)], 0) == [3, 0, 2]
}

test "a longer reach needs fewer towers" {
  gutter: List<(Size, Size)> = List.filled_by(7, column => (column, 1))
  expect heights(7, gutter, 0) == [2, 2, 2, 2, 2, 2, 2]
  expect heights(7, gutter, 1) == [0, 2, 0, 0, 2, 2, 0]
  expect heights(7, gutter, 3) == [0, 0, 0, 2, 0, 0, 0]
}

test "a tall tower serves the low sections beside it" {
  expect heights(3, [(0, 0), (1, 2)], 1) == [0, 3, 0]
}

test "a tower may rise in front of open air" { expect heights(3, [(0, 1), (2, 1)], 1) == [0, 2, 0] }

test "no tower stands beyond the job, however long the reach" {
  expect heights(5, [(1, 0), (2, 0)], 1 << 56) == [0, 0, 1, 0, 0]
}

test "a section is worked from the nearest platform on its level" {
  towers = Towers { heights: [2, 0, 1, 2] }
  expect platform_for(towers, Cell { column: 2, level: 1 }, 2) == Cell { column: 3, level: 1 }
  expect platform_for(towers, Cell { column: 2, level: 1 }, 0) is none
}

test "of two layouts with equally few poles, the one with fewer bays is taken" {
  expect Towers { heights: [0, 7, 0, 0, 7, 0] }.poles() == 98
  expect Towers { heights: [0, 7, 7, 0, 0, 2] }.poles() == 98
  expect heights(6, [(0, 6), (3, 6), (5, 1)], 1) == [0, 7, 0, 0, 7, 0]
}

test "towers stand aside for a doorway, even for work high above it" {
  expect heights(3, [(0, 0), (1, 0), (2, 0)], 1, doorways: [1]) == [1, 0, 1]
  expect heights(3, [(0, 0), (1, 3), (2, 0)], 1, doorways: [1]) == [1, 0, 4]
  expect heights(3, [(0, 3), (1, 3), (2, 0)], 1, doorways: [1]) == [4, 0, 1]
}

test "a tower stands beyond the job only if none of the job's own columns will do" {
  expect heights(5, [(1, 0), (2, 0)], 2, doorways: [2]) == [0, 1, 0, 0, 0]
  expect heights(5, [(2, 0), (3, 0)], 2, doorways: [2]) == [0, 0, 0, 1, 0]
  expect heights(5, [(1, 0), (3, 0)], 1, doorways: [2, 3]) == [0, 1, 0, 0, 1]
  expect heights(5, [(1, 0), (3, 0)], 1, doorways: [1, 2]) == [1, 0, 0, 1, 0]
}

test "work on a doorway is done from the nearest free column, the right one on a tie" {
  expect heights(5, [(2, 1)], 1 << 56, doorways: [2]) == [0, 0, 0, 2, 0]
  expect heights(5, [(2, 1)], 1, doorways: [2, 3]) == [0, 2, 0, 0, 0]
  expect heights(5, [(4, 1)], 3, doorways: [4]) == [0, 0, 0, 2, 0]
}

// The heights and the poles of a site's only job.
fn only_layout(front: [Str], poles: Int, members: Str) -> (List<Size>, Int) {
  site = sites.parse(site_file([`"name": "a", "days": 2, ` + members], front, poles))
  bays = site.jobs[0].access.bays
  (bays.heights, bays.poles())
}

test "a job's towers stand where they take the fewest poles" {
  alder_street = [
    ".C..........",
    "^^^^^^......",
    "WW#WWW....C.",
    "WW#WWW^^^^^^",
    "WW#WWWW#WW#W",
    "SSDSSSW#DW#W",
  ]
  expect only_layout([".#.", "###", "###"], 100, `"reach": 1`) == ([0, 3, 0], 21)
  expect only_layout(alder_street, 126, `"reach": 1`) == ([0, 6, 0, 0, 5, 0, 0, 3, 0, 0, 4, 0], 126)
  expect only_layout(alder_street, 190, `"columns": [8, 12], "reach": 2`)
    == ([0, 0, 0, 0, 0, 0, 0, 0, 0, 4, 0, 0], 28)
}

test "towers stand together to share uprights, and a tie goes to the right" {
  expect only_layout(["W##W", "WD#W"], 24, `"reach": 1`) == ([0, 2, 2, 0], 24)
  expect only_layout(["W#W#W#W", "W#WDW#W"], 100, `"reach": 1`) == ([0, 2, 0, 0, 2, 2, 0], 38)
}

// Lists the columns where NOTES.md lets a job's towers stand.
fn places_for(width: Size, columns: [Size], reach: Size, doorways: [Size]) -> List<Size> {
  (some(left), some(right)) = (columns.min(), columns.max()) else return []
  free = Towers.bare(width).columns().filter(at => not doorways.has(at))
  own = free.filter(at => left <= at <= right)
  var places = copy own
  if own.all(at => at - left > reach) { places.extend(free.filter(at => at < left).last_items(1)) }
  if own.all(at => right - at > reach) {
    places.extend(free.filter(at => at > right).first_items(1))
  }

  places
}

// Tries every layout in those places whose towers end on the floor of some section. Any other tower
// has a top bay that serves nothing.
fn best_of_all_layouts(
  width: Size,
  sections: [(Size, Size)],
  reach: Size,
  doorways: [Size] = [],
) -> List<Size> {
  places = places_for(width, sections.map(((column, _)) => column), reach, doorways)
  tops = Set.of(sections.map(((_, level)) => Size(level + 1)))
  var layouts: List<List<Size>> = [[]]
  for at in 0..width {
    var choices: List<Size> = [0]
    if places.has(at) { choices.extend(tops.keys()) }
    layouts = layouts.flat_map(start => choices.map(height => start + [height]))
  }

  layouts.retain(layout => sections.all(((column, level)) => {
    layout[max(column - reach, 0)..min(column + reach + 1, width)].any(height => height > level)
  }))

  layouts.min_by(layout => {
    (Towers { heights: layout }.poles(), layout.sum(), layout.reversed().map(height => -height))
  }) else panic("a tower in every place would do")
}

type Column = Int where 0 <= it < 7
type Level = Int where 0 <= it < 12
type Choice = Int where 0 <= it < 3

// The sections share three levels, so that ties are common.
test "any job gets the best of all layouts" (levels: [Level; 3], places: [(Column, Choice)]) {
  sections: List<(Size, Size)> = places.map(((column, at)) => (column, levels[at]))
  for reach in [0, 1, 2, 3, 7] {
    expect heights(7, sections, reach) == best_of_all_layouts(7, sections, reach)
  }
}

test "any job gets the best of all layouts that leave the doorways clear" (
  levels: [Level; 3],
  places: [(Column, Choice)],
  is_doorway: [Bool; 7],
) {
  columns = Towers.bare(7).columns()
  doorways = columns.filter(at => is_doorway[at])
  for reach in [0, 1, 2, 3, 7] {
    sections: List<(Size, Size)> = places
      .filter(
        ((column, _)) => columns.any(at => not is_doorway[at] and (at - column).abs() <= reach)
      )
      .map(((column, at)) => (column, levels[at]))
    expect heights(7, sections, reach, doorways)
      == best_of_all_layouts(7, sections, reach, doorways)
  }
}
