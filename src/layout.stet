// Finds the towers that serve a job with the fewest poles.
//
// A tower that's worth having serves a run of columns that no other does, and is just tall enough
// for them. So the best layout is its rightmost tower added to a best layout for the columns before
// that tower's run. The search builds those up, allowing towers in one more column at each step.
import ./scaffold { Towers, poles_for_tower }

// Each column of `needs` must have a tower at least that tall within `reach`. Ties go to the layout
// with fewer bays, and then to the one that's taller in the rightmost column where they differ.
pub fn cheapest(needs: Towers, reach: Size) -> Towers {
  first = needs.heights.find_where(height => height > 0) else return needs
  last = needs.heights.find_last_where(height => height > 0) else return needs
  search = Search.new(needs, reach, first, last)
  var step = Step { from: first, bests: [] }
  for column in first..last + 1 { step = search.next_step(step, column) }
  step.best_for(last).overall.towers(needs.heights.size)
}

// A layout's rightmost tower, with those to its left, which it shares with many other layouts.
type Layout { column: Int, height: Size, rest: Frozen<Layout>?, poles: Int, bays: Int }

fn Layout.bare() -> Frozen<Layout> {
  Frozen.of(Layout { column: -1, height: 0, rest: none, poles: 0, bays: 0 })
}

fn add_tower(rest: Frozen<Layout>, column: Size, height: Size) -> Frozen<Layout> {
  if height == 0 { return rest }
  beside = if rest.column == column - 1 { rest.height } else { 0 }
  poles = rest.poles + poles_for_tower(height, beside)
  Frozen.of(Layout { column, height, rest, poles, bays: rest.bays + height })
}

fn Layout.towers(self, width: Size) -> Towers {
  var towers = Towers.bare(width), layout = Frozen.of(self)
  while layout.rest is some(rest) {
    towers.heights[layout.column] = layout.height
    layout = rest
  }

  towers
}

// `rightmost` wins a tie, so it must be the one that's taller on the right.
fn better(take rightmost: Frozen<Layout>, take other: Frozen<Layout>) -> Frozen<Layout> {
  if (other.poles, other.bays) < (rightmost.poles, rightmost.bays) { other } else { rightmost }
}

// The best layouts that serve a target column and all those to its left.
data Best {
  overall: Frozen<Layout>,
  // This serves the target from the step's own column. Even if it takes more poles, it may win at
  // the next step, by sharing its uprights.
  at_edge: Frozen<Layout>,
}

// What can be done with no tower beyond some column, for each target within that column's reach.
data Step { from: Size, bests: List<Best> }

fn Step.has(self, target: Int) -> Bool { @from <= target < @from + @bests.size }

fn Step.best_for(self, target: Int) -> read Best { @bests[target - @from] }

type Search {
  needs: Towers,
  reach: Size,
  first: Size,
  last: Size,
  // For each column, this is the nearest to its left that needs a taller tower, or else -1.
  taller: List<Int>,
}

fn Search.new(needs: Towers, reach: Size, first: Size, last: Size) -> Search {
  var taller = List<Int>()
  for column, height in needs.heights {
    var left = column - 1
    while left >= 0 and needs.heights[left] <= height { left = taller[left] }
    taller.push(left)
  }

  Search { needs, reach, first, last, taller }
}

fn Search.next_step(self, previous: Step, column: Size) -> Step {
  var step = Step { from: max(column - @reach, @first), bests: [] }
  for target in step.from..min(column + @reach, @last) + 1 {
    at_edge = @best_at_edge(previous, step, column, target)
    overall = if previous.has(target) {
      better(at_edge, previous.best_for(target).overall)
    } else {
      at_edge
    }

    step.bests.push(Best { overall, at_edge })
  }

  step
}

// `step` has the targets to the left of this one.
fn Search.best_at_edge(
  self,
  previous: Step,
  step: Step,
  column: Size,
  target: Size,
) -> Frozen<Layout> {
  // The lowest tower that serves the target also serves all the columns back to `missed`.
  height = @needs.heights[target]
  missed = max(@taller[target], step.from - 1)
  if missed < @first { return add_tower(Layout.bare(), column, height) }
  if column == @first { return step.best_for(missed).at_edge }

  // That one is served by the tower next door, by one further off, or by making this one taller.
  lowest = better(
    add_tower(previous.best_for(missed).at_edge, column, height),
    add_tower(previous.best_for(missed).overall, column, height),
  )
  if step.has(missed) { better(step.best_for(missed).at_edge, lowest) } else { lowest }
}
