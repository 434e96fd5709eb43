// Finds the towers that serve a job with the fewest poles.
//
// A tower that's worth having serves a run of columns that no other does, and is just tall enough
// for them. So the best layout is its rightmost tower added to a best layout for the columns before
// that tower's run. The search builds those up, allowing towers in one more column at each step.
import ./pavement { Pavement }
import ./scaffold {
  Towers, poles_for_tower, poles_per_lone_bay, poles_per_side, poles_standing, poles_up_to,
}

part proofs/layout

// Each column of `needs` has a tower at least that tall within reach.
pub spec fn meets(towers: Towers, needs: Towers, reach: Int) -> Bool {
  every target, need in needs.heights {
    need == 0 or any column, height in towers.heights {
      target - reach <= column <= target + reach and height >= need
    }
  }
}

// Ties go to the layout with fewer bays, and then to the one that's taller in the rightmost column
// where they differ.
pub fn cheapest(needs: Towers, reach: Size, pavement: Pavement) -> Towers {
  require pavement.width() == needs.heights.size
  proved require every column, need in needs.heights {
    need == 0 or pavement.can_reach(column, reach)
  }

  claim result.heights.size == needs.heights.size and meets(result, needs, reach)
  claim pavement.allows(result)
  claim every rival: Towers {
    if meets(rival, needs, reach) and pavement.allows(rival) {
      poles_standing(result) <= poles_standing(rival)
    }
  }

  left = needs.heights.find_where(height => height > 0) else return needs
  right = needs.heights.find_last_where(height => height > 0) else return needs
  first = pavement.free_to_left(left) else left
  end = last_place(pavement, left, right, reach)
  last = max(right, end)
  search = Search.new(needs, reach, pavement, first, last)
  var step = Step { from: first, bests: [] }
  for column in first..end + 1 {
    // No scaffold in the columns so far beats the layouts that have been kept.
    invariant search.is_finished(step, column - 1)

    step = search.next_step(step, column)
  }

  best = step.best_for(last).overall
  towers = best.towers(needs.heights.size)
  prove search.is_best(best.value, end, last)
  proof best.has_true_count(towers, towers.heights.size - 1)
  prove every rival: Towers {
    if meets(rival, needs, reach) and pavement.allows(rival) {
      best.is_within(poles_standing(rival))
    }
  } by {
    search.beats_any_scaffold(best.value, rival, end)
  }

  proof some_scaffold_will_do(needs, reach, pavement)

  towers
}

// The rightmost column to try, for work that lies between `left` and `right`. Ties go to the right,
// so a column beyond the work is tried only if none of its own will do.
fn last_place(pavement: Pavement, left: Size, right: Size, reach: Size) -> Size {
  require left <= right < pavement.width()
  claim max(left, right - reach) <= result < pavement.width()
  claim pavement.is_free(result)
    or every column in result..pavement.width() { not pavement.is_free(column) }

  if pavement.free_to_left(right) is some(own) and own >= max(left, right - reach) { return own }
  pavement.free_to_right(right) else right
}

// A layout's rightmost tower, with those to its left, which it shares with many other layouts.
type Layout {
  column: Int,
  height: Size,
  rest: Frozen<Layout>?,
  // One of its towers is in a doorway. It's kept only until a column to its right offers a way
  // round.
  blocks: Bool,
  poles: Int,
  bays: Int,
}
  claim if @rest is some(rest) {
    -1 <= rest.column < @column
      and @poles
        == rest.poles
          + poles_per_lone_bay * @height
          - poles_per_side * min(@height, if rest.column == @column - 1 { rest.height } else { 0 })
  } else {
    @column == -1 and @height == 0 and @poles == 0
  }

fn Layout.bare() -> Frozen<Layout> {
  Frozen.of(Layout { column: -1, height: 0, rest: none, blocks: false, poles: 0, bays: 0 })
}

fn Search.add_tower(self, rest: Frozen<Layout>, column: Size, height: Size) -> Frozen<Layout> {
  require rest.column < column
  claim result.column <= column
  claim result.blocks == (rest.blocks or height > 0 and not @pavement.is_free(column))
  claim every each in 0..column + 1 {
    result.height_at(each) == if each == column { height } else { rest.height_at(each) }
  }

  if height == 0 { return rest }
  beside = if rest.column == column - 1 { rest.height } else { 0 }
  poles = rest.poles + poles_for_tower(height, beside)
  blocks = rest.blocks or @pavement.is_doorway[column]
  Frozen.of(Layout { column, height, rest, blocks, poles, bays: rest.bays + height })
}

fn Layout.towers(self, width: Size) -> Towers {
  require @column < width
  claim result.heights.size == width
  claim every column, height in result.heights { height == @height_at(column) }

  var towers = Towers.bare(width), layout = Frozen.of(self)
  while layout.rest is some(rest) {
    invariant every column, height in towers.heights {
      height + layout.height_at(column) == @height_at(column)
        and (column > layout.column or height == 0)
    }

    towers.heights[layout.column] = layout.height
    layout = rest
  }

  towers
}

// `rightmost` wins a tie, so it must be the one that's taller on the right.
fn better(take rightmost: Frozen<Layout>, take other: Frozen<Layout>) -> Frozen<Layout> {
  if other.cost() < rightmost.cost() { other } else { rightmost }
}

fn Layout.cost(self) -> (Bool, Int, Int) { (@blocks, @poles, @bays) }

// The best layouts that serve a target column and all those to its left.
data Best {
  overall: Frozen<Layout>,
  // This serves the target from the step's own column. Even if it takes more poles, it may win at
  // the next step, by sharing its uprights.
  at_edge: Frozen<Layout>,
}

// What can be done with no tower beyond some column, for each target within that column's reach.
data Step { from: Size, bests: List<Best> }

fn Step.has(self, target: Int) -> Bool { @from <= target < @from + @bests.size }

fn Step.best_for(self, target: Int) -> read Best { @bests[target - @from] }

type Search {
  needs: Towers,
  reach: Size,
  pavement: Pavement,
  first: Size,
  last: Size,
  // For each column, this is the nearest to its left that needs a taller tower, or else -1.
  taller: List<Int>,
}
  claim @first <= @last < @needs.heights.size and @taller.size == @needs.heights.size
  claim @pavement.width() == @needs.heights.size and is_place_to_begin(@pavement, @first)
  claim every column, left in @taller { is_nearest_taller(@needs, left, column) }

fn Search.new(needs: Towers, reach: Size, pavement: Pavement, first: Size, last: Size) -> Search {
  require first <= last < needs.heights.size and pavement.width() == needs.heights.size
  proved require is_place_to_begin(pavement, first)
  claim result.needs == needs
    and result.reach == reach
    and result.pavement == pavement
    and result.first == first
    and result.last == last

  var taller = List<Int>()
  for column, height in needs.heights {
    invariant taller.size == column
      and every each, found in taller { is_nearest_taller(needs, found, each) }

    var left = column - 1
    while left >= 0 and needs.heights[left] <= height { left = taller[left] }

    taller.push(left)
  }

  Search { needs, reach, pavement, first, last, taller }
}

fn Search.next_step(self, previous: Step, column: Size) -> Step {
  proved require @first <= column <= @last and @is_finished(previous, column - 1)
  claim @is_finished(result, column)

  var step = Step { from: max(column - @reach, @first), bests: [] }
  for target in step.from..min(column + @reach, @last) + 1 {
    invariant @is_right_so_far(step, column) and step.from + step.bests.size == target

    at_edge = @best_at_edge(previous, step, column, target)
    overall = if previous.has(target) {
      better(at_edge, previous.best_for(target).overall)
    } else {
      at_edge
    }

    prove every rival: Towers { @beats(overall.value, 0, rival, column, target) } by {
      if @rival_serves(rival, column, target) and height_at(rival, column) < @need(target) {
        @last_tower_is_spare(rival, column, target)
      }
    }

    step.bests.push(Best { overall, at_edge })
  }

  step
}

// `step` has the targets to the left of this one.
fn Search.best_at_edge(
  self,
  previous: Step,
  step: Step,
  column: Size,
  target: Size,
) -> Frozen<Layout> {
  proved require @first <= column <= @last and @is_finished(previous, column - 1)
  proved require @is_right_so_far(step, column) and step.from + step.bests.size == target
  proved require target <= min(column + @reach, @last)
  claim @is_best_at_edge(result.value, column, target)

  // The lowest tower that serves the target also serves all the columns between it and `missed`.
  height = @needs.heights[target]
  missed = max(@taller[target], step.from - 1)
  if missed < @first { return @add_tower(Layout.bare(), column, height) }
  if column == @first { return step.best_for(missed).at_edge }

  // `missed` is served by the tower next door, by one further off, or by making this one taller.
  var best = better(
    @add_tower(previous.best_for(missed).at_edge, column, height),
    @add_tower(previous.best_for(missed).overall, column, height),
  )
  if step.has(missed) { best = better(step.best_for(missed).at_edge, best) }
  prove every rival: Towers { @beats_at_edge(best.value, rival, column, target) } by {
    @one_of_three_wins(previous, step, rival, column, target, best.value)
  }

  best
}
