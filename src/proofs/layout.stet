// Why the search's answer serves every column, and why no rival scaffold takes fewer poles.
part of layout

spec fn height_at(towers: Towers, column: Int) -> Int {
  claim result >= 0

  towers.heights.get(column) else 0
}

spec fn Layout.height_at(self, column: Int) -> Int {
  claim result >= 0

  if column > @column { return 0 }
  if column == @column { return @height }
  if @rest is some(rest) { rest.height_at(column) } else { 0 }
}

spec fn is_nearest_taller(needs: Towers, left: Int, column: Int) -> Bool {
  -1 <= left < column
    and (left == -1 or height_at(needs, left) > height_at(needs, column))
    and every each in left + 1..column { height_at(needs, each) <= height_at(needs, column) }
}

spec fn Search.need(self, column: Int) -> Int { height_at(@needs, column) }

spec fn Search.tower_serves(self, column: Int, height: Int, target: Int) -> Bool {
  target - @reach <= column <= target + @reach and height >= @need(target)
}

// The layout has no tower beyond `column`, and serves everything up to the target.
spec fn Search.layout_serves(self, layout: Layout, column: Int, target: Int) -> Bool {
  layout.column <= column and every each in @first..target + 1 {
    any tower in 0..column + 1 { @tower_serves(tower, layout.height_at(tower), each) }
  }
}

// The rival's towers up to `column` serve everything up to the target.
spec fn Search.rival_serves(self, rival: Towers, column: Int, target: Int) -> Bool {
  every each in @first..target + 1 {
    @need(each) == 0
      or any tower in 0..column + 1 { @tower_serves(tower, height_at(rival, tower), each) }
  }
}

spec fn Search.beats(self, poles: Int, rival: Towers, column: Int, target: Int) -> Bool {
  if @rival_serves(rival, column, target) { poles <= poles_up_to(rival, column) }
}

// A rival's tower may be taller than its farthest target needs, and so share more uprights with the
// next one. But it has already paid more for that than it can save.
spec fn Search.beats_at_edge(self, poles: Int, rival: Towers, column: Int, target: Int) -> Bool {
  excess = height_at(rival, column) - @need(target)
  saving = if target == column - @reach { poles_per_side * max(excess, 0) } else { 0 }
  if excess >= 0 or column == @first { @beats(poles + saving, rival, column, target) }
}

spec fn Search.is_best(self, layout: Layout, column: Int, target: Int) -> Bool {
  @layout_serves(layout, column, target)
    and every rival: Towers { @beats(layout.poles, rival, column, target) }
}

spec fn Search.is_best_at_edge(self, layout: Layout, column: Int, target: Int) -> Bool {
  @layout_serves(layout, column, target)
    and layout.height_at(column) >= @need(target)
    and every rival: Towers { @beats_at_edge(layout.poles, rival, column, target) }
}

spec fn Search.is_right_so_far(self, step: Step, column: Int) -> Bool {
  step.from == max(column - @reach, @first) and every at, best in step.bests {
    @is_best(best.overall.value, column, step.from + at)
      and @is_best_at_edge(best.at_edge.value, column, step.from + at)
  }
}

spec fn Search.is_finished(self, step: Step, column: Int) -> Bool {
  if column < @first { return step.bests.size == 0 }
  @is_right_so_far(step, column) and step.from + step.bests.size == min(column + @reach, @last) + 1
}

proof fn one_more_column(towers: Towers, column: Int) {
  require column >= 0

  spec height = height_at(towers, column)
  claim poles_up_to(towers, column) - poles_up_to(towers, column - 1)
    == poles_per_lone_bay * height - poles_per_side * min(height, height_at(towers, column - 1))
}

// If the last tower misses the target, the one that serves it also serves all that the last does.
proof fn Search.last_tower_is_spare(self, rival: Towers, column: Int, target: Int) {
  require @rival_serves(rival, column, target), @first <= target <= column + @reach
  require not @tower_serves(column, height_at(rival, column), target)
  claim @rival_serves(rival, column - 1, target)
}

// Towers beyond the job's last column save nothing, since they can be folded into it one by one.
proof fn Search.nothing_is_saved_beyond(self, poles: Int, rival: Towers, column: Int) {
  require every other: Towers { @beats(poles, other, @last, @last) }
  require @last <= column < rival.heights.size, @rival_serves(rival, column, @last)
  claim poles <= poles_up_to(rival, column)
  decreases column

  if column > @last {
    spec folded = Towers {
      heights: rival.heights.with_item_at(
        column - 1,
        max(rival.heights[column - 1], rival.heights[column]),
      ),
    }

    @nothing_is_saved_beyond(poles, folded, column - 1)
  }
}

proof fn Layout.has_true_count(self, towers: Towers, column: Int) {
  require @column <= column
  require every each in 0..column + 1 { height_at(towers, each) == @height_at(each) }
  claim poles_up_to(towers, column) == @poles
  decreases column + 1

  if column >= 0 {
    if column > @column {
      @has_true_count(towers, column - 1)
    } else if @rest is some(rest) {
      rest.has_true_count(towers, column - 1)
    }
  }
}

proof fn Search.beats_any_scaffold(self, poles: Int, rival: Towers) {
  require every other: Towers { @beats(poles, other, @last, @last) }
  require meets(rival, @needs, @reach)
  claim poles <= poles_standing(rival)

  spec column = max(rival.heights.size - 1, @last)
  prove @rival_serves(rival, column, @last)
  if column > @last { @nothing_is_saved_beyond(poles, rival, column) }
}

// A rival serves `missed` in one of the three ways that the search tries.
proof fn Search.one_of_three_wins(
  self,
  previous: Step,
  step: Step,
  rival: Towers,
  column: Int,
  target: Int,
  poles: Int,
) {
  require @first < column <= @last and @is_finished(previous, column - 1)
  require @is_right_so_far(step, column) and step.from + step.bests.size == target
  require target <= min(column + @reach, @last)

  spec missed = max(@taller[target], step.from - 1)

  require missed >= @first

  spec before = previous.bests[missed - previous.from]
  spec alone = poles_per_lone_bay * @need(target)

  require poles <= before.overall.poles + alone
  require poles <= before.at_edge.poles + alone - poles_per_side * min(@need(target), @need(missed))
  require missed < step.from or poles <= step.bests[missed - step.from].at_edge.poles

  claim @beats_at_edge(poles, rival, column, target)

  if @rival_serves(rival, column, target) and height_at(rival, column) >= @need(target) {
    if not @tower_serves(column, height_at(rival, column), missed) {
      // The rival's last tower doesn't serve `missed`, so those to its left must.
      @last_tower_is_spare(rival, column, missed)
      if height_at(rival, column - 1) < @need(missed) {
        @spare_tower_costs(before.overall.poles, rival, column - 1, missed)
      }
    }
  }
}

// A rival whose last tower misses the target is beaten even without that tower.
proof fn Search.spare_tower_costs(self, poles: Int, rival: Towers, column: Int, target: Int) {
  require every other: Towers { @beats(poles, other, column, target) }
  require @rival_serves(rival, column, target), @first <= target <= column + @reach, column >= 0
  require height_at(rival, column) < @need(target)
  claim poles <= poles_up_to(rival, column - 1)

  spec without = Towers { heights: rival.heights[..min(column, rival.heights.size)] }
  one_more_column(without, column)
}
