// Why the search's answer serves every column, and why no rival scaffold takes fewer poles.
part of layout

spec fn height_at(towers: Towers, column: Int) -> Int {
  claim result >= 0

  towers.heights.get(column) else 0
}

spec fn Layout.height_at(self, column: Int) -> Int {
  claim result >= 0

  if column > @column { return 0 }
  if column == @column { return @height }
  if @rest is some(rest) { rest.height_at(column) } else { 0 }
}

spec fn is_nearest_taller(needs: Towers, left: Int, column: Int) -> Bool {
  -1 <= left < column
    and (left == -1 or height_at(needs, left) > height_at(needs, column))
    and every each in left + 1..column { height_at(needs, each) <= height_at(needs, column) }
}

// A tower further left could move to this column, or else none can stand there.
spec fn is_place_to_begin(pavement: Pavement, first: Int) -> Bool {
  pavement.is_free(first) or every column in 0..first { not pavement.is_free(column) }
}

// The layout leaves the doorways clear, and takes no more than this.
spec fn Layout.is_within(self, poles: Int) -> Bool { not @blocks and @poles <= poles }

spec fn Search.need(self, column: Int) -> Int { height_at(@needs, column) }

spec fn Search.tower_serves(self, column: Int, height: Int, target: Int) -> Bool {
  target - @reach <= column <= target + @reach and height >= @need(target)
}

// The layout has no tower beyond `column`, and serves everything up to the target. If one is in a
// doorway, it says so.
spec fn Search.layout_serves(self, layout: Layout, column: Int, target: Int) -> Bool {
  layout.column <= column
    and (layout.blocks
      or every tower in 0..column + 1 { layout.height_at(tower) == 0 or @pavement.is_free(tower) })
    and every each in @first..target + 1 {
      any tower in 0..column + 1 { @tower_serves(tower, layout.height_at(tower), each) }
    }
}

// The rival's towers up to `column` serve everything up to the target.
spec fn Search.rival_serves(self, rival: Towers, column: Int, target: Int) -> Bool {
  every each in @first..target + 1 {
    @need(each) == 0
      or any tower in 0..column + 1 { @tower_serves(tower, height_at(rival, tower), each) }
  }
}

// None of the rival's towers up to `column` is in a doorway.
spec fn Search.rival_is_clear(self, rival: Towers, column: Int) -> Bool {
  every tower in 0..column + 1 { height_at(rival, tower) == 0 or @pavement.is_free(tower) }
}

spec fn Search.beats(
  self,
  layout: Layout,
  margin: Int,
  rival: Towers,
  column: Int,
  target: Int,
) -> Bool {
  if @rival_serves(rival, column, target) and @rival_is_clear(rival, column) {
    layout.is_within(poles_up_to(rival, column) - margin)
  }
}

// A rival's tower may be taller than its farthest target needs, and so share more uprights with the
// next one. But it has already paid more for that than it can save.
spec fn Search.beats_at_edge(
  self,
  layout: Layout,
  rival: Towers,
  column: Int,
  target: Int,
) -> Bool {
  excess = height_at(rival, column) - @need(target)
  saving = if target == column - @reach { poles_per_side * max(excess, 0) } else { 0 }
  if excess >= 0 or column == @first { @beats(layout, saving, rival, column, target) }
}

spec fn Search.is_best(self, layout: Layout, column: Int, target: Int) -> Bool {
  @layout_serves(layout, column, target)
    and every rival: Towers { @beats(layout, 0, rival, column, target) }
}

spec fn Search.is_best_at_edge(self, layout: Layout, column: Int, target: Int) -> Bool {
  @layout_serves(layout, column, target)
    and layout.height_at(column) >= @need(target)
    and every rival: Towers { @beats_at_edge(layout, rival, column, target) }
}

spec fn Search.is_right_so_far(self, step: Step, column: Int) -> Bool {
  step.from == max(column - @reach, @first) and every at, best in step.bests {
    @is_best(best.overall.value, column, step.from + at)
      and @is_best_at_edge(best.at_edge.value, column, step.from + at)
  }
}

spec fn Search.is_finished(self, step: Step, column: Int) -> Bool {
  if column < @first { return step.bests.size == 0 }
  @is_right_so_far(step, column) and step.from + step.bests.size == min(column + @reach, @last) + 1
}

proof fn one_more_column(towers: Towers, column: Int) {
  require column >= 0

  spec height = height_at(towers, column)
  claim poles_up_to(towers, column) - poles_up_to(towers, column - 1)
    == poles_per_lone_bay * height - poles_per_side * min(height, height_at(towers, column - 1))
}

// If the last tower misses the target, the one that serves it also serves all that the last does.
proof fn Search.last_tower_is_spare(self, rival: Towers, column: Int, target: Int) {
  require @rival_serves(rival, column, target), @first <= target <= column + @reach
  require not @tower_serves(column, height_at(rival, column), target)
  claim @rival_serves(rival, column - 1, target)
}

// Towers beyond the last column that's tried save nothing, since they can be folded into it one by
// one.
proof fn Search.nothing_is_saved_beyond(
  self,
  layout: Layout,
  rival: Towers,
  end: Int,
  column: Int,
) {
  require every other: Towers { @beats(layout, 0, other, end, @last) }
  require @pavement.is_free(end), @last <= end + @reach, @rival_is_clear(rival, end)
  require end <= column < rival.heights.size, @rival_serves(rival, column, @last)
  claim layout.is_within(poles_up_to(rival, column))
  decreases column

  if column > end {
    spec folded = Towers {
      heights: rival.heights.with_item_at(
        column - 1,
        max(rival.heights[column - 1], rival.heights[column]),
      ),
    }

    @nothing_is_saved_beyond(layout, folded, end, column - 1)
  }
}

proof fn Layout.has_true_count(self, towers: Towers, column: Int) {
  require @column <= column
  require every each in 0..column + 1 { height_at(towers, each) == @height_at(each) }
  claim poles_up_to(towers, column) == @poles
  decreases column + 1

  if column >= 0 {
    if column > @column {
      @has_true_count(towers, column - 1)
    } else if @rest is some(rest) {
      rest.has_true_count(towers, column - 1)
    }
  }
}

proof fn Search.beats_any_scaffold(self, layout: Layout, rival: Towers, end: Int) {
  require every other: Towers { @beats(layout, 0, other, end, @last) }
  require 0 <= end <= @last <= end + @reach
  require @pavement.is_free(end)
    or every column in end..@pavement.width() { not @pavement.is_free(column) }
  require meets(rival, @needs, @reach), @pavement.allows(rival)
  claim layout.is_within(poles_standing(rival))

  spec column = if @pavement.is_free(end) { max(rival.heights.size - 1, end) } else { end }
  prove @rival_serves(rival, column, @last)
  if column > end { @nothing_is_saved_beyond(layout, rival, end, column) }
}

// The tallest of towers in every free column would do, so the best layout blocks no doorway.
proof fn some_scaffold_will_do(needs: Towers, reach: Size, pavement: Pavement) {
  require every column, need in needs.heights { need == 0 or pavement.can_reach(column, reach) }
  claim any rival: Towers { meets(rival, needs, reach) and pavement.allows(rival) }

  spec everywhere = Towers {
    heights: pavement.is_doorway.map(is_doorway => Size(if is_doorway { 0 } else { 1 << 56 })),
  }

  prove meets(everywhere, needs, reach) and pavement.allows(everywhere)
}

// A rival serves `missed` in one of the three ways that the search tries.
proof fn Search.one_of_three_wins(
  self,
  previous: Step,
  step: Step,
  rival: Towers,
  column: Int,
  target: Int,
  best: Layout,
) {
  require @first < column <= @last and @is_finished(previous, column - 1)
  require @is_right_so_far(step, column) and step.from + step.bests.size == target
  require target <= min(column + @reach, @last)

  spec missed = max(@taller[target], step.from - 1)

  require missed >= @first

  spec before = previous.bests[missed - previous.from]
  spec alone = poles_per_lone_bay * @need(target)
  spec shared = poles_per_side * min(@need(target), @need(missed))
  spec has_room = @need(target) == 0 or @pavement.is_free(column)

  require if has_room and not before.overall.blocks { best.is_within(before.overall.poles + alone) }
  require if has_room and not before.at_edge.blocks {
    best.is_within(before.at_edge.poles + alone - shared)
  }

  require if step.bests.get(missed - step.from) is some(taller) and not taller.at_edge.blocks {
    best.is_within(taller.at_edge.poles)
  }

  claim @beats_at_edge(best, rival, column, target)

  if @rival_serves(rival, column, target)
      and @rival_is_clear(rival, column)
      and height_at(rival, column) >= @need(target) {
    if not @tower_serves(column, height_at(rival, column), missed) {
      // The rival's last tower doesn't serve `missed`, so those to its left must.
      @last_tower_is_spare(rival, column, missed)
      if height_at(rival, column - 1) < @need(missed) {
        @spare_tower_costs(before.overall.value, rival, column - 1, missed)
      }
    }
  }
}

// A rival whose last tower misses the target is beaten even without that tower.
proof fn Search.spare_tower_costs(self, layout: Layout, rival: Towers, column: Int, target: Int) {
  require every other: Towers { @beats(layout, 0, other, column, target) }
  require @rival_serves(rival, column, target), @first <= target <= column + @reach, column >= 0
  require height_at(rival, column) < @need(target), @rival_is_clear(rival, column)
  claim layout.is_within(poles_up_to(rival, column - 1))

  spec without = Towers { heights: rival.heights[..min(column, rival.heights.size)] }
  one_more_column(without, column)
}
