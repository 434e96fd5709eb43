// The shape of a scaffold, and the poles that it takes from the yard.

// A place on the grid: a wall section, or the bay in front of it. Both numbers count from 0, at the
// left and at the ground.
pub data Cell { column: Size, level: Size }

// Two poles carry a bay's platform and its rail, and a third braces it.
pub const poles_per_bay = 3

// Each side of a bay is a pair of uprights, which it shares with a bay next to it.
pub const poles_per_side = 2

pub const poles_per_lone_bay = poles_per_bay + 2 * poles_per_side

// A set of bays, as the number that are stacked in each column. A bay with nothing beneath it can't
// be written this way.
pub data Towers { heights: List<Size> }

pub fn Towers.bare(width: Size) -> Towers { Towers { heights: List.filled(width, 0) } }

pub fn Towers.columns(self) -> List<Size> { List.filled_by(@heights.size, column => column) }

// Nothing stands beyond either end of the front.
pub fn Towers.height(self, column: Int) -> Size { @heights.get(column) else 0 }

pub fn Towers.has(self, bay: Cell) -> Bool { bay.level < @height(bay.column) }

// No bay stands without support beneath it, all the way to the ground.
pub proof fn bays_are_supported(towers: Towers, bay: Cell, below: Cell) {
  require towers.has(bay), below.column == bay.column, below.level < bay.level
  claim towers.has(below)
}

pub fn Towers.bay_count(self) -> Int { @heights.sum() }

// Counts the bays that are in both.
pub fn Towers.shared_count(self, other: Towers) -> Int {
  claim 0 <= result <= @heights.sum()

  var count = 0
  for column, height in @heights {
    invariant 0 <= count <= @heights[..column].sum()

    count += min(height, other.height(column))
  }

  count
}

pub fn Towers.is_bare(self) -> Bool { @heights.all(height => height == 0) }

pub fn Towers.includes(self, other: Towers) -> Bool {
  claim result == every column, height in other.heights { height <= @height(column) }

  for column, height in other.heights {
    if height > @height(column) { return false }
  }

  true
}

pub fn Towers.union(self, other: Towers) -> Towers {
  require @heights.size == other.heights.size
  claim result.heights.size == @heights.size
  claim result.heights.sum() <= @heights.sum() + other.heights.sum()
  claim every column, height in result.heights {
    height == max(@heights[column], other.heights[column])
  }

  Towers { heights: List.filled_by(@heights.size, at => max(@heights[at], other.heights[at])) }
}

// Lists the bays that `other` lacks, from the left, and in each column from the ground up.
pub fn Towers.bays_not_in(self, other: Towers) -> List<Cell> {
  var bays = List<Cell>()
  for column, height in @heights {
    for level in other.height(column)..height { bays.push(Cell { column, level }) }
  }

  bays
}

// The poles in the columns to the left of `end`, each with the uprights on its left side.
spec fn poles_before(towers: Towers, end: Int) -> Int {
  claim result >= 0

  if end <= 0 { return 0 }
  here = towers.heights.get(end - 1) else 0
  left = towers.heights.get(end - 2) else 0
  poles_before(towers, end - 1) + poles_per_bay * here + poles_per_side * max(left, here)
}

// What you'd find by counting the poles that stand. The extra column has the rightmost uprights.
pub spec fn poles_standing(towers: Towers) -> Int { poles_before(towers, towers.heights.size + 1) }

// The poles that would be left standing if every bay to the right of `column` were struck.
pub spec fn poles_up_to(towers: Towers, column: Int) -> Int {
  poles_before(towers, column + 1) + poles_per_side * (towers.heights.get(column) else 0)
}

pub proof fn poles_go_with_bays(towers: Towers) {
  claim towers.heights.sum() <= poles_standing(towers) <= poles_per_lone_bay * towers.heights.sum()

  prove every end in 0..towers.heights.size + 1 {
    towers.heights[..end].sum() <= poles_before(towers, end)
      and poles_up_to(towers, end - 1) <= poles_per_lone_bay * towers.heights[..end].sum()
  }
}

pub fn Towers.poles(self) -> Int {
  claim result == poles_standing(self)

  var poles = 0
  for column in 0..@heights.size + 1 {
    invariant poles == poles_before(self, column)

    proof counts_up(self, column + 1, @heights.size + 1)
    here = @height(column)
    poles += poles_per_bay * here + poles_per_side * max(@height(column - 1), here)
  }

  poles
}

// The poles that a tower adds at the end of a scaffold, next to one that's `beside` bays tall.
pub fn poles_for_tower(height: Size, beside: Size) -> Int {
  poles_per_lone_bay * height - poles_per_side * min(height, beside)
}

// The poles that only this bay uses, given the bays next to it.
fn Towers.own_poles(self, bay: Cell) -> Int {
  left = if @height(bay.column - 1) > bay.level { 0 } else { poles_per_side }
  right = if @height(bay.column + 1) > bay.level { 0 } else { poles_per_side }
  left + poles_per_bay + right
}

pub type Scaffold { pub readonly stock: Size, pub readonly yard: Size, pub readonly towers: Towers }
  claim poles_standing(@towers) + @yard == @stock

pub fn Scaffold.new(width: Size, stock: Size) -> Scaffold {
  claim result.stock == stock and result.towers.is_bare()

  towers = Towers.bare(width)
  Scaffold { stock, yard: stock, towers }
}

pub spec fn Scaffold.can_grow_to(self, goal: Towers) -> Bool {
  goal.heights.size == @towers.heights.size
    and goal.includes(@towers)
    and poles_standing(goal) <= @stock
}

// Adds a bay to the top of a column. Returns false if the yard has too few poles for it.
pub fn Scaffold.raise(edit self, column: Size) -> Bool {
  require column < @towers.heights.size
  claim @stock == old @stock
  claim @towers.heights == (old @towers.heights).with_item_at(
    column,
    old @towers.heights[column] + if result { 1 } else { 0 },
  )

  // The yard has enough for any scaffold that's within the stock.
  claim every goal: Towers {
    if (old self).can_grow_to(goal) and goal.heights[column] > old @towers.heights[column] {
      result
    }
  }

  poles = @towers.own_poles(Cell { column, level: @towers.heights[column] })

  // A goal that has this bay has all its poles, and they aren't standing yet.
  prove every goal: Towers {
    if @can_grow_to(goal) and goal.heights[column] > @towers.heights[column] { poles <= @yard }
  }

  if poles > @yard { return false }
  spec before = @towers
  @towers.heights[column] += 1
  @yard -= poles
  proof one_more_bay(before, @towers, column, @towers.heights.size + 1)
  true
}

// Takes the top bay off a column.
pub fn Scaffold.strike(edit self, column: Size) {
  require column < @towers.heights.size, @towers.heights[column] > 0
  claim @stock == old @stock
  claim @towers.heights
    == (old @towers.heights).with_item_at(column, old @towers.heights[column] - 1)

  @towers.heights[column] -= 1
  @yard += @towers.own_poles(Cell { column, level: @towers.heights[column] })
}

// A new bay changes the count in its own column, and in the next, which has its right uprights.
proof fn one_more_bay(low: Towers, high: Towers, column: Size, end: Int) {
  require column < low.heights.size
  require high.heights == low.heights.with_item_at(column, low.heights[column] + 1)

  spec level = low.heights[column]
  spec left = if low.height(column - 1) > level { 0 } else { poles_per_side }
  spec right = if low.height(column + 1) > level { 0 } else { poles_per_side }
  claim poles_before(high, end) - poles_before(low, end)
    == (if end > column { poles_per_bay + left } else { 0 })
      + (if end > column + 1 { right } else { 0 })

  if end > 0 { one_more_bay(low, high, column, end - 1) }
}

proof fn counts_up(towers: Towers, end: Int, further: Int) {
  require end <= further
  decreases further - end
  claim poles_before(towers, end) <= poles_before(towers, further)

  if end < further { counts_up(towers, end, further - 1) }
}
