// A day's work for the scaffold crew.
import time { Date }
import ./scaffold { Cell, Scaffold, Towers, poles_standing }

pub data Orders {
  booked: List<Towers>,  // These are raised in order, and never struck.
  wanted_soon: Towers,   // These are struck only if their poles are needed.
}

// The bays raised plus the bays struck, in the columns to the left of `end`.
spec fn moves_before(from: Towers, to: Towers, end: Int) -> Int {
  if end <= 0 { return 0 }
  change = (to.heights.get(end - 1) else 0) - (from.heights.get(end - 1) else 0)
  moves_before(from, to, end - 1) + max(change, -change)
}

pub spec fn bays_moved(from: Towers, to: Towers) -> Int {
  moves_before(from, to, from.heights.size)
}

// Each column has moved, if at all, toward the tallest tower that's booked there, and not past it.
pub spec fn Orders.lead(self, from: Towers, to: Towers) -> Bool {
  to.heights.size == from.heights.size and every column, height in to.heights {
    (if height > from.heights[column] {
      any bays in @booked { height <= bays.height(column) }
    })
      and if height < from.heights[column] {
        every bays in @booked { height >= bays.height(column) }
      }
  }
}

// There are bays to raise, within a stock that has room for all that's booked, or else only bays to
// clear away.
pub spec fn Orders.give_work(self, scaffold: Scaffold) -> Bool {
  if @booked.is_empty() {
    return @wanted_soon.is_bare() and not scaffold.towers.is_bare()
  }

  (any bays in @booked { not scaffold.towers.includes(bays) }) and any whole: Towers {
    whole.heights.size == scaffold.towers.heights.size
      and poles_standing(whole) <= scaffold.stock
      and every bays in @booked { whole.includes(bays) }
  }
}

// Every bay that was struck goes before every bay that's left standing and isn't booked.
pub spec fn Orders.are_struck_in_order(self, last_work: [Date], from: Towers, to: Towers) -> Bool {
  every struck: Cell {
    every kept: Cell {
      if from.has(struck)
          and not to.has(struck)
          and to.has(kept)
          and every bays in @booked { not bays.has(kept) } {
        @goes_before(last_work, struck, kept)
      }
    }
  }
}

spec fn Orders.goes_before(self, last_work: [Date], bay: Cell, other: Cell) -> Bool {
  if @wanted_soon.has(bay) != @wanted_soon.has(other) { return @wanted_soon.has(other) }
  ended = last_work.get(bay.column) else return false
  other_ended = last_work.get(other.column) else return false
  if ended != other_ended { return ended < other_ended }
  if bay.level != other.level { bay.level > other.level } else { bay.column < other.column }
}

// `last_work` has the last day of work in each column, which may be today.
pub fn work_shift(edit scaffold: Scaffold, orders: Orders, last_work: [Date], max_moves: Int) {
  require max_moves >= 0
  proved require last_work.size == scaffold.towers.heights.size
  claim scaffold.stock == old scaffold.stock
  claim scaffold.towers.heights.size == old scaffold.towers.heights.size
  claim bays_moved(old scaffold.towers, scaffold.towers) <= max_moves
  claim every bays in orders.booked {
    if (old scaffold.towers).includes(bays) { scaffold.towers.includes(bays) }
  }

  claim orders.are_struck_in_order(last_work, old scaffold.towers, scaffold.towers)

  // The crew never undoes its own work, and never stands idle if it has some.
  claim orders.lead(old scaffold.towers, scaffold.towers)
  claim if max_moves > 0 and orders.give_work(old scaffold) {
    scaffold.towers != old scaffold.towers
  }

  spec morning = scaffold.towers
  for moves in 0..max_moves {
    invariant bays_moved(morning, scaffold.towers) <= moves

    // The order is fixed for the shift, and a spare bay always goes before the one beneath it.
    invariant orders.are_struck_in_order(last_work, morning, scaffold.towers)

    // Every move is toward what's booked, so no later one can put things back as they were.
    invariant orders.lead(morning, scaffold.towers)
      and if moves == 0 { scaffold == old scaffold } else { scaffold.towers != morning }

    spec before = scaffold.towers
    _column = move_one_bay(edit scaffold, orders, last_work) else break
    proof one_more_move(morning, before, scaffold.towers, _column, morning.heights.size)
  }
}

// Returns the column that changed, or none if there's nothing to do.
fn move_one_bay(edit scaffold: Scaffold, orders: Orders, last_work: [Date]) -> Size? {
  proved require last_work.size == scaffold.towers.heights.size
  claim if orders.give_work(old scaffold) { result is not none }
  claim scaffold.stock == old scaffold.stock and orders.lead(old scaffold.towers, scaffold.towers)
  claim orders.are_struck_in_order(last_work, old scaffold.towers, scaffold.towers)
  claim if result is some(column) {
    spec before = old scaffold.towers.heights
    column < before.size
      and scaffold.towers.heights == before.with_item_at(column, scaffold.towers.heights[column])
      and (scaffold.towers.heights[column] - before[column]).abs() == 1
  } else {
    scaffold.towers == old scaffold.towers
  }

  missing = next_to_raise(scaffold.towers, orders)
  if missing is some(column) and scaffold.raise(column) { return column }

  spare =
    try next_to_strike(scaffold.towers, orders, last_work, is_short_of_poles: missing is not none)
  scaffold.strike(spare)
  spare
}

// The first unfinished scaffold rises a level at a time.
fn next_to_raise(standing: Towers, orders: Orders) -> Size? {
  claim if result is some(column) {
    column < standing.heights.size
      and any bays in orders.booked { standing.height(column) < bays.height(column) }
  }

  bays = try orders.booked.first_where(each => not standing.includes(each))
  standing.columns()
    .filter(column => standing.height(column) < bays.height(column))
    .min_by(column => standing.height(column))
}

// Takes the highest spare bay of the columns whose work ended longest ago, leaving those that are
// wanted soon until last.
fn next_to_strike(
  standing: Towers,
  orders: Orders,
  last_work: [Date],
  is_short_of_poles: Bool,
) -> Size? {
  proved require last_work.size == standing.heights.size
  claim if result is some(column) { orders.is_spare(standing, column) }
  claim if result is some(column) {
    spec top = Cell { column, level: standing.height(column) - 1 }
    every other, height in standing.heights {
      if other != column and orders.is_spare(standing, other) {
        orders.goes_before(last_work, top, Cell { column: other, level: height - 1 })
      }
    }
  }

  claim if result is none and (is_short_of_poles or orders.wanted_soon.is_bare()) {
    every column, _ in standing.heights { not orders.is_spare(standing, column) }
  }

  is_wanted = List.filled_by(
    standing.heights.size,
    column => standing.heights[column] <= orders.wanted_soon.height(column),
  )
  standing.columns()
    .filter(
      column => orders.is_spare(standing, column) and (is_short_of_poles or not is_wanted[column])
    )
    .min_by(column => (is_wanted[column], last_work[column], -standing.height(column)))
}

// Whether a column has a top bay that no booked stage needs.
fn Orders.is_spare(self, standing: Towers, column: Size) -> Bool {
  height = standing.height(column)
  height > 0 and @booked.all(bays => bays.height(column) < height)
}

proof fn one_more_move(morning: Towers, before: Towers, now: Towers, column: Size, end: Int) {
  require column < before.heights.size, now.heights.size == before.heights.size
  require now.heights == before.heights.with_item_at(column, now.heights[column])
  require -1 <= now.heights[column] - before.heights[column] <= 1
  claim moves_before(morning, now, end)
    <= moves_before(morning, before, end) + if end > column { 1 } else { 0 }

  if end > 0 { one_more_move(morning, before, now, column, end - 1) }
}
