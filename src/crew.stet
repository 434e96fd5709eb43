// A day's work for the scaffold crew.
import ./scaffold { Scaffold, Towers }

pub data Orders {
  booked: List<Towers>,  // These are raised in order, and never struck.
  wanted_soon: Towers,   // These are struck only if their poles are needed.
}

// The bays raised plus the bays struck, in the columns to the left of `end`.
spec fn moves_before(from: Towers, to: Towers, end: Int) -> Int {
  if end <= 0 { return 0 }
  change = (to.heights.get(end - 1) else 0) - (from.heights.get(end - 1) else 0)
  moves_before(from, to, end - 1) + max(change, -change)
}

pub spec fn bays_moved(from: Towers, to: Towers) -> Int {
  moves_before(from, to, from.heights.size)
}

pub fn work_shift(edit scaffold: Scaffold, orders: Orders, max_moves: Int) {
  require max_moves >= 0
  claim scaffold.stock == old scaffold.stock
  claim scaffold.towers.heights.size == old scaffold.towers.heights.size
  claim bays_moved(old scaffold.towers, scaffold.towers) <= max_moves
  claim every bays in orders.booked {
    if (old scaffold.towers).includes(bays) { scaffold.towers.includes(bays) }
  }

  spec morning = scaffold.towers
  for moves in 0..max_moves {
    invariant bays_moved(morning, scaffold.towers) <= moves

    spec before = scaffold.towers
    _column = move_one_bay(edit scaffold, orders) else break
    proof one_more_move(morning, before, scaffold.towers, _column, morning.heights.size)
  }
}

// Returns the column that changed, or none if there's nothing to do.
fn move_one_bay(edit scaffold: Scaffold, orders: Orders) -> Size? {
  missing = next_to_raise(scaffold.towers, orders)
  if missing is some(column) and scaffold.raise(column) { return column }

  spare = try next_to_strike(scaffold.towers, orders, is_short_of_poles: missing is not none)
  scaffold.strike(spare)
  spare
}

// The first unfinished scaffold rises a level at a time.
fn next_to_raise(standing: Towers, orders: Orders) -> Size? {
  bays = try orders.booked.first_where(each => not standing.includes(each))
  standing.columns()
    .filter(column => standing.height(column) < bays.height(column))
    .min_by(column => standing.height(column))
}

// Takes the highest spare bay, leaving those that are wanted soon until last.
fn next_to_strike(standing: Towers, orders: Orders, is_short_of_poles: Bool) -> Size? {
  claim if result is some(column) { orders.is_spare(standing, column) }

  is_wanted = List.filled_by(
    standing.heights.size,
    column => standing.heights[column] <= orders.wanted_soon.height(column),
  )
  standing.columns()
    .filter(
      column => orders.is_spare(standing, column) and (is_short_of_poles or not is_wanted[column])
    )
    .min_by(column => (is_wanted[column], -standing.height(column)))
}

// Whether a column has a top bay that no booked job needs.
fn Orders.is_spare(self, standing: Towers, column: Size) -> Bool {
  height = standing.height(column)
  height > 0 and @booked.all(bays => bays.height(column) < height)
}

proof fn one_more_move(morning: Towers, before: Towers, now: Towers, column: Size, end: Int) {
  require column < before.heights.size, now.heights.size == before.heights.size
  require now.heights == before.heights.with_item_at(column, now.heights[column])
  require -1 <= now.heights[column] - before.heights[column] <= 1
  claim moves_before(morning, now, end)
    <= moves_before(morning, before, end) + if end > column { 1 } else { 0 }

  if end > 0 { one_more_move(morning, before, now, column, end - 1) }
}
