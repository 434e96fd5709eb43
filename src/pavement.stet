// Where towers may stand. A bay needs support, so a doorway that's kept clear has none above it.
import ./scaffold { Towers }

// This has an entry for each column of the front.
pub data Pavement { is_doorway: List<Bool> }

pub fn Pavement.new(width: Size, doorways: [Size]) -> Pavement {
  require doorways.all(column => column < width)
  claim result.width() == width
  claim every column, is_doorway in result.is_doorway { is_doorway == doorways.has(column) }

  var is_doorway = List.filled(width, false)
  for column in doorways { is_doorway[column] = true }

  Pavement { is_doorway }
}

pub fn Pavement.width(self) -> Size { @is_doorway.size }

// Lists the columns that are kept clear, from the left.
pub fn Pavement.doorways(self) -> List<Size> {
  Towers.bare(@width()).columns().filter(column => @is_doorway[column])
}

pub spec fn Pavement.is_free(self, column: Int) -> Bool { @is_doorway.get(column) == false }

// No tower is in a doorway, or gets around one at the end of the front by standing past it.
pub spec fn Pavement.allows(self, towers: Towers) -> Bool {
  every column, height in towers.heights { height == 0 or @is_free(min(column, @width() - 1)) }
}

pub spec fn Pavement.can_reach(self, target: Int, reach: Int) -> Bool {
  any column, is_doorway in @is_doorway {
    not is_doorway and target - reach <= column <= target + reach
  }
}

pub fn Pavement.has_room_near(self, column: Size, reach: Size) -> Bool {
  require column < @width()
  claim result == @can_reach(column, reach)

  @is_doorway[max(column - reach, 0)..min(column + reach + 1, @width())].has(false)
}

// Finds the nearest column where a tower may stand, from this one leftward.
pub fn Pavement.free_to_left(self, column: Size) -> Size? {
  require column < @width()

  @is_doorway[..column + 1].find_last_where(is_doorway => not is_doorway)
}

// Finds the nearest column where a tower may stand, from this one rightward.
pub fn Pavement.free_to_right(self, column: Size) -> Size? {
  require column < @width()

  column + try @is_doorway[column..].find(false)
}
