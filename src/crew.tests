import ./helpers { march }

// Returns what stands after one shift. Work ended in each column on the given day of March, or else
// on the first.
fn after_shift(
  standing: [Size],
  booked: [List<Size>],
  max_moves: Int,
  stock: Size = 100,
  wanted_soon: [Size] = [],
  ended: [Int] = [],
) -> List<Size> {
  var scaffold = Scaffold.new(standing.size, stock)
  for column, height in standing {
    for _ in 0..height { expect scaffold.raise(column) }
  }

  orders = Orders {
    booked: booked.map(heights => Towers { heights }),
    wanted_soon: Towers { heights: wanted_soon },
  }

  last_work = List.filled_by(standing.size, column => march(ended.get(column) else 1))
  work_shift(edit scaffold, orders, last_work, max_moves)
  scaffold.towers.heights
}

test "the first job's scaffold rises first, a level at a time" {
  expect after_shift([0, 0, 0], [[0, 2, 2], [1, 0, 0]], 3) == [0, 2, 1]
  expect after_shift([0, 0, 0], [[0, 2, 2], [1, 0, 0]], 9) == [1, 2, 2]
}

test "raising comes before striking, which starts at the top" {
  expect after_shift([1, 3, 0], [[0, 0, 2]], 2) == [1, 3, 2]
  expect after_shift([1, 3, 0], [[0, 0, 2]], 4) == [1, 1, 2]
}

test "spare bays are struck for their poles when the yard runs out" {
  expect after_shift([2, 0, 0], [[0, 0, 2]], 2, stock: 14) == [1, 0, 1]
}

test "a booked bay stays, even if another job is short of poles" {
  expect after_shift([2, 0, 0], [[0, 0, 2], [2, 0, 0]], 9, stock: 14) == [2, 0, 0]
}

test "bays that are wanted soon are the last to give up their poles" {
  expect after_shift([2, 0, 1], [], 9, wanted_soon: [2, 0, 0]) == [2, 0, 0]
  expect after_shift([2, 0, 1, 0, 0], [[0, 0, 0, 0, 1]], 9, 21, [2]) == [2, 0, 0, 0, 1]
  expect after_shift([2, 0, 1, 0, 0], [[0, 0, 0, 0, 2]], 9, 21, [2]) == [1, 0, 0, 0, 2]
}

test "the column whose work ended first is struck first, then the highest and then the leftmost" {
  expect after_shift([3, 1, 2, 2], [], 1, ended: [5, 2, 2, 2]) == [3, 1, 1, 2]
  expect after_shift([3, 1, 2, 2], [], 3, ended: [5, 2, 2, 2]) == [3, 0, 1, 1]
  expect after_shift([3, 1, 2, 2], [], 6, ended: [5, 2, 2, 2]) == [2, 0, 0, 0]
}

test "bays that are wanted soon give up their poles in that order too" {
  expect after_shift([2, 0, 1, 0, 0], [[0, 0, 0, 0, 1]], 9, 21, [2, 0, 1], [5, 1, 2])
    == [2, 0, 0, 0, 1]
}
