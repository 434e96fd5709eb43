fn heights(width: Size, sections: [(Size, Size)], reach: Size) -> List<Size> {
  Access.new(width, sections.map(((column, level)) => Cell { column, level }), reach).bays.heights
}

test "a high section gets a platform and every bay under it" {
  expect heights(3, [(1, 3)], 0) == [0, 4, 0]
  expect heights(3, [(0, 0), (2, 1), (0, 2)], 0) == [3, 0, 2]
}

test "a longer reach needs fewer towers" {
  gutter: List<(Size, Size)> = List.filled_by(7, column => (column, 1))
  expect heights(7, gutter, 0) == [2, 2, 2, 2, 2, 2, 2]
  expect heights(7, gutter, 1) == [0, 2, 0, 0, 2, 0, 2]
  expect heights(7, gutter, 3) == [0, 0, 0, 2, 0, 0, 0]
}

test "a tall tower serves the low sections beside it" {
  expect heights(3, [(0, 0), (1, 2)], 1) == [0, 3, 0]
}

test "no tower stands beyond the job, however long the reach" {
  expect heights(5, [(1, 0), (2, 0)], 1 << 56) == [0, 0, 1, 0, 0]
}

test "a section is worked from the nearest platform on its level" {
  towers = Towers { heights: [2, 0, 1, 2] }
  expect platform_for(towers, Cell { column: 2, level: 1 }, 2) == Cell { column: 3, level: 1 }
  expect platform_for(towers, Cell { column: 2, level: 1 }, 0) is none
}
