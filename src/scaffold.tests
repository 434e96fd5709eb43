test "bays side by side share their uprights" {
  expect Towers { heights: [0, 0] }.poles() == 0
  expect Towers { heights: [1] }.poles() == 7
  expect Towers { heights: [2] }.poles() == 14
  expect Towers { heights: [1, 1] }.poles() == 12
  expect Towers { heights: [1, 0, 1] }.poles() == 14
  expect Towers { heights: [1, 3, 2] }.poles() == 36
}

test "a bay goes up only if the yard has its poles" {
  var scaffold = Scaffold.new(3, 12)
  expect scaffold.raise(0) and scaffold.yard == 5
  expect not scaffold.raise(0) and not scaffold.raise(2)
  expect scaffold.raise(1) and scaffold.yard == 0
  expect scaffold.towers.heights == [1, 1, 0]
}

test "striking a bay leaves the uprights that its neighbors use" {
  var scaffold = Scaffold.new(3, 17)
  for column in 0..3 { expect scaffold.raise(column) }
  scaffold.strike(1)
  expect scaffold.yard == 3
}

test "the difference of two scaffolds lists each column from the ground up" {
  bays = Towers { heights: [3, 0, 1] }.bays_not_in(Towers { heights: [1, 2, 0] })
  expect bays.map(bay => (bay.column, bay.level)) == [(0, 1), (0, 2), (2, 0)]
}
