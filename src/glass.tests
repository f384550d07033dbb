fn at(column: Int, row: Int) -> Spot { Spot { column, row } }

fn glass_with(raindrops: [(Int, Int, Volume)]) -> Glass {
  var glass = Glass.new(20, 10)
  for (column, row, volume) in raindrops { glass.catch_rain(at(column, row), volume) }
  glass
}

// Lists the column, row and volume of each drop.
fn Glass.layout(self) -> List<(Int, Int, Int)> {
  @drops.map((spot, drop) => (spot.column, spot.row, Int(drop.volume))).sorted()
}

test "beads that don't touch stay apart" {
  expect glass_with([(5, 5, 4), (7, 5, 6), (5, 6, 3)]).layout() == [(5, 5, 4), (5, 6, 3), (7, 5, 6)]
}

test "the larger drop swallows the smaller and stays where it is, whichever came first" {
  expect glass_with([(5, 5, 9), (6, 5, 2)]).layout() == [(5, 5, 11)]
  expect glass_with([(6, 5, 2), (5, 5, 9)]).layout() == [(5, 5, 11)]
}

test "on a tie, the drop that was there first wins" {
  glass = glass_with([(5, 5, 4), (6, 5, 4)])
  expect glass.layout() == [(5, 5, 8)] and glass.drops[at(5, 5)].number == 1
}

test "a drop that grows can reach another" {
  expect glass_with([(5, 5, 11), (5, 6, 20)]).drops.size == 2
  expect glass_with([(5, 5, 11), (5, 6, 20), (4, 5, 2)]).layout() == [(5, 6, 33)]
}

test "the search for a touching drop goes as far as the widest drops reach" {
  reach = 2 * radius(Int.max_value())
  expect reach < 10 * (max_column_gap + 1) and reach < 20 * (max_row_gap + 1)
}
