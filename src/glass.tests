// Lists the column, row and volume of each drop.
import ./samples { at, glass_with }

fn Glass.layout(self) -> List<(Int, Int, Int)> {
  @drops.map((spot, drop) => (spot.column, spot.row, Int(drop.volume))).sorted()
}

test "beads that don't touch stay apart" {
  expect glass_with([(5, 5, 4), (7, 5, 6), (5, 6, 3)]).layout() == [(5, 5, 4), (5, 6, 3), (7, 5, 6)]
}

test "the larger drop swallows the smaller and stays where it is, whichever came first" {
  expect glass_with([(5, 5, 9), (6, 5, 2)]).layout() == [(5, 5, 11)]
  expect glass_with([(6, 5, 2), (5, 5, 9)]).layout() == [(5, 5, 11)]
}

test "on a tie, the drop that was there first wins" {
  glass = glass_with([(5, 5, 4), (6, 5, 4)])
  expect glass.layout() == [(5, 5, 8)] and glass.drops[at(5, 5)].number == 1
}

test "a drop that grows can reach another" {
  expect glass_with([(5, 5, 11), (5, 6, 20)]).drops.size == 2
  expect glass_with([(5, 5, 11), (5, 6, 20), (4, 5, 2)]).layout() == [(5, 6, 33)]
}

test "the search for a touching drop goes as far as the widest drops reach" {
  reach = 2 * radius(Int.max_value())
  expect reach < 10 * (max_column_gap + 1) and reach < 20 * (max_row_gap + 1)
}

test "a drop holds at the grip, and moves at one unit more" {
  grip = glass_with([]).grip_at(at(5, 5))
  var glass = glass_with([(5, 5, grip)])
  _ = glass.slide(at(5, 5), :straight_down, 0)
  expect glass.layout() == [(5, 5, grip)] and glass.trails.is_empty()

  glass.catch_rain(at(5, 5), 1)
  _ = glass.slide(at(5, 5), :straight_down, 0)
  expect glass.layout() == [(5, 6, grip + 1 - 3)] and glass.dampness_at(at(5, 5)) == 3
}

test "a sliding drop swallows the beads beside its path" {
  var glass = glass_with([(5, 2, 200), (4, 4, 5), (6, 4, 7), (9, 4, 1)])
  _ = glass.slide(at(5, 2), :straight_down, 0)
  expect glass.layout() == [(5, 3, 200 - 3 + 5 + 7), (9, 4, 1)]
}

test "a drop that dry glass would hold runs along a wet track, and loses nothing to it" {
  var glass = glass_with([(5, 0, 200)])
  for row in 0..10 { _ = glass.slide(at(5, row), :straight_down, 0) }
  expect glass.ledger == Ledger { fallen: 200, run_off: 170 }

  glass.catch_rain(at(5, 0), 60)
  glass.catch_rain(at(15, 0), 60)
  expect not glass.is_loose(at(15, 0), 0)
  for row in 0..9 { expect glass.slide(at(5, row), :straight_down, 0) is none }
  expect glass.slide(at(5, 9), :straight_down, 0)?.volume == 60
}

test "wax lets a small drop go and takes no trail, and soap holds a large one" {
  var glass = glass_with([(5, 5, 31), (15, 5, 220)])
  glass.smear(at(5, 5), :wax)
  glass.smear(at(15, 5), :soap)
  for column in [5, 15] { _ = glass.slide(at(column, 5), :down_right, 0) }
  expect glass.layout() == [(6, 6, 31), (15, 5, 220)] and glass.trails.is_empty()

  glass.smear(at(15, 5), :bare)
  expect glass.is_loose(at(15, 5), 0)
}

test "the wind blows a drop off the back edge" {
  var glass = glass_with([(19, 3, 64)])
  expect glass.slide(at(19, 3), :right, 0) is none
  expect glass.slide(at(19, 3), :right, 120)?.volume == 61
}

test "a drop finishes off any edge, and not a cell sooner" {
  (column, row, heading) =
    each((1, 4, Heading.down_left), (18, 4, :right), (18, 4, :down_right), (5, 8, :straight_down))
  var glass = glass_with([(column, row, 200)])
  expect glass.slide(at(column, row), heading, 0) is none
  expect glass.slide(at(column, row).toward(heading), heading, 0)?.volume == 194
}

test "drops don't merge across the edge, and can again once the glass has grown" {
  var glass = glass_with([(10, 5, 200), (5, 8, 4)])
  glass.resize(10, 8)
  glass.catch_rain(at(9, 5), 3)
  glass.catch_rain(at(5, 7), 200)
  expect glass.layout() == [(5, 7, 200), (5, 8, 4), (9, 5, 3), (10, 5, 200)]
  expect glass.slide(at(10, 5), :down_left, 0) is none and glass.drops.has(at(10, 5))

  glass.resize(20, 10)
  glass.catch_rain(at(9, 5), 1)
  _ = glass.slide(at(5, 7), :straight_down, 0)
  expect glass.layout() == [(5, 8, 201), (10, 5, 204)]
}

test "the dirt differs from spot to spot, and never changes" {
  var glass = glass_with([])
  grips = List.filled_by(200, index => glass.grip_at(at(index % 20, index / 20)))
  expect grips[..20] != grips[20..40] and Set.of(grips[..20]).size > 10

  glass.catch_rain(at(5, 5), 200)
  _ = glass.slide(at(5, 5), :straight_down, 0)
  for _ in 0..3 { glass.dry(at(5, 5)) }
  expect grips == List.filled_by(200, index => glass.grip_at(at(index % 20, index / 20)))
}

test "a trail dries a unit at a time" {
  var glass = glass_with([(5, 5, 200)])
  _ = glass.slide(at(5, 5), :straight_down, 0)
  glass.dry(at(5, 5))
  expect glass.dampness_at(at(5, 5)) == 2
  for _ in 0..5 { glass.dry(at(5, 5)) }
  expect glass.trails.is_empty() and glass.ledger.dried == 3
}

test "a favorite stays marked when it swallows, when it's swallowed and when it finishes" {
  var glass = glass_with([(5, 9, 4), (5, 7, 200)])
  glass.pick(:favorite, at(5, 9))
  glass.catch_rain(at(6, 9), 1)
  expect glass.find(:favorite) == at(5, 9) and glass.drops[at(5, 9)].number == 1

  _ = glass.slide(at(5, 7), :straight_down, 0)
  expect glass.find(:favorite) == at(5, 8) and glass.drops[at(5, 8)].number == 2

  _ = glass.slide(at(5, 8), :straight_down, 0)
  expect glass.slide(at(5, 9), :straight_down, 0)?.has(:favorite) == true
  expect glass.find(:favorite) is none
}

test "a new pick takes the mark from the old one, and leaves the other mark alone" {
  var glass = glass_with([(2, 2, 4), (8, 2, 4)])
  glass.pick(:favorite, at(2, 2))
  glass.pick(:rival, at(2, 2))
  glass.pick(:favorite, at(8, 2))
  expect glass.find(:favorite) == at(8, 2) and glass.find(:rival) == at(2, 2)
  expect not glass.drops[at(2, 2)].has(:favorite)
}
