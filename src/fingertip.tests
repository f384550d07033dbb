test "a press reports just the cells that it changed, with what each had" {
  var glass = Glass.new(2, 1, 1)
  (left, right) = (Spot { column: 0, row: 0 }, Spot { column: 1, row: 0 })
  glass.smear(left, :soap)
  expect press(edit glass, left, :soap) == Map.of_pairs([(right, Coating.bare)])
  expect press(edit glass, left, :soap).is_empty()

  glass.smear(right, :wax)
  expect press(edit glass, left, :bare) == Map.of_pairs([(left, Coating.soap), (right, :wax)])
}
