test "a tree lists every drop under the one that absorbed it, largest first" {
  var root = Drop.new(1, 50), middle = Drop.new(2, 9)
  middle.absorb(Drop.new(3, 1))
  middle.absorb(Drop.new(4, 2))
  root.absorb(Drop.new(5, 3))
  root.absorb(middle)

  var finishers = Finishers.new()
  finishers.add(root, none)
  rows = finishers.kept[0].branches().map(branch => "{branch.lines}{branch.drop.number}")
  expect rows == ["1", "├─2", "│ ├─4", "│ └─3", "└─5"]
  expect finishers.kept[0].branches(is_whole: false).map(branch => branch.drop.number) == [1, 2, 5]
}

test "the oldest finishers are forgotten, apart from your last favorite" {
  var finishers = Finishers.new()
  for number in 1..=600 {
    var drop = Drop.new(number, 90)
    drop.set_mark(:favorite, number == 3 or number == 7)
    finishers.add(drop, number)
  }

  places = finishers.kept.map(finisher => finisher.place)
  expect places == [7] + List.filled_by(499, index => 102 + index)
  expect finishers.last_favorite() == 0
}
