test "a merger adds the volumes, and keeps the swallowed drop's own tree" {
  var small = Drop.new(1, 3), large = Drop.new(2, 40)
  small.absorb(Drop.new(3, 2))
  large.absorb(small)
  expect large.number == 2 and large.volume == 45 and large.raindrop_count() == 3
  expect large.absorbed[0].volume == 5 and large.absorbed[0].absorbed[0].number == 3
}

test "a trail comes out of the drop" {
  var drop = Drop.new(1, 10)
  drop.leave_trail(2)
  drop.leave_trail(7)
  expect drop.volume == 1 and drop.trail == 9 and drop.fell_as == 10
}
