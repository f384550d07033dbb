test "in a parked car, a drop moves once it's heavier than the grip" {
  expect not pull_on(80, 0).overcomes(80)
  expect pull_on(81, 0).overcomes(80)
}

test "wind moves a drop that gravity alone can't" {
  expect pull_on(36, 120) == Pull { gravity: 36, wind: 96 }
  expect pull_on(36, 120).overcomes(80) and not pull_on(36, 60).overcomes(80)
  expect Pull { gravity: 30, wind: 40 }.strength() == 50
}

test "the wind grows with the square of the speed, and with the drop's width" {
  expect [0, 30, 60, 90, 120].map(speed => pull_on(100, speed).wind) == [0, 10, 40, 90, 160]
  expect [1, 4, 25, 400].map(volume => pull_on(volume, 60).wind) == [4, 8, 20, 80]
}

test "wax is slick, soap clings, and a wet track is easier than dry glass" {
  expect [grip(:wax, 0, 0), grip(:bare, 0, 0), grip(:soap, 0, 0)] == [20, 80, 220]
  expect [grip(:bare, 1, 0), grip(:bare, 3, 0), grip(:soap, 12, 0)] == [65, 35, 25]
  expect grip(:bare, 0, 50) == 120
}

test "more water never makes the glass grip harder" {
  coating = each(Coating.all)
  dampness = each(0..15)
  expect grip(coating, dampness + 1, 17) <= grip(coating, dampness, 17)
}

test "a trail tops up the glass, and never takes a drop's last unit" {
  expect trail_left(50, :bare, 0) == 3 and trail_left(50, :bare, 2) == 1
  expect trail_left(50, :bare, 12) == 0 and trail_left(50, :wax, 0) == 0
  expect trail_left(50, :soap, 0) == 12 and trail_left(5, :soap, 0) == 4
}
