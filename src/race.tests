import ./drop { Mark }
import ./samples { at, glass_with }

fn finisher(marks: [Mark]) -> Drop {
  var drop = Drop.new(1, 100)
  for mark in marks { drop.set_mark(mark, true) }
  drop
}

// Returns the score after these ticks' finishers.
fn score_after(ticks: [List<Drop>]) -> Score {
  var race = Race { picked: 1, has_rival: true }, score = Score {}
  for finishers in ticks { race.follow(finishers, edit score) }
  score
}

test "you get the drop nearest the finger, and your sister its closest match" {
  var glass = glass_with([(5, 2, 50), (17, 2, 4), (20, 2, 48), (17, 10, 50)], 40, 12)
  expect start(edit glass, at(7, 3))?.picked == 1
  expect glass.find(:favorite) == at(5, 2) and glass.find(:rival) == at(20, 2)
}

test "a row is as far from the finger as two columns" {
  var glass = glass_with([(10, 7, 4), (13, 5, 4)], 40, 12)
  expect start(edit glass, at(10, 5))?.picked == 2
  expect start(edit glass, at(8, 5))?.picked == 1
}

test "of two matches your sister takes the one at your height, in a lane of its own" {
  var glass = glass_with([(5, 2, 9), (17, 4, 9), (8, 2, 9), (16, 2, 9), (35, 2, 9)], 40, 12)
  _ = start(edit glass, at(5, 2))
  expect glass.find(:rival) == at(16, 2)
}

test "there's no race on empty glass, and a lone drop has no rival" {
  var glass = glass_with([], 40, 12)
  expect start(edit glass, at(0, 0)) is none and next_contender(glass, at(0, 0), 0) is none
  glass.catch_rain(at(3, 3), 5)
  expect start(edit glass, at(0, 0)) is not none and glass.find(:rival) is none
}

test "a drop that's out of sight can't be picked" {
  var glass = glass_with([(1, 1, 5), (10, 1, 5)], 40, 12)
  glass.resize(10, 12)
  expect start(edit glass, at(9, 1))?.picked == 1 and glass.find(:rival) is none
}

test "the first marked drop to finish decides the race, once" {
  (yours, hers, other) = (finisher([:favorite]), finisher([:rival]), finisher([]))
  expect score_after([[other], []]) == Score {}
  expect score_after([[other, yours], [hers]]) == Score { won: 1 }
  expect score_after([[hers], [yours]]) == Score { lost: 1 }
}

test "drops that finish in the same tick, or as one, tie" {
  expect score_after([[finisher([:rival]), finisher([:favorite])]]) == Score { tied: 1 }
  expect score_after([[finisher([:favorite, :rival])]]) == Score { tied: 1 }
}

test "the contenders cling high on the glass, and come round from left to right" {
  glass = glass_with([(30, 1, 60), (10, 3, 50), (20, 4, 70), (24, 0, 300)], 40, 12)
  expect next_contender(glass, at(0, 0), 0) == at(10, 3)
  expect next_contender(glass, at(10, 3), 0) == at(30, 1)
  expect next_contender(glass, at(30, 1), 0) == at(10, 3)
}

test "only the six heaviest are contenders" {
  glass = glass_with(List.filled_by(8, lane => (5 * lane, 0, 10 + lane)), 40, 12)
  expect next_contender(glass, at(39, 0), 0) == at(10, 0)
}
