// These tests check that a match's figures stay in sight.
import ./keyboard { escape }
import ./rides { Ride, new_match }

test "a match can be read on any screen from 52 by 14, and leaves the glass its size" {
  (columns, rows) = each((52, 24), (52, 14), (69, 14), (70, 14), (80, 14), (120, 40))
  var ride = Ride.new(columns, rows)
  size = (ride.app.glass.columns, ride.app.glass.rows)
  if (columns, rows) == (52, 24) { expect size == (50, 20) }

  for keys in ["m", "p", "m", "y", "m", "my", escape] {
    ride.press(keys)
    ride.wait(100ms)
    expect (ride.app.glass.columns, ride.app.glass.rows) == size
    if ride.app.game is some(game) and not game.is_over() {
      expect ride.sweets() == [10, 10, 0] and ride.stake() == 1 and ride.dabs() == [5, 5]
    }
  }

  expect ride.app.game is none and not ride.says("Sweets")
}

test "the match can still be read with the help card or the trees open" {
  (columns, rows) = each((52, 14), (80, 24))
  var ride = new_match(columns, rows)
  ride.race("3", :favorite)
  ride.press("2")
  ride.bet()
  (key, title) = each(("?", "How to play"), ("t", "Finisher 1 ★, made of"))
  ride.press(key)
  expect ride.says(title) and ride.sweets() == [11, 5, 4] and ride.dabs() == [5, 4]
  expect ride.stake() == 2
}
