// These tests read the line under the window.
import ./app { lay, put_finger, rain_on }
import ./keyboard { escape }
import ./rides { Ride, new_match }
import ./samples { at }

test "giving up before any bet says nothing of a pot, and free play then starts afresh" {
  var ride = Ride.new()
  ride.press("pmmy")
  expect ride.sweets() == [10, 10, 0] and ride.news() == "You gave up."
  ride.press(escape)
  expect ride.news()
    == "The arrows move your finger. Tab finds a likely drop, and Enter bets on it."
}

test "a match says when the two drops have merged, and the pot waits for their finish" {
  var ride = new_match()
  ride.press("p")
  lay(edit ride.app, [(10, 3, 1), (12, 3, 1)])
  put_finger(edit ride.app, at(10, 3))
  ride.press("\r")
  rain_on(edit ride.app, at(10, 3), 200)
  expect ride.news() == "The two drops have merged!" and ride.sweets() == [9, 9, 2]

  rows = ride.screen().lines()
  expect rows[1].contains("★ Yours #3 ") and rows[1].contains(" 202 µl")
  expect rows[3].contains("◆ Hers #3 ") and rows[3].contains(" 202 µl")
}
