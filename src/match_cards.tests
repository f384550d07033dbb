// These tests read a match's question and its last card.
import ./keyboard { escape }
import ./rides { Ride }

test "a resize behind the question calls the bet off, and leaves the question and the pot" {
  var ride = Ride.new()
  ride.press("m3\t\rm")
  ride.resize(80, 25)
  expect ride.says("Do you give up?")
  expect ride.news().starts_with("Resized, so the bet is off. The pot of 6 stays.")
  ride.press("{escape}\t\r")
  expect ride.sweets() == [4, 4, 12]
}
