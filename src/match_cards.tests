// These tests read a match's question and its last card.
import ./drop { Mark }
import ./keyboard { escape }
import ./rides { Ride, new_match }

test "a resize behind the question calls the bet off, and leaves the question and the pot" {
  var ride = Ride.new()
  ride.press("m3\t\rm")
  ride.resize(80, 25)
  expect ride.says("Do you give up?")
  expect ride.headline().starts_with("Resized, so the bet is off. The pot of 6 stays.")
  ride.press("{escape}\t\r")
  expect ride.sweets() == [4, 4, 12]
}

test "the ride waits behind the question and the last card, and then goes on as it was" {
  is_paused = each(false, true)
  (opening, words, closing) = each(
    ("m", "Do you give up?", escape),
    ("my", "Your sister won the match.", escape),
    ("my", "Races: 0 won, 0 lost, 0 tied", "m"),
  )
  var ride = Ride.new()
  if is_paused { ride.press("p") }
  ride.press("m{opening}")
  (glass, screen) = (copy ride.app.glass, ride.screen())
  ride.press("\t\rw3+tp?l")  // The ride's keys wait too.
  ride.wait(2s)
  expect ride.says(words) and ride.screen() == screen and ride.app.glass == glass

  ride.press(closing)
  ride.wait(1s)
  expect not ride.says(words) and (ride.app.glass == glass) == is_paused
}

test "y gives up only when it's asked, and q quits from the question and the last card" {
  var ride = Ride.new()
  ride.press("ymy{escape}")
  expect ride.app.game?.phase == :playing
  ride.press(each("m", "my") + "q")
  expect ride.session.has_quit()
}

test "your sister can win, and the card counts only that match's races" {
  var ride = new_match(52, 14)
  ride.race("1", :favorite)
  ride.press("mym")
  for _ in 0..4 { ride.race("3", :rival) }
  expect ride.sweets() == [0, 20, 0] and ride.app.score == Score { won: 1, lost: 4 }
  expect ride.says("Your sister won the match.") and ride.says("Races: 0 won, 4 lost, 0 tied")
  expect ride.headline() == "Your sister's drop won. She takes the pot of 2."
}

test "winning heaps the card with all 20 sweets, which twinkle, and losing gets none" {
  winner = each(Mark.all)
  var ride = new_match(52, 14)
  for _ in 0..4 { ride.race("3", winner) }
  (screen, colors) = (ride.screen(), ride.frame().runs())
  expect screen.count("▸●◂") == if winner is :favorite { 20 } else { 0 }
  expect ride.says("m plays again, and Esc is free play.") and ride.says("Races: ")
  expect ride.headline().ends_with(" the pot of 2.") and ride.sweets().sorted() == [0, 0, 20]

  ride.wait(200ms)
  expect ride.screen() == screen and (ride.frame().runs() != colors) == (winner is :favorite)
}
