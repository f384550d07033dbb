// These tests play a match by its keys, and read it from the screen.
import ./drop { Mark }
import ./keyboard { escape }
import ./rides { Ride, new_match, touching }
import ./samples { at }

test "m clears the glass and calls off the bet, but moves no water" {
  var ride = Ride.new()
  ride.press("p\t\rw")
  (before, water) = (copy ride.app.glass, ride.water_panel())
  expect ride.patch_size(:wax) == 11 and water[0].starts_with("fallen")

  ride.press("m")
  expect ride.app.glass.coatings.is_empty() and ride.app.smearing is none
  expect ride.says("Paused (p to go on)") and not ride.says("Resized")
  expect ride.app.glass.drops == before.drops and ride.water_panel() == water
  expect ride.sweets() == [10, 10, 0] and ride.stake() == 1 and ride.dabs() == [5, 5]

  ride.press("p")
  for mark in Mark.all { ride.wait_for_finish(mark) }
  expect ride.says("You 0, sis 0, tied 0") and ride.sweets() == [10, 10, 0]
  expect ride.app.finishers.last_favorite() is not none
}

test "m clears wax and soap that are out of sight too" {
  var ride = Ride.new()
  ride.press("pLLLwJJJsJ")
  ride.resize(40, 12)
  expect ride.app.glass.coatings.any((spot, _) => not ride.app.glass.contains(spot))
  ride.press("m")
  expect ride.app.glass.coatings.is_empty()
}

test "a bet moves the stakes to the pot, can't be taken back, and pays its winner once" {
  var ride = new_match()
  ride.press("3")
  ride.bet()
  expect ride.sweets() == [7, 7, 6] and ride.stake() == 3 and not ride.says("enter bet")

  drops = copy ride.app.glass.drops
  for keys in ["LL\r", "f"] {
    ride.press(keys)
    expect ride.says("A bet's a bet.") and ride.app.glass.drops == drops
    expect ride.sweets() == [7, 7, 6]
  }

  ride.press("1")
  expect ride.sweets() == [7, 7, 6] and ride.stake() == 1 and not ride.says("A bet's a bet.")
  ride.press("f")
  ride.run_off(:favorite)
  expect ride.sweets() == [13, 7, 0] and ride.says("enter bet") and not ride.says("A bet's a bet.")
  ride.run_off(:rival)
  expect ride.sweets() == [13, 7, 0]
  expect ride.headline() == "Your drop won! You take the pot of 6. Tab finds another."

  ride.bet()
  expect ride.sweets() == [12, 6, 2]
  ride.run_off(:rival)
  expect ride.sweets() == [12, 8, 0] and ride.says("You 1, sis 1, tied 0")
  expect ride.headline() == "Your sister's drop won. She takes the pot of 2. Tab finds another."
}

test "a short stake is matched, a tie leaves the pot, and all 20 sweets end the match" {
  var ride = new_match()
  for stake in ["3", "3", "2"] { ride.race(stake, :favorite) }
  expect ride.sweets() == [18, 2, 0]
  ride.press("3")
  ride.bet(touching)
  expect ride.sweets() == [16, 0, 4]
  ride.run_off(:favorite)
  expect ride.sweets() == [16, 0, 4] and ride.app.game?.phase == :playing
  expect ride.headline().starts_with("A dead heat! The pot of 4 stays for the next race.")
  ride.bet()
  expect ride.sweets() == [16, 0, 4] and ride.app.has_bet_on()

  if each(true, false) {
    ride.run_off(:rival)
    expect ride.sweets() == [16, 4, 0] and ride.app.game?.phase == :playing
    return
  }

  ride.app.glass.smear(at(40, 3), :soap)
  ride.run_off(:favorite)
  glass = copy ride.app.glass
  ride.wait(2s)
  expect ride.sweets() == [20, 0, 0] and ride.app.glass == glass
  expect ride.says("You won the match!") and ride.says("Races: 4 won, 0 lost, 1 tied")
  expect ride.headline() == "Your drop won! You take the pot of 4."

  ride.press("m")
  expect ride.sweets() == [10, 10, 0] and ride.stake() == 1 and ride.dabs() == [5, 5]
  expect ride.app.glass.coatings.is_empty() and not ride.says("You won the match!")
}

test "with all 20 sweets in the pot, one race takes the match" {
  var ride = new_match(52, 14)
  ride.press("3")
  for pot in [6, 12, 18, 20] {
    ride.bet(touching)
    ride.run_off(:favorite)
    expect ride.headline().starts_with("A dead heat! The pot of {pot} stays for the next race.")
  }

  expect ride.sweets() == [0, 0, 20]
  ride.race("3", :rival)
  expect ride.headline() == "Your sister's drop won. She takes the pot of 20."
  expect ride.says("Races: 0 won, 1 lost, 4 tied")
}

test "the race waits behind the question, and giving up scores nothing" {
  var ride = Ride.new()
  ride.press("m3\t\rm")
  glass = copy ride.app.glass
  ride.wait(25s)
  expect ride.app.glass == glass
  ride.press(escape)
  ride.wait(100ms)
  expect ride.app.glass != glass and ride.app.has_bet_on() and ride.sweets() == [7, 7, 6]

  ride.press("my")
  expect ride.says("Your sister won the match.") and ride.says("Races: 0 won, 0 lost, 0 tied")
  expect ride.sweets() == [7, 7, 6] and ride.headline() == "You gave up, so nobody takes the pot."
  ride.press(escape)
  expect ride.headline().starts_with("Back to free play.")
  for mark in Mark.all { ride.wait_for_finish(mark) }
  expect ride.says("You 0, sis 0, tied 0")

  ride.press("w" + "l".repeat(8))
  expect ride.patch_size(:wax) == 35
  ride.press("\t\r")
  first = ride.spot(:favorite)
  ride.press("\t\r")
  expect ride.spot(:favorite) != first and ride.app.has_bet_on()
}

test "a resize leaves the pot for the next race, and gives no dab back" {
  var ride = new_match()
  ride.press("2")
  ride.bet()
  ride.press("w")
  expect ride.sweets() == [8, 8, 4] and ride.dabs() == [4, 5]

  ride.resize(80, 25)
  ride.run_off(:favorite)
  expect ride.headline().starts_with("Resized, so the bet is off. The pot of 4 stays.")
  expect ride.sweets() == [8, 8, 4] and ride.dabs() == [4, 5] and ride.says("You 0, sis 0, tied 0")

  ride.press("\t\r")
  expect ride.sweets() == [6, 6, 8] and ride.patch_size(:wax) == 11
  ride.run_off(:favorite)
  expect ride.sweets() == [14, 6, 0]
}

// A plain count of the sweets, worked out from the keys and from which drop was pushed.
data Model {
  yours: Int = 10,
  hers: Int = 10,
  pot: Int = 0,
  stake: Int = 1,
  is_racing: Bool = false,
}

type Move = stake(Stake) | bet | finish(Mark) | tie | resize | dab(Coating) | step | hesitate

test "any match agrees with a plain count of its sweets" (moves: List<Move>) {
  set_time_limit(120s)
  var ride = new_match(52, 14), model = Model {}, dabs = 5
  ride.press("p")
  for move in moves {
    coatings = copy ride.app.glass.coatings
    match move {
      :stake(stake) => {
        ride.press("{stake}")
        model.stake = stake
      }
      :bet | :tie => {
        was_racing = model.is_racing
        if was_racing {
          ride.press("f")
        } else {
          ride.bet(if move is :tie { touching } else { 20 })
        }

        amount = if was_racing { 0 } else { min(model.stake, min(model.yours, model.hers)) }
        model = Model { ..model, yours: model.yours - amount, hers: model.hers - amount }
        (model.pot, model.is_racing) = (model.pot + 2 * amount, true)
        if move is :tie and not was_racing {
          ride.run_while_paused(:favorite)
          model.is_racing = false
        }
      }
      :finish(mark) => if model.is_racing {
        ride.run_while_paused(mark)
        if mark is :favorite { model.yours += model.pot } else { model.hers += model.pot }
        (model.pot, model.is_racing) = (0, false)
      }
      :resize => {
        ride.resize(52, if ride.app.glass.rows == 10 { 15 } else { 14 })
        model.is_racing = false
      }
      :dab(coating) => {
        ride.press(["e", "w", "s"][Int(coating)])
        if ride.app.glass.coatings != coatings { dabs -= 1 }
      }
      :step => ride.press("L")
      :hesitate => ride.press("m{escape}")
    }

    expect ride.sweets() == [model.yours, model.hers, model.pot] and ride.stake() == model.stake
    expect dabs >= 0 and ride.dabs() == [dabs, ride.app.game?.hers.dabs else panic("no match")]
    expect ride.says("You won the match!") == (model.yours == 20)
    expect ride.says("Your sister won the match.") == (model.hers == 20)
    if model.yours == 20 or model.hers == 20 { return }
  }
}

fn Ride.run_while_paused(edit self, mark: Mark) {
  @press("p")
  @run_off(mark)
  @press("p")
}

test "a match in real rain comes to an end, and its card has the races that were scored" {
  set_time_limit(120s)
  var ride = Ride.new(52, 14, seed: each(1, 2, 3))
  ride.press("++++m3")
  while not ride.says("won the match") {
    if not ride.app.has_bet_on() { ride.press("\t\rw") }
    ride.wait(500ms)
    expect ride.sweets().sum() == 20
  }

  score = ride.app.score
  expect ride.says("Races: {score.won} won, {score.lost} lost, {score.tied} tied")
  expect ride.sweets() == if ride.says("You won") { [20, 0, 0] } else { [0, 20, 0] }
}
