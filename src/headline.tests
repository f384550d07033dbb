// These tests read the line under the window.
import ./app { beaded_app, lay, put_finger, rain_on }
import ./keyboard { escape }
import ./rides { Ride, new_match }
import ./samples { at }
import ./sidebar

test "giving up before any bet says nothing of a pot, and free play then starts afresh" {
  var ride = Ride.new()
  ride.press("pmmy")
  expect ride.sweets() == [10, 10, 0] and ride.headline() == "You gave up."
  ride.press(escape)
  expect ride.headline()
    == "The arrows move your finger. Tab finds a likely drop, and Enter bets on it."
}

test "a match says when the two drops have merged, and the pot waits for their finish" {
  var ride = new_match()
  ride.press("p")
  lay(edit ride.app, [(10, 3, 1), (12, 3, 1)])
  put_finger(edit ride.app, at(10, 3))
  ride.press("\r")
  rain_on(edit ride.app, at(10, 3), 200)
  expect ride.headline() == "The two drops have merged!" and ride.sweets() == [9, 9, 2]

  rows = ride.screen().lines()
  expect rows[1].contains("★ Yours #3 ") and rows[1].contains(" 202 µl")
  expect rows[3].contains("◆ Hers #3 ") and rows[3].contains(" 202 µl")
}

test "a match says nothing of a bet from before it" {
  var ride = Ride.new(seed: 2)
  ride.press("\t\r")
  if each(true, false) { ride.resize(80, 25) } else { ride.wait_for_finish(:favorite) }
  ride.press("m")
  expect ride.headline().starts_with("Tab finds a drop")
}

test "a win and its line outlast a resize" {
  var ride = Ride.new(seed: 2)
  ride.press("\t\r")
  ride.wait_for_finish(:favorite)
  ride.resize(90, 20)
  expect ride.says("You 1, sis 0, tied 0") and ride.headline().starts_with("Your drop won!")
}

table news(is_yours_off: Bool, is_hers_off: Bool) -> Str {
  true  | false => "Your drop won!"
  false | true  => "Your sister's drop got there first."
  true  | true  => "A dead heat!"
  false | false => "First off the glass wins."
}

test "the headline and the score go to whichever drop left the glass first" {
  var app = beaded_app(14, 8), told = Map<Text, Int>(), has_merged = false
  expect text(app).starts_with("The arrows move your finger.")
  for _ in 0..40 {
    app.bet()
    while app.glass.find(:favorite) is some(yours) and app.glass.find(:rival) is some(hers) {
      has_merged = has_merged or yours == hers
      expect text(app)
        .starts_with(if yours == hers { "The two drops have merged!" } else { news(false, false) })
      app.tick()
    }

    // The result stands, whatever the other drop goes on to do.
    result = news(app.glass.find(:favorite) is none, app.glass.find(:rival) is none)
    told.increment(result)
    for _ in 0..40 {
      expect text(app).starts_with(result)
      app.tick()
    }

    won = told.get(news(true, false)) else 0
    lost = told.get(news(false, true)) else 0
    tied = told.get(news(true, true)) else 0
    expect sidebar.rows_of(app)[0].contains("You {won}, sis {lost}, tied {tied}")
  }

  expect told.size == 3 and has_merged
}
