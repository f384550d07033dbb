// These tests read why a key was refused, beside the list of keys.
import ./ride_clock { tick }
import ./rides { Ride, called_off }

const no_trees = "No drop has finished yet."
const no_stroke = "Nothing to take back."
const bet_is_on = "A bet's a bet."

// Whatever stands between a match's dabs and the list of keys.
fn Ride.notice(edit self) -> Text {
  @last_line().cut_text("? all keys").0.trim_prefix("Dabs: you 5, sis 5").trim()
}

test "each key's notice replaces the last, and leaves the line under the window alone" {
  var ride = Ride.new()
  ride.press("pm3\t\r")
  headline = ride.headline()
  for (key, words) in [
    ("t", no_trees),
    ("u", no_stroke),
    ("t", no_trees),
    ("\r", bet_is_on),
    ("l", ""),
  ] {
    ride.press(key)
    expect ride.notice() == words and ride.headline() == headline
  }
}

test "that a bet's a bet goes when a resize calls it off, with no key" {
  var ride = Ride.new()
  ride.press("pm3\t\r\r")
  expect ride.notice() == bet_is_on
  ride.resize(80, 25)
  expect ride.notice() == ""
  expect ride.headline() == "Resized, so the bet is off. The pot of 6 stays. Tab finds another."
}

test "that there's nothing to take back outlasts a resize" {
  var ride = Ride.new()
  ride.press("pmu")
  ride.resize(80, 25)
  expect ride.notice() == no_stroke
}

test "before the first finisher, t says that there's none, until the next key" {
  var ride = Ride.new(each(26, 60, 80), 24)
  ride.press("pw")
  before = ride.screen()
  expect not before.contains(no_trees)
  for _ in 0..2 {
    ride.press("t")
    ride.wait(5s)
    rows = ride.screen().lines()
    expect rows[23].starts_with(no_trees)
      and rows[..23].join("\n") == before.lines()[..23].join("\n")
  }

  ride.press("w")
  expect not ride.says(no_trees) and ride.app.smearing is none
}

test "t's notice leaves the bet's line and the first keys, and goes when a drop finishes" {
  var ride = Ride.new()
  ride.press("\t\r")
  ride.resize(80, 25)
  ride.press("t")
  while ride.app.finishers.kept.is_empty() {
    expect ride.says("{no_trees}  ? all keys  q quit") and ride.headline() == called_off
    ride.wait(tick)
  }

  expect not ride.says(no_trees) and ride.app.open_tree is none
}
