// These tests dab by the keys, and give your sister cause to cheat.
import ./drop { Mark }
import ./keyboard { escape }
import ./rides { Ride, new_match }
import ./samples { at }

test "each dab that changes a cell costs one of five, and moving smears nothing" {
  var ride = Ride.new()
  ride.press("mpJ")
  for (key, wax, soap, left) in [
    ("w", 11, 0, 4),
    ("w", 11, 0, 4),
    ("l", 11, 0, 4),
    ("w", 14, 0, 3),
    ("s", 3, 11, 2),
    ("e", 3, 0, 1),
    ("e", 3, 0, 1),
    ("w", 14, 0, 0),
  ] {
    ride.press(key)
    expect (ride.patch_size(:wax), ride.patch_size(:soap)) == (wax, soap)
    expect ride.dabs() == [left, 5] and ride.says("Paused (p to go on)")
    expect not ride.says("No dabs left.") and ride.says("w wax") == (left > 0)
  }

  glass = copy ride.app.glass
  ride.press(each("s", "w", "e"))
  expect ride.says("No dabs left.") and ride.app.glass == glass and ride.dabs() == [0, 5]
  ride.press("\t\r")
  expect ride.headline() == "First off the glass wins the pot." and not ride.says("s soap")
}

test "a dab in a corner covers what's in sight, and one on no glass at all is free" {
  var ride = new_match()
  ride.press("HK".repeat(6) + "w")
  expect ride.patch_size(:wax) == 5 and ride.dabs() == [4, 5]
  ride.resize(2, 2)
  ride.press("s")
  ride.resize(80, 24)
  expect ride.patch_size(:wax) == 5 and ride.patch_size(:soap) == 0 and ride.dabs() == [4, 5]
}

const waxed = "Your sister waxed her drop!"

// Puts a marked bead in this row, between two ticks.
fn Ride.put(edit self, mark: Mark, row: Int) {
  spots = Mark.all.map(each => {
    if each == mark { Spot { ..@spot(each), row } } else { @spot(each) }
  })

  lay(edit @app, spots.map(spot => (spot.column, spot.row, 1)))
  for each in Mark.all { @app.glass.pick(each, spots[Int(each)]) }
}

fn is_patch(glass: Glass, center: Spot, coating: Coating) -> Bool {
  cells =
    [-1, 0, 1].flat_map(across => [(across, -1), (across, 0), (across, 1)]) + [(-2, 0), (2, 0)]
  cells.all(((across, down)) => {
    glass.coating_at(at(center.column + across, center.row + down)) == coating
  })
}

test "your sister waxes her drop when yours is two rows ahead, once in each race" {
  var ride = new_match()
  ride.bet()
  ride.put(:favorite, 4)
  ride.wait(200ms)
  expect ride.app.glass.coatings.is_empty() and ride.dabs() == [5, 5] and ride.headline() != waxed

  ride.put(:favorite, 5)
  ride.wait(50ms)
  expect is_patch(ride.app.glass, at(22, 3), :wax) and ride.app.glass.coatings.size == 11
  expect ride.dabs() == [5, 4] and ride.headline() == waxed

  for (mark, row) in [(Mark.rival, 8), (:favorite, 12)] {
    ride.put(mark, row)
    ride.wait(200ms)
    expect ride.app.glass.coatings.size == 11 and ride.dabs() == [5, 4]
  }

  ride.run_off(:favorite)
  ride.bet(24)
  expect ride.headline() != waxed
  ride.run_off(:favorite)
  expect ride.app.glass.coatings.size == 22 and ride.dabs() == [5, 3]
}

test "she cheats in the very tick that your drop slides two rows below hers" {
  var ride = new_match()
  ride.bet()
  ride.app.glass.catch_rain(ride.spot(:favorite), 150)
  while ride.spot(:favorite).row < ride.spot(:rival).row + 2 {
    expect ride.app.glass.coatings.is_empty() and ride.dabs() == [5, 5]
    ride.wait(50ms)
  }

  expect is_patch(ride.app.glass, ride.spot(:rival), :wax) and ride.headline() == waxed
}

test "her dab is news for three seconds of the ride, whatever keys are refused" {
  var ride = new_match()
  ride.bet()
  ride.press("p")
  ride.put(:favorite, 5)
  ride.wait(1s)
  expect ride.dabs() == [5, 5]

  ride.press("p")
  ride.wait(2s)
  ride.press("p\r")
  ride.wait(5s)
  expect ride.headline() == waxed and ride.says("A bet's a bet.")
  ride.press("p")
  ride.wait(1s)
  expect ride.headline() == waxed
  ride.wait(50ms)
  expect ride.headline().starts_with("First off the glass wins the pot.")
}

test "a result or a resize replaces the news of her dab at once" {
  var ride = new_match()
  ride.bet()
  ride.put(:favorite, 18)
  ride.wait(50ms)
  expect ride.headline() == waxed

  is_resized = each(false, true)
  if is_resized { ride.resize(80, 25) } else { ride.run_off(:favorite) }
  expect ride.app.game?.news_ticks != 0
  expect ride.headline().starts_with(if is_resized { "Resized" } else { "Your drop won!" })
}

test "if her patch is all wax already, her try is free and unannounced, and she has no other" {
  var ride = new_match()
  ride.bet()
  ride.app.finger = ride.spot(:rival)
  ride.press("w")
  ride.put(:favorite, 5)
  ride.wait(50ms)
  expect ride.dabs() == [4, 5] and ride.headline() != waxed

  ride.press("e")
  ride.wait(200ms)
  expect ride.dabs() == [3, 5] and ride.app.glass.coatings.is_empty()
}

test "she has five dabs for the whole match" {
  var ride = new_match()
  for count in 1..=6 {
    ride.bet(5 * count)
    ride.put(:favorite, 18)
    ride.wait(50ms)
    expect (ride.headline() == waxed) == (count <= 5) and ride.dabs() == [5, 5 - min(count, 5)]
    expect ride.patch_size(:wax) == 11 * min(count, 5)
    ride.run_off(:favorite)
  }
}

test "u can't take back her dab, even once the match is over" {
  var ride = new_match()
  ride.bet()
  ride.put(:favorite, 5)
  ride.wait(50ms)
  ride.press(each("", "my{escape}"))
  ride.press("u")
  expect ride.says("Nothing to take back.") and is_patch(ride.app.glass, at(22, 3), :wax)
}

test "taking back the cleaning restores the cells that she has waxed since, and no others" {
  var ride = Ride.new()
  ride.app.finger = at(23, 3)
  ride.press("----sm")
  ride.bet()
  ride.put(:favorite, 5)
  ride.wait(50ms)
  expect is_patch(ride.app.glass, at(22, 3), :wax)
  ride.press("my{escape}u")
  expect is_patch(ride.app.glass, at(23, 3), :soap) and ride.patch_size(:wax) == 3
}

test "she does nothing in free play, or once a race is over" {
  var ride = new_match()
  is_free_play = each(true, false)
  if is_free_play { ride.press("my{escape}") }
  ride.bet()
  if not is_free_play { ride.resize(80, 25) }
  ride.run_off(:favorite)
  expect ride.app.glass.coatings.is_empty()
}
