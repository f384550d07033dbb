// These tests press the ride's keys, and look at what each one did.
import ./glass { Spot }
import ./keyboard { down, escape, left, right, up, with_shift }
import ./rides { Ride }

test "p stops the rain, and starts it again" {
  var ride = Ride.new()
  ride.press("p")
  before = ride.screen()
  ride.wait(1s)
  expect ride.screen() == before and before.contains("Paused")

  fallen = ride.app.glass.ledger.fallen
  ride.press("p")
  ride.wait(1s)
  expect ride.app.glass.ledger.fallen > fallen
}

test "+ and - change the speed, from parked to the top speed" {
  var ride = Ride.new()
  ride.press("+=")
  expect ride.says(" 60 km/h")
  ride.press("+".repeat(20))
  expect ride.says(" 120 km/h")
  ride.press("-".repeat(20))
  expect ride.says(" 0 km/h")
}

test "each arrow and letter moves the finger one cell, or five with Shift" {
  (arrow, letter, columns, rows) =
    each((left, "h", -1, 0), (down, "j", 0, 1), (up, "k", 0, -1), (right, "l", 1, 0))
  for (keys, cells) in [
    ("{arrow}", 1),
    ("{letter}", 1),
    (with_shift(arrow), 5),
    (letter.upper_ascii(), 5),
  ] {
    var ride = Ride.new(80, 30)
    start = ride.app.finger
    ride.press(keys)
    expect ride.app.finger
      == Spot { column: start.column + columns * cells, row: start.row + rows * cells }
  }
}

test "the finger and its smear stay on the glass" {
  var ride = Ride.new()
  ride.press("h".repeat(50) + "k".repeat(50) + "w")
  expect ride.app.finger == Spot { column: 0, row: 0 } and ride.patch_size(:wax) == 5
  ride.press("l".repeat(50) + "j".repeat(50))
  ride.resize(20, 10)
  expect ride.app.glass.contains(ride.app.finger)
}

test "w smears wax wherever the finger goes, until it's pressed again" {
  var ride = Ride.new()
  ride.press("w")
  expect ride.patch_size(:wax) == 11 and ride.says("Smearing wax")
  ride.press(right)
  expect ride.patch_size(:wax) == 14 and ride.says("=")
  ride.press("L")
  expect ride.patch_size(:wax) == 29
  ride.press("wjjj")
  expect ride.patch_size(:wax) == 29
}

test "soap covers wax, e wipes both, and Esc lifts the finger" {
  var ride = Ride.new()
  ride.press("ws")
  expect ride.patch_size(:wax) == 0 and ride.patch_size(:soap) == 11
  ride.press("{escape}lllllll")
  expect ride.patch_size(:soap) == 11 and ride.says("~")
  ride.press("ehhhhhhh")
  expect ride.app.glass.coatings.is_empty()
}

test "you can smear and bet while it's paused" {
  var ride = Ride.new()
  ride.press("pwf")
  expect ride.patch_size(:wax) == 11 and ride.app.glass.find(:favorite) is not none
}

test "Tab lifts the finger, so that it doesn't smear the drop that it finds" {
  var ride = Ride.new()
  ride.press("s\tl")
  expect ride.patch_size(:soap) == 11
}

test "1, 2 and 3 do nothing in free play" {
  var ride = Ride.new()
  before = ride.screen()
  ride.press("123")
  expect ride.screen() == before
  ride.press("m")
  expect ride.stake() == 1
}

test "q quits from the ride, the help card and the trees" {
  var ride = Ride.new(40, 10)
  ride.wait_for_finishers(1)
  ride.press(each("", "?", "t"))
  expect not ride.session.has_quit()
  ride.press("q")
  expect ride.session.has_quit()
}

test "the scenery passes at the car's speed" {
  var ride = Ride.new()
  ride.press("----")
  start = ride.app.meters_driven
  ride.wait(1s)
  expect ride.app.meters_driven == start

  ride.press("+".repeat(9))
  ride.wait(1s)
  expect (ride.app.meters_driven - start - 25.0).abs() < 0.001
}
