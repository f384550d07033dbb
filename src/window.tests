import colors { ColorSupport }
import ./rides { Ride }

test "the window starts out beaded, and soon has tracks" {
  var ride = Ride.new()
  expect ride.screen().count("•") > 40
  ride.wait(10s)
  expect ride.says("\u{2572}")
}

test "a terminal with few colors gets black behind the glass" {
  var ride = Ride.new()
  (palette, has_backdrop) = each(
    (ColorSupport.true_color, true),
    (ColorSupport.ansi256, true),
    (ColorSupport.ansi16, false),
    (ColorSupport.no_color, false),
  )
  ride.app.set_palette(palette)
  runs = ride.frame().runs()[5]
  expect runs.any(run => run.style.background is :rgb(_, _, _)) == has_backdrop
}

test "the title says what the finger is smearing" {
  var ride = Ride.new()
  for (key, words) in [("w", "Smearing wax"), ("s", "Smearing soap"), ("e", "Wiping")] {
    ride.press(key)
    expect ride.says("{words} ({key} to stop)")
  }
}

test "while it's paused, the title still says what the finger is smearing, and names both keys" {
  columns = each(41, 69, 70, 79, 80, 120)
  var ride = Ride.new(columns, 24)
  ride.press("p" + "+".repeat(8))
  for (key, words) in [("w", "smearing wax"), ("s", "smearing soap"), ("e", "wiping")] {
    ride.press(key)
    top = ride.screen().lines()[0]
    expect top.contains("Paused (p), {words} ({key} to stop)")
    if columns >= 80 { expect top.contains("120 km/h") }
  }

  ride.press("e")
  expect ride.says("120 km/h ─ Paused (p to go on)")
}

test "a newcomer can see that m starts a match" {
  var ride = Ride.new(each(32, 52, 80), 14)
  expect ride.says("m starts a match")
  ride.press("m")
  expect not ride.says("m starts a match")
}

test "the words on the window's edge leave its corners, however narrow it is" {
  var ride = Ride.new(each(20, 30, 52), 8)
  ride.press(each("", "m"))
  edge = ride.screen().lines()[5]
  expect edge.starts_with("╰ ") and edge.ends_with("╯")
}
