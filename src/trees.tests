// Drop 2 was picked, swallowed 3 and 4, and was swallowed by 1.
import ./rides { Ride }

fn sample() -> Finisher {
  var root = Drop.new(1, 50), picked = Drop.new(2, 9)
  picked.set_mark(:favorite, true)
  picked.absorb(Drop.new(3, 1))
  picked.absorb(Drop.new(4, 5))
  picked.leave_trail(3)
  root.absorb(Drop.new(5, 4))
  root.absorb(picked)
  root.leave_trail(6)
  Finisher { place: 7, drop: Frozen.of(root), picked: 2 }
}

test "a whole tree has a row for each drop, with that drop's own sum" {
  var session = ui.Session.new((60, 7))
  frame = session.render((edit provider) => with ui.View = edit provider { in_full(sample()) })
  lines = frame.text().lines()
  expect lines[0].contains("Finisher 7 ★, made of 5 raindrops")
  expect lines[1..6].map(line => line.trim_prefix("│").trim_suffix("│").trim_end()) == [
    "#1 60 µl = 50 fallen + 16 absorbed - 6 trail",
    "├─★ #2 12 µl = 9 fallen + 6 absorbed - 3 trail",
    "│ ├─#4 5 µl",
    "│ └─#3 1 µl",
    "└─#5 4 µl",
  ]
}

test "a summary has the drops that the finisher swallowed itself, as far as they fit" {
  rows: Size = each(2, 9)
  var session = ui.Session.new((26, 9))
  frame =
    session.render((edit provider) => with ui.View = edit provider { summary(sample(), rows) })
  whole: List<Str> = ["#1 60 µl", "├─★ #2 12 µl", "└─#5 4 µl"]
  expect frame.text().trim_end().lines().map(line => line.trim_end()) == whole.first_items(rows)
}

test "in a match, h and l go through the finishers, and the ride's keys wait behind the trees" {
  var ride = Ride.new()
  ride.wait_for_finishers(3)
  ride.press("pm")
  before = copy ride.app
  ride.press("t")
  expect ride.says("Finisher 3,")
  for (key, place) in [("l", 3), ("h", 2), ("h", 1), ("h", 1), ("l", 2)] {
    ride.press(key)
    expect ride.says("Finisher {place},")
  }

  for key in "mw3\r+p?".chars {
    ride.press("{key}")
    expect ride.says("Finisher 2,")
  }

  ride.press("t")
  expect ride.says("40 km/h ─ Paused (p to go on)")
  expect ride.app.finger == before.finger and ride.app.glass == before.glass
  expect ride.sweets() == [10, 10, 0] and ride.dabs() == [5, 5] and ride.stake() == 1
}
