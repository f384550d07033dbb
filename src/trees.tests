// Drop 2 was picked, swallowed 3 and 4, and was swallowed by 1.
import ./keyboard { down, escape, left, right }
import ./rides { Ride }

fn sample() -> Finisher {
  var root = Drop.new(1, 50), picked = Drop.new(2, 9)
  picked.set_mark(:favorite, true)
  picked.absorb(Drop.new(3, 1))
  picked.absorb(Drop.new(4, 5))
  picked.leave_trail(3)
  root.absorb(Drop.new(5, 4))
  root.absorb(picked)
  root.leave_trail(6)
  Finisher { place: 7, drop: Frozen.of(root), picked: 2 }
}

test "a whole tree has a row for each drop, with that drop's own sum" {
  var session = ui.Session.new((60, 7))
  frame = session.render((edit provider) => with ui.View = edit provider { in_full(sample()) })
  lines = frame.text().lines()
  expect lines[0].contains("Finisher 7 ★, made of 5 raindrops")
  expect lines[1..6].map(line => line.trim_prefix("│").trim_suffix("│").trim_end()) == [
    "#1 60 µl = 50 fallen + 16 absorbed - 6 trail",
    "├─★ #2 12 µl = 9 fallen + 6 absorbed - 3 trail",
    "│ ├─#4 5 µl",
    "│ └─#3 1 µl",
    "└─#5 4 µl",
  ]
}

test "a summary has the drops that the finisher swallowed itself, as far as they fit" {
  rows: Size = each(2, 9)
  var session = ui.Session.new((26, 9))
  frame =
    session.render((edit provider) => with ui.View = edit provider { summary(sample(), rows) })
  whole: List<Str> = ["#1 60 µl", "├─★ #2 12 µl", "└─#5 4 µl"]
  expect frame.text().trim_end().lines().map(line => line.trim_end()) == whole.first_items(rows)
}

test "in a match, h and l go through the finishers, and the ride's keys wait behind the trees" {
  var ride = Ride.new()
  ride.wait_for_finishers(3)
  ride.press("pm")
  before = copy ride.app
  ride.press("t")
  expect ride.says("Finisher 3,")
  for (key, place) in [("l", 3), ("h", 2), ("h", 1), ("h", 1), ("l", 2)] {
    ride.press(key)
    expect ride.says("Finisher {place},")
  }

  for key in "mw3\r+p?".chars {
    ride.press("{key}")
    expect ride.says("Finisher 2,")
  }

  ride.press("t")
  expect ride.says("40 km/h ─ Paused (p to go on)")
  expect ride.app.finger == before.finger and ride.app.glass == before.glass
  expect ride.sweets() == [10, 10, 0] and ride.dabs() == [5, 5] and ride.stake() == 1
}

test "t shows the favorite's whole tree, with a star on the bead that was picked" {
  var ride = Ride.new()
  ride.press("\t\r")
  picked = ride.app.race?.picked else panic("no bet")
  ride.wait_for_finish(:favorite)
  ride.wait(3s)
  finisher = ride.app.finishers.kept[ride.app.finishers.last_favorite() else panic("not kept")]
  expect ride.says("Finisher {finisher.place} ★")

  ride.press("t")
  ride.resize(120, 400)
  screen = ride.screen()
  expect screen.count("#") == finisher.drop.raindrop_count() and screen.contains("★ #{picked} ")
  expect screen.contains("#{finisher.drop.number} {finisher.drop.volume} µl = ")
}

test "the arrows go through the finishers and scroll a tree, while the rain waits" {
  var ride = Ride.new()
  ride.press("t")
  expect ride.app.open_tree is none and ride.says("None yet")

  ride.wait(10s)
  last = ride.app.finishers.kept.size
  fallen = ride.app.glass.ledger.fallen
  ride.press("t{right}")
  ride.wait(1s)
  expect ride.says("Finisher {last},") and ride.app.glass.ledger.fallen == fallen
  ride.press(left.repeat(last + 1))
  ride.resize(80, 8)  // This is too short for the tree.
  top = ride.screen()
  expect top.contains("Finisher 1,")
  ride.press(down)
  expect ride.screen() != top
  ride.press(right)
  expect ride.says("Finisher 2,")

  ride.press(escape)
  ride.wait(1s)
  expect ride.app.glass.ledger.fallen > fallen
}
