// These tests make bets, and follow them to their ends.
import ./drop { Mark }
import ./keyboard { escape }
import ./ride_clock { tick }
import ./rides { Ride, called_off, new_match }
import ./samples { at }

test "Tab and Enter bet on a drop, whose star is in sight until it finishes" {
  var ride = Ride.new(seed: each(1, 2, 3))
  ride.press("\t\r")
  expect ride.app.glass.find(:favorite) == ride.app.finger
  expect ride.screen().count("◆") == 2

  // One star is in the sidebar, and the other on the glass.
  while ride.app.glass.find(:favorite) is not none {
    expect ride.screen().count("★") == 2
    ride.wait(250ms)
  }

  score = ride.app.score
  expect score.won + score.lost + score.tied == 1
  expect ride.says("You {score.won}, sis {score.lost}, tied {score.tied}")
  expect ride.says("off the glass")
}

test "Tab skips a drop that the wind is already moving" {
  (speed, column) = each((0, 10), (120, 20))
  var app = app_with(speed, [(10, 0, 70), (20, 0, 5)])
  app.point_at_contender()
  expect app.finger == at(column, 0)
}

test "a marked drop decides the bet in the tick that it finishes, however many finish with it" {
  var scores = Set<(Int, Int, Int)>()
  for lane in 0..8 {
    var app = app_with(0, List.filled_by(8, each => (5 * each, 7, 4000)))
    app.finger = at(5 * lane, 7)
    app.bet()
    while Mark.all.all(mark => app.glass.find(mark) is not none) {
      expect app.score == Score {}
      app.tick()
    }

    expect app.score == match (app.glass.find(:favorite), app.glass.find(:rival)) {
      (none, none) => Score { tied: 1 }
      (none, some(_)) => Score { won: 1 }
      (some(_), _) => Score { lost: 1 }
    }

    scores.add((app.score.won, app.score.lost, app.score.tied))
  }

  expect scores.size == 3
}

test "a new bet calls off an undecided one, and the old favorite's finish counts for nothing" {
  var app = app_with(0, [(5, 7, 4000), (20, 0, 5), (32, 0, 5)])
  app.finger = at(5, 7)
  app.bet()
  app.finger = at(20, 0)
  app.bet()
  for _ in 0..20 { app.tick() }
  expect app.finishers.kept.map(finisher => finisher.drop.number) == [1]
  expect app.score == Score {} and app.race?.picked == 2 and app.finishers.last_favorite() is none
}

test "the path is where your favorite has been since the last bet" {
  var app = app_with(0, [(5, 0, 400), (17, 0, 400)]), visited = Set<Spot>()
  app.bet()
  while app.glass.find(:favorite) is some(spot) {
    visited.add(spot)
    app.tick()
  }

  expect visited.size >= 7 and app.glass.path == visited

  app.bet()
  expect app.glass.path.keys() == [app.glass.find(:favorite) else panic("no bet")]
}

type Shift = Int where -2 <= it <= 2

test "every trail that your drop leaves is on its path" (seed: u32, shift: Shift, extra: u8) {
  // The lower drop can only slide away from yours. If they merge, it's before that one moves.
  var app = app_with(0, [(20, 0, 3900 + extra), (20 + shift, 2, 4000)], seed)
  app.finger = at(20, 0)
  app.bet()
  app.tick()
  has_merged = app.glass.find(:favorite) == app.glass.find(:rival)
  for spot, _ in app.glass.trails {
    expect app.glass.path.has(spot) == (spot.row == 0 or has_merged)
  }
}

test "a drop that's out of sight stays there, so shrinking the screen can't win a race" {
  var app = app_with(0, [(30, 0, 400), (2, 0, 5)])
  app.finger = at(30, 0)
  app.bet()
  app.fit(20, 8)
  for _ in 0..100 { app.tick() }
  expect app.glass.find(:favorite) == at(30, 0) and app.score == Score {}

  app.fit(40, 8)
  for _ in 0..400 { app.tick() }
  expect app.finishers.last_favorite() is not none and app.score == Score {}
}

test "a drop that's out of sight can't swallow yours at the finish line" {
  var app = app_with(0, [(20, 7, 900), (20, 5, 200), (2, 0, 5)])
  app.fit(40, 7)
  app.finger = at(20, 5)
  app.bet()
  for _ in 0..200 { app.tick() }
  expect app.score == Score { won: 1 } and app.glass.drops[at(20, 7)].volume == 900
}

test "hiding your sister's drop calls the bet off, and yours still gets its starred tree" {
  var ride = Ride.new(120, 30, seed: 4)
  ride.press("p\t\t\t\t\t\r")
  picked = ride.app.race?.picked else panic("no bet")
  ride.resize(80, 24)
  expect ride.headline() == called_off and ride.says("out of sight")

  ride.press("p")
  ride.wait_for_finish(:favorite)
  expect ride.says("You 0, sis 0, tied 0") and ride.headline() == called_off
  ride.press("t")
  ride.resize(80, 400)
  expect ride.says("★, made of") and ride.says("★ #{picked} ")
}

test "growing back doesn't revive a bet, and the next one counts" {
  set_time_limit(120s)
  var ride = Ride.new(120, 30, seed: 2)
  ride.press("p\t\r")
  spots = Mark.all.map(mark => ride.app.glass.find(mark))
  ride.resize(80, 24)
  ride.resize(120, 30)
  expect Mark.all.map(mark => ride.app.glass.find(mark)) == spots and not spots.has(none)
  expect ride.headline() == called_off

  ride.press("p")
  for mark in Mark.all { ride.wait_for_finish(mark) }
  expect ride.bets_counted() == 0 and ride.headline() == called_off

  ride.press("\t\r")
  expect ride.headline().starts_with("First off the glass wins.")
  for mark in Mark.all { ride.wait_for_finish(mark) }
  expect ride.bets_counted() == 1
}

test "one more row or column of glass calls the bet off, and so does one less" {
  (columns, rows) = each((80, 25), (80, 23), (81, 24), (79, 24))
  var ride = Ride.new()
  ride.press("\t\r")
  ride.resize(columns, rows)
  expect ride.headline() == called_off
}

test "a resize that leaves the glass the same size calls off nothing" {
  var ride = Ride.new()
  ride.press("\t\r")
  for columns in [52, 80, 52] {
    ride.resize(columns, 24)
    expect (ride.app.glass.columns, ride.app.glass.rows) == (50, 20)
    expect ride.headline().starts_with("First off the glass wins.")
  }

  ride.wait_for_finish(:favorite)
  expect ride.bets_counted() == 1
}

test "a resize behind the help card or the trees calls the bet off too" {
  var ride = Ride.new()
  ride.wait_for_finishers(1)
  ride.press("\t\r" + each("?", "t"))
  ride.resize(80, 20)
  ride.press(escape)
  ride.wait(tick)
  expect ride.headline() == called_off
}

test "a bet takes the nearest drop that clings in the top seven of twenty rows" {
  var ride = new_match(52, 24)
  lay(edit ride.app, [(20, 19, 5), (20, 7, 5), (20, 5, 400), (26, 6, 5), (20, 0, 5), (38, 7, 5)])
  ride.app.finger = at(20, 19)
  ride.press("\r")
  expect ride.spot(:favorite) == at(26, 6) and ride.spot(:rival) == at(38, 7)
}

test "if there's no drop for one of you, the screen says so, and no sweet or mark moves" {
  var ride = new_match(52, 24)
  (other, words) =
    each((at(20, 7), "No drop clings near the top."), (at(20, 6), "No drop for your sister."))
  lay(edit ride.app, [(other.column, other.row, 5)])
  if other.row == 7 { ride.app.glass.catch_rain(at(30, 2), 400) }
  ride.app.glass.pick(:rival, other)
  (glass, headline) = (copy ride.app.glass, ride.headline())
  ride.press("\r")
  expect ride.says(words) and ride.sweets() == [10, 10, 0] and ride.dabs() == [5, 5]
  expect ride.app.glass == glass and ride.app.race is none and ride.headline() == headline
}

test "in a match, neither drop is sliding when the stakes go in" {
  var ride = Ride.new(seed: 24)
  ride.press("pm3\t\r")
  expect ride.sweets() == [7, 7, 6] and ride.says("◆ Hers #") and not ride.says("sliding")
}

test "your sister passes over a sliding drop in a match, but not in free play" {
  (keys, hers) = each(("----m", at(40, 2)), ("----", at(22, 2)))
  var ride = Ride.new()
  ride.app.finger = at(22, 2)
  ride.press("{keys}w{escape}")
  lay(edit ride.app, [(10, 2, 70), (22, 2, 70), (40, 2, 30)])
  ride.app.finger = at(10, 2)
  ride.press("\r")
  expect ride.spot(:favorite) == at(10, 2) and ride.spot(:rival) == hers
}

test "if every other drop is sliding, there's none for your sister, and no sweet or mark moves" {
  var ride = new_match()
  ride.app.finger = at(22, 2)
  ride.press("w")
  lay(edit ride.app, [(10, 2, 70), (22, 2, 70)])
  ride.app.finger = at(10, 2)
  glass = copy ride.app.glass
  ride.press("\r")
  expect ride.says("No drop for your sister.") and ride.sweets() == [10, 10, 0]
  expect ride.app.glass == glass and ride.app.race is none
}
