import ./drop { Mark }
import ./keyboard { escape }
import ./ride_clock { tick }
import ./rides { Ride, called_off }

test "a seed repeats its rain" {
  var first = Ride.new(seed: 7), again = Ride.new(seed: 7), other = Ride.new(seed: 8)
  expect first.screen() == again.screen() and first.screen() != other.screen()
}

test "the glass follows the screen's size, and a squeeze loses no drop" {
  var ride = Ride.new()
  ride.press("p" + "HK".repeat(8))  // In the corner, the squeeze doesn't move the finger.
  before = ride.screen()
  ride.resize(10, 6)
  expect ride.app.glass.columns == 8

  ride.resize(80, 24)
  expect ride.screen() == before
}

test "the sidebar needs 70 columns" {
  columns = each(69, 70)
  var ride = Ride.new(columns, 24)
  expect ride.says("Water") == (columns == 70)
}

test "Tab and Enter bet on a drop, whose star is in sight until it finishes" {
  var ride = Ride.new(seed: each(1, 2, 3))
  ride.press("\t\r")
  expect ride.app.glass.find(:favorite) == ride.app.finger
  expect ride.screen().count("◆") == 2

  // One star is in the sidebar, and the other on the glass.
  while ride.app.glass.find(:favorite) is not none {
    expect ride.screen().count("★") == 2
    ride.wait(250ms)
  }

  score = ride.app.score
  expect score.won + score.lost + score.tied == 1
  expect ride.says("You {score.won}, sis {score.lost}, tied {score.tied}")
  expect ride.says("off the glass")
}

test "a narrow screen has no sidebar, and still says how the race stands" {
  var ride = Ride.new(60, 20)
  ride.press("f")
  expect ride.app.glass.columns == 58 and ride.says("First off the glass wins")
}

test "a narrow screen still says how to get help, quit and leave the trees" {
  var ride = Ride.new(each(20, 40, 72), 12)
  expect ride.says("? all keys  q quit")
  ride.wait_for_finishers(1)
  ride.press("t")
  expect ride.says("t back")
}

type Extent = Int where 0 <= it <= 90

type Action = press(u8) | wait | resize(Extent, Extent)

test "no keys, at any screen size, break the ride" (seed: u32, actions: List<Action>) {
  set_time_limit(120s)
  var ride = Ride.new(72, 9, seed)
  for action in actions {
    match action {
      :press(choice) => {
        events = ride.session.active_events()
        ride.session.send_event(events[choice % events.size])
        _ = ride.frame()
      }
      :wait => ride.wait(250ms)
      :resize(columns, rows) => ride.resize(columns, rows / 5)
    }

    // An undecided race always has your drop in it.
    if ride.app.race is some(race) and race.outcome is none {
      expect ride.app.glass.find(:favorite) is not none
    }
  }
}

test "only the screen's size sets the finish line, whichever key is pressed" {
  var ride = Ride.new(each(90, 73, 72, 70, 69, 60, 40, 25, 10), 16)
  ride.press("+".repeat(8))
  ride.wait_for_finishers(1)  // Now t has a tree to open.
  size = (ride.app.glass.columns, ride.app.glass.rows)
  for event in ride.session.active_events() {
    ride.session.send_event(event)
    _ = ride.frame()
    ride.wait(tick)
    expect (ride.app.glass.columns, ride.app.glass.rows) == size
    ride.press(escape)  // This closes whatever the key opened.
    ride.wait(tick)
    expect (ride.app.glass.columns, ride.app.glass.rows) == size
  }
}

test "hiding your sister's drop calls the bet off, and yours still gets its starred tree" {
  var ride = Ride.new(120, 30, seed: 4)
  ride.press("p\t\t\t\t\t\r")
  picked = ride.app.race?.picked else panic("no bet")
  ride.resize(80, 24)
  expect ride.news() == called_off and ride.says("out of sight")

  ride.press("p")
  ride.wait_for_finish(:favorite)
  expect ride.says("You 0, sis 0, tied 0") and ride.news() == called_off
  ride.press("t")
  ride.resize(80, 400)
  expect ride.says("★, made of") and ride.says("★ #{picked} ")
}

test "growing back doesn't revive a bet, and the next one counts" {
  set_time_limit(120s)
  var ride = Ride.new(120, 30, seed: 2)
  ride.press("p\t\r")
  spots = Mark.all.map(mark => ride.app.glass.find(mark))
  ride.resize(80, 24)
  ride.resize(120, 30)
  expect Mark.all.map(mark => ride.app.glass.find(mark)) == spots and not spots.has(none)
  expect ride.news() == called_off

  ride.press("p")
  for mark in Mark.all { ride.wait_for_finish(mark) }
  expect ride.bets_counted() == 0 and ride.news() == called_off

  ride.press("\t\r")
  expect ride.news().starts_with("First off the glass wins.")
  for mark in Mark.all { ride.wait_for_finish(mark) }
  expect ride.bets_counted() == 1
}

test "one more row or column of glass calls the bet off, and so does one less" {
  (columns, rows) = each((80, 25), (80, 23), (81, 24), (79, 24))
  var ride = Ride.new()
  ride.press("\t\r")
  ride.resize(columns, rows)
  expect ride.news() == called_off
}

test "a resize that leaves the glass the same size calls off nothing" {
  var ride = Ride.new()
  ride.press("\t\r")
  for columns in [52, 80, 52] {
    ride.resize(columns, 24)
    expect (ride.app.glass.columns, ride.app.glass.rows) == (50, 20)
    expect ride.news().starts_with("First off the glass wins.")
  }

  ride.wait_for_finish(:favorite)
  expect ride.bets_counted() == 1
}

test "a resize behind the help card or the trees calls the bet off too" {
  var ride = Ride.new()
  ride.wait_for_finishers(1)
  ride.press("\t\r" + each("?", "t"))
  ride.resize(80, 20)
  ride.press(escape)
  ride.wait(tick)
  expect ride.news() == called_off
}
