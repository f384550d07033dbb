import ./keyboard { escape }
import ./ride_clock { tick }
import ./rides { Ride }

test "a seed repeats its rain" {
  var first = Ride.new(seed: 7), again = Ride.new(seed: 7), other = Ride.new(seed: 8)
  expect first.screen() == again.screen() and first.screen() != other.screen()
}

test "the first race in README.md goes as it says, however soon you pause" {
  set_time_limit(120s)
  var ride = Ride.new(seed: 7)
  ride.wait(each(0s, 1s, 5s, 20s))
  ride.press("p")
  expect ride.says("40 km/h ─ Paused (p to go on)")
  ride.press("\t\r")
  racing = "First off the glass wins. Wax speeds a drop up, and soap holds it back."
  expect ride.says("[★]") and ride.screen().count("◆") == 2 and ride.headline() == racing

  ride.press("p")
  while ride.app.has_bet_on() { ride.wait(tick) }
  results = [
    ("Your drop won! t shows its tree, and Tab finds another.", "You 1, sis 0, tied 0"),
    ("Your sister's drop got there first. Tab finds another.", "You 0, sis 1, tied 0"),
    ("A dead heat! t shows the tree, and Tab finds another.", "You 0, sis 0, tied 1"),
  ]
  (line, top) = (ride.headline(), ride.screen().lines()[0])
  expect results.any(((words, score)) => line == words and top.contains(score))
  ride.press("t")
  expect ride.says(", made of ")
}

test "the glass follows the screen's size, and a squeeze loses no drop" {
  var ride = Ride.new()
  ride.press("p" + "HK".repeat(8))  // In the corner, the squeeze doesn't move the finger.
  before = ride.screen()
  ride.resize(10, 6)
  expect ride.app.glass.columns == 8

  ride.resize(80, 24)
  expect ride.screen() == before
}

test "the sidebar needs 70 columns" {
  columns = each(69, 70)
  var ride = Ride.new(columns, 24)
  expect ride.says("Water") == (columns == 70)
}

test "a narrow screen has no sidebar, and still says how the race stands" {
  var ride = Ride.new(60, 20)
  ride.press("f")
  expect ride.app.glass.columns == 58 and ride.says("First off the glass wins")
}

test "a narrow screen still says how to get help, quit and leave the trees" {
  var ride = Ride.new(each(20, 40, 72), 12)
  expect ride.says("? all keys  q quit")
  ride.wait_for_finishers(1)
  ride.press("t")
  expect ride.says("t back")
}

type Extent = Int where 0 <= it <= 90

type Action = press(u8) | wait | resize(Extent, Extent)

test "no keys, at any screen size, break the ride" (seed: u32, actions: List<Action>) {
  set_time_limit(120s)
  var ride = Ride.new(72, 9, seed)
  for action in actions {
    match action {
      :press(choice) => {
        events = ride.session.active_events()
        ride.session.send_event(events[choice % events.size])
        _ = ride.frame()
      }
      :wait => ride.wait(250ms)
      :resize(columns, rows) => ride.resize(columns, rows / 5)
    }

    // An undecided race always has your drop in it.
    if ride.app.race is some(race) and race.outcome is none {
      expect ride.app.glass.find(:favorite) is not none
    }
  }
}

test "only the screen's size sets the finish line, whichever key is pressed" {
  var ride = Ride.new(each(90, 73, 72, 70, 69, 60, 40, 25, 10), 16)
  ride.press("+".repeat(8))
  ride.wait_for_finishers(1)  // Now t has a tree to open.
  size = (ride.app.glass.columns, ride.app.glass.rows)
  for event in ride.session.active_events() {
    ride.session.send_event(event)
    _ = ride.frame()
    ride.wait(tick)
    expect (ride.app.glass.columns, ride.app.glass.rows) == size
    ride.press(escape)  // This closes whatever the key opened.
    ride.wait(tick)
    expect (ride.app.glass.columns, ride.app.glass.rows) == size
  }
}
