// These tests play a match by its keys, and read it from the screen.
import ./drop { Mark }
import ./rides { Ride }

// The first numbers on the screen after this word.
fn Ride.figures(edit self, word: Str, count: Size) -> List<Int> {
  rest = @screen().cut_text(word).1 else return []
  rest.words().filter_map(each => each.trim_suffix(",").to_int()).first_items(count)
}

// Yours, hers and the pot.
fn Ride.sweets(edit self) -> List<Int> { @figures("Sweets: you", 2) + @figures("  Pot", 1) }

fn Ride.dabs(edit self) -> List<Int> { @figures("Dabs: you", 2) }

fn Ride.stake(edit self) -> Int? { @figures("  Stake", 1).first() }

fn Ride.says(edit self, words: Str) -> Bool { @screen().contains(words) }

fn Ride.water_panel(edit self) -> List<Text> {
  @screen().lines()[16..21].map(line => line.cut_text("││").1 else panic("no sidebar"))
}

test "m clears the glass and calls off the bet, but moves no water" {
  var ride = Ride.new()
  ride.press("p\t\rw")
  (before, water) = (copy ride.app.glass, ride.water_panel())
  expect ride.patch_size(:wax) == 11 and water[0].starts_with("fallen")

  ride.press("m")
  expect ride.app.glass.coatings.is_empty() and ride.app.smearing is none
  expect ride.says("Paused (p to go on)") and not ride.says("Resized")
  expect ride.app.glass.drops == before.drops and ride.water_panel() == water
  expect ride.sweets() == [10, 10, 0] and ride.stake() == 1 and ride.dabs() == [5, 5]

  ride.press("p")
  for mark in Mark.all { ride.wait_for_finish(mark) }
  expect ride.says("You 0, sis 0, tied 0") and ride.sweets() == [10, 10, 0]
  expect ride.app.finishers.last_favorite() is not none
}

test "m clears wax and soap that are out of sight too" {
  var ride = Ride.new()
  ride.press("pLLLwJJJsJ")
  ride.resize(40, 12)
  expect ride.app.glass.coatings.any((spot, _) => not ride.app.glass.contains(spot))
  ride.press("m")
  expect ride.app.glass.coatings.is_empty()
}

test "a match says nothing of a bet from before it" {
  var ride = Ride.new(seed: 2)
  ride.press("\t\r")
  if each(true, false) { ride.resize(80, 25) } else { ride.wait_for_finish(:favorite) }
  ride.press("m")
  expect ride.news().starts_with("Tab finds a drop")
}

test "a newcomer can see that m starts a match" {
  var ride = Ride.new(each(32, 52, 80), 14)
  expect ride.says("m starts a match")
  ride.press("m")
  expect not ride.says("m starts a match")
}

test "a match can be read on any screen from 52 by 14, and leaves the glass its size" {
  (columns, rows) = each((52, 24), (52, 14), (69, 14), (70, 14), (80, 14), (120, 40))
  var ride = Ride.new(columns, rows)
  size = (ride.app.glass.columns, ride.app.glass.rows)
  if (columns, rows) == (52, 24) { expect size == (50, 20) }

  for keys in ["m", "p", "m", "y", "m", "my", "\x1b"] {
    ride.press(keys)
    ride.wait(100ms)
    expect (ride.app.glass.columns, ride.app.glass.rows) == size
    if ride.app.game is some(game) and not game.is_over() {
      expect ride.sweets() == [10, 10, 0] and ride.stake() == 1 and ride.dabs() == [5, 5]
    }
  }

  expect ride.app.game is none and not ride.says("Sweets")
}

test "the ride waits behind the question and the last card, and then goes on as it was" {
  is_paused = each(false, true)
  (opening, words, closing) = each(
    ("m", "Do you give up?", "\x1b"),
    ("my", "Your sister won the match.", "\x1b"),
    ("my", "Races: 0 won, 0 lost, 0 tied", "m"),
  )
  var ride = Ride.new()
  if is_paused { ride.press("p") }
  ride.press("m{opening}")
  (glass, screen) = (copy ride.app.glass, ride.screen())
  ride.press("\t\rw3+tp?l")  // The ride's keys wait too.
  ride.wait(2s)
  expect ride.says(words) and ride.screen() == screen and ride.app.glass == glass

  ride.press(closing)
  ride.wait(1s)
  expect not ride.says(words) and (ride.app.glass == glass) == is_paused
}

test "y gives up only when it's asked, and q quits from the question and the last card" {
  var ride = Ride.new()
  ride.press("ymy\x1b")
  expect ride.app.game?.phase == :playing
  ride.press(each("m", "my") + "q")
  expect ride.session.has_quit()
}
