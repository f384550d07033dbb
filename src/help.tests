// These tests read the help card as a player would, by the keys and from the screen.
import ./keyboard { down, escape, page_down, page_up, up }
import ./race { Score }
import ./ride_clock { tick }
import ./rides { Ride }

const hint = "Up and Down scroll"

fn ride_with_help(columns: Int, rows: Int, is_in_match: Bool) -> Ride {
  var ride = Ride.new(columns, rows)
  ride.press(if is_in_match { "m?" } else { "?" })
  ride
}

// The rows inside the card's border, without its scroll bar.
fn Ride.card(edit self) -> List<Text> {
  lines = @screen().lines()
  top = lines.find_where(line => line.contains("╭ How to play")) else panic("it isn't open")
  left = lines[top].cut_text("╭ How to play").0.char_count()
  right = left + (lines[top].char_list()[left..].find('╮') else panic("it has no corner"))
  cells = lines[top + 1..].map(line => line.char_list())
  bottom = cells.find_where(row => row[left] == '╰') else panic("it has no bottom")
  cells[..bottom].map(row => row[left + 1..right].map(cell => "{cell}").join("").replace("┃", " "))
}

fn words_of(rows: [Text]) -> List<Text> { rows.flat_map(row => row.words().map(word => "{word}")) }

// Presses Down until the card stops, and returns every row that it has shown, in order.
fn Ride.read_card(edit self) -> List<Text> {
  var rows = @card()
  loop {
    before = @card()
    @press(down)
    after = @card()
    if after == before { return rows }
    rows.push(after[after.size - 1])
  }
}

// A screen of 80 by 24 shows them all at once.
fn all_words(is_in_match: Bool) -> List<Text> {
  var ride = ride_with_help(80, 24, is_in_match)
  words = words_of(ride.card())
  expect words.last_items(4).join(" ") == "Win all 20 sweets!" and not ride.says("…")
  words
}

test "? explains the keys, and Esc goes back" {
  var ride = Ride.new()
  expect ride.says("? all keys  q quit")
  ride.press("?")
  expect ride.says("start or stop smearing wax or soap, or wiping")
  ride.press(escape)
  expect not ride.says("How to play")
  ride.press("?q")
  expect ride.session.has_quit()
}

test "the card fits 80 by 24 above the list of keys, and explains the keys that work now" {
  is_in_match = each(false, true)
  var ride = Ride.new()
  ride.press(each("", "p") + if is_in_match { "m?" } else { "?" })
  for words in ["How to play", "arrows, hjkl", "~~~", "sets the stake", "Win all 20 sweets!"] {
    expect ride.says(words)
  }

  expect not ride.says("…") and not ride.says("┃")  // Nothing is cut off, and nothing scrolls.
  expect ride.last_line().contains("close")
  for words in ["smearing", "start a match", " u             take back a stroke"] {
    expect ride.says(words) != is_in_match
  }

  for words in ["use a dab", "give up the match", "(u won't undo it)"] {
    expect ride.says(words) == is_in_match
  }
}

test "on a small screen, Down shows every word of the card, and Up leads back to its first line" {
  (columns, rows) = each((80, 16), (52, 14))
  is_in_match = each(false, true)
  var ride = ride_with_help(columns, rows, is_in_match)
  first = ride.screen()
  expect words_of(ride.read_card()) == all_words(is_in_match)
  expect first.contains(hint) and ride.says(hint)
  ride.press(up.repeat(20))
  expect ride.screen() == first
}

test "scrolling the card doesn't move the finger or smear, even when the keys come at once" {
  (columns, rows) = each((80, 16), (52, 14), (80, 24))
  var ride = Ride.new(columns, rows)
  ride.press("p" + each("w", "mw"))
  before = copy ride.app
  ride.press("?{down.repeat(30)}{up}{escape}")
  expect not ride.says("How to play") and ride.app.finger == before.finger
  expect ride.app.glass == before.glass and ride.app.smearing == before.smearing
}

test "Page Down and Page Up scroll the card too, and it opens again at its first line" {
  var ride = ride_with_help(52, 14, each(false, true))
  first = ride.screen()
  ride.press(page_down.repeat(3))
  expect ride.says("Win all 20 sweets!") and not ride.says("arrows, hjkl")
  ride.press(each(page_up.repeat(3), "??"))
  expect ride.screen() == first
}

// From the smallest screen that has to work, to a little past where the card fits whole.
type Columns = Int where 52 <= it <= 82
type Rows = Int where 14 <= it <= 32

test "on any screen every word can be read, and it says how just when the card doesn't fit" (
  columns: Columns,
  rows: Rows,
  is_in_match: Bool,
) {
  set_time_limit(120s)
  var ride = ride_with_help(columns, rows, is_in_match)
  (is_hinted, in_sight) = (ride.says(hint), ride.card())
  whole = ride.read_card()
  expect words_of(whole) == all_words(is_in_match) and is_hinted == (whole != in_sight)
  expect ride.says("Win all 20 sweets!")
}

test "the card follows a resize while it's open" {
  is_in_match = each(false, true)
  var ride = ride_with_help(80, 24, is_in_match)
  whole = ride.card()
  ride.resize(52, 14)
  expect ride.says(hint) and words_of(ride.read_card()) == words_of(whole)
  ride.resize(80, 24)
  expect ride.card() == whole and not ride.says(hint)
}

test "the ride waits behind the help card, and the bet is still on after it" {
  var ride = Ride.new()
  ride.press("\t\r?")
  (glass, frame) = (copy ride.app.glass, ride.frame().runs())
  ride.wait(25s)
  expect ride.app.score == Score {}
  expect ride.app.glass == glass and ride.frame().runs() == frame

  ride.press(escape)
  ride.wait(tick)
  expect ride.app.glass.ledger.fallen > glass.ledger.fallen
  expect ride.headline().starts_with("First off the glass wins.")
}

test "closing the help card leaves a paused ride paused" {
  var ride = Ride.new()
  ride.press("p")
  before = ride.screen()
  ride.press("?")
  ride.press(each(escape, "?"))
  ride.wait(1s)
  expect ride.screen() == before and before.contains("Paused")
}

test "closing the help card on a narrow screen doesn't strand your drop" {
  var ride = Ride.new(60, 20, seed: 2)
  last_row = ride.app.glass.rows - 1
  ride.press("\t\r")
  while ride.app.glass.find(:favorite) is some(spot) and spot.row < last_row { ride.wait(tick) }
  ride.press("?")
  ride.wait(2s)
  expect ride.app.glass.find(:favorite)?.row == last_row
  ride.press(escape)
  ride.wait(2s)
  expect ride.app.glass.find(:favorite) is none and ride.bets_counted() == 1
}

test "u behind the help card is lost, and works once the card is closed" {
  var ride = Ride.new()
  ride.press("pw{escape}")
  ride.press("?u{escape}")
  expect ride.wax_and_soap() == (11, 0) and not ride.says("How to play")
  ride.press("u")
  expect ride.app.glass.coatings.is_empty()
}

test "in a match, the ride's keys wait behind the help card" {
  var ride = Ride.new()
  ride.wait_for_finishers(3)
  ride.press("pm" + "tlhhhl" + "mw3\r+p?" + "t")  // The same keys have waited behind the trees.
  (before, screen) = (copy ride.app, ride.screen())
  for key in "?my3w\r+tp".chars {
    ride.press("{key}")
    expect ride.says("How to play")
  }

  ride.press(escape)
  expect ride.screen() == screen
  expect ride.app.finger == before.finger and ride.app.glass == before.glass
  expect ride.app.game == before.game
}
