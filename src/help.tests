// These tests read the help card as a player would, by the keys and from the screen.
import ./keyboard { down, escape, page_down, page_up, up }
import ./rides { Ride }

const hint = "Up and Down scroll"

fn ride_with_help(columns: Int, rows: Int, is_in_match: Bool) -> Ride {
  var ride = Ride.new(columns, rows)
  ride.press(if is_in_match { "m?" } else { "?" })
  ride
}

// The rows inside the card's border, without its scroll bar.
fn Ride.card(edit self) -> List<Text> {
  lines = @screen().lines()
  top = lines.find_where(line => line.contains("╭ How to play")) else panic("it isn't open")
  left = lines[top].cut_text("╭ How to play").0.char_count()
  right = left + (lines[top].char_list()[left..].find('╮') else panic("it has no corner"))
  cells = lines[top + 1..].map(line => line.char_list())
  bottom = cells.find_where(row => row[left] == '╰') else panic("it has no bottom")
  cells[..bottom].map(row => row[left + 1..right].map(cell => "{cell}").join("").replace("┃", " "))
}

fn words_of(rows: [Text]) -> List<Text> { rows.flat_map(row => row.words().map(word => "{word}")) }

// Presses Down until the card stops, and returns every row that it has shown, in order.
fn Ride.read_card(edit self) -> List<Text> {
  var rows = @card()
  loop {
    before = @card()
    @press(down)
    after = @card()
    if after == before { return rows }
    rows.push(after[after.size - 1])
  }
}

// A screen of 80 by 24 shows them all at once.
fn all_words(is_in_match: Bool) -> List<Text> {
  var ride = ride_with_help(80, 24, is_in_match)
  words = words_of(ride.card())
  expect words.last_items(4).join(" ") == "Win all 20 sweets!" and not ride.says("…")
  words
}

test "on a small screen, Down shows every word of the card, and Up leads back to its first line" {
  (columns, rows) = each((80, 16), (52, 14))
  is_in_match = each(false, true)
  var ride = ride_with_help(columns, rows, is_in_match)
  first = ride.screen()
  expect words_of(ride.read_card()) == all_words(is_in_match)
  expect first.contains(hint) and ride.says(hint)
  ride.press(up.repeat(20))
  expect ride.screen() == first
}

test "scrolling the card doesn't move the finger or smear, even when the keys come at once" {
  (columns, rows) = each((80, 16), (52, 14), (80, 24))
  var ride = Ride.new(columns, rows)
  ride.press("p" + each("w", "mw"))
  before = copy ride.app
  ride.press("?{down.repeat(30)}{up}{escape}")
  expect not ride.says("How to play") and ride.app.finger == before.finger
  expect ride.app.glass == before.glass and ride.app.smearing == before.smearing
}

test "Page Down and Page Up scroll the card too, and it opens again at its first line" {
  var ride = ride_with_help(52, 14, each(false, true))
  first = ride.screen()
  ride.press(page_down.repeat(3))
  expect ride.says("Win all 20 sweets!") and not ride.says("arrows, hjkl")
  ride.press(each(page_up.repeat(3), "??"))
  expect ride.screen() == first
}

// From the smallest screen that has to work, to a little past where the card fits whole.
type Columns = Int where 52 <= it <= 82
type Rows = Int where 14 <= it <= 32

test "on any screen every word can be read, and it says how just when the card doesn't fit" (
  columns: Columns,
  rows: Rows,
  is_in_match: Bool,
) {
  set_time_limit(120s)
  var ride = ride_with_help(columns, rows, is_in_match)
  (is_hinted, in_sight) = (ride.says(hint), ride.card())
  whole = ride.read_card()
  expect words_of(whole) == all_words(is_in_match) and is_hinted == (whole != in_sight)
  expect ride.says("Win all 20 sweets!")
}

test "the card follows a resize while it's open" {
  is_in_match = each(false, true)
  var ride = ride_with_help(80, 24, is_in_match)
  whole = ride.card()
  ride.resize(52, 14)
  expect ride.says(hint) and words_of(ride.read_card()) == words_of(whole)
  ride.resize(80, 24)
  expect ride.card() == whole and not ride.says(hint)
}
