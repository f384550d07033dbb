// The card that explains the keys and the picture.
import extra/tui { Run, Style }
import unicode/wrapping

const free_play_keys: List<(Text, Text)> = [
  ("w  s  e", "start or stop smearing wax or soap, or wiping"),
  ("u", "take back a stroke, through your latest 20"),
  ("Enter, f", "bet on the drop nearest your finger"),
  ("m", "start a match against your sister"),
]

const match_keys: List<(Text, Text)> = [
  ("w  s  e", "use a dab to wax, soap or wipe (u won't undo it)"),
  ("Enter, f", "bet on the nearest drop that clings up high"),
  ("m", "give up the match"),
]

const finger_keys: List<(Text, Text)> = [
  ("arrows, hjkl", "move your finger, farther with Shift"),
  ("Tab", "point at a heavy drop near the top"),
]

const other_entries: List<(Text, Text)> = [
  ("+  -", "drive faster or slower"),
  ("t", "see the finishers' trees"),
  ("p  q", "pause, quit"),
  ("", ""),
  ("· • ● ◉", "drops, which slide when the pull beats the grip"),
  ("★  ◆", "your favorite, and your sister's"),
  ("│ \u{2572} ‾", "wet tracks, which are quick and draw drops in"),
  ("===", "wax, which is slick and takes no trail"),
  ("~~~", "soap, which clings until a thick trail wets it"),
]

const match_rules = "In a match you each get 10 sweets, and 5 dabs to cheat with. "
  + "1, 2 or 3 sets the stake. A bet is final, on a drop in the top third, and puts the stake from "
  + "you both in the pot. The winner takes the pot, and a tie leaves it."

// This follows the rules, and is never split over two rows.
const goal = "Win all 20 sweets!"

const symbol_width = 14

// With this many columns no meaning wraps, and the card fits a screen of 24 rows.
pub const full_width = 62

// The card's rows, wrapped to this many columns. A meaning that wraps stays beside the symbols.
pub fn rows(is_in_match: Bool, columns: Int) -> List<List<Run>> {
  keys = if is_in_match { match_keys } else { free_play_keys }
  var card = List<List<Run>>()
  for (symbol, meaning) in finger_keys + keys + other_entries {
    for index, text in wrapped(meaning, columns - symbol_width) {
      key = if index == 0 { symbol[..] } else { "" }
      card.push([
        Run { text: key.pad_end(symbol_width), style: Style { bold: true } },
        Run { text },
      ])
    }
  }

  var rules = wrapped(match_rules, columns)
  edit last = rules[rules.size - 1]
  if "{last} {goal}".char_count() <= columns { last.add(" {goal}") } else { rules.push(goal) }
  card.push([])
  for text in rules { card.push([Run { text }]) }
  card
}

fn wrapped(text: Str, columns: Int) -> List<Text> {
  wrapping.at_spaces(text, F64(columns), word => F64(word.char_count()))
}
