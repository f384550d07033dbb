// The card that explains the keys and the picture.
import extra/term_ui as ui
import extra/tui { Run, Style }
import unicode/wrapping
import ./app { App }
import ./keys
import ./scoreboard

const free_play_entries: List<(Text, Text)> = [
  ("w  s  e", "start or stop smearing wax or soap, or wiping"),
  ("u", "take back a stroke, through your latest 20"),
  ("Enter, f", "bet on the drop nearest your finger"),
  ("m", "start a match against your sister"),
]

const match_entries: List<(Text, Text)> = [
  ("w  s  e", "use a dab to wax, soap or wipe (u won't undo it)"),
  ("Enter, f", "bet on the nearest drop that clings up high"),
  ("m", "give up the match"),
]

const finger_entries: List<(Text, Text)> = [
  ("arrows, hjkl", "move your finger, farther with Shift"),
  ("Tab", "point at a heavy drop near the top"),
]

const other_entries: List<(Text, Text)> = [
  ("+  -", "drive faster or slower"),
  ("t", "see the finishers' trees"),
  ("p  q", "pause, quit"),
  ("", ""),
  ("· • ● ◉", "drops, which slide when the pull beats the grip"),
  ("★  ◆", "your favorite, and your sister's"),
  ("│ \u{2572} ‾", "wet tracks, which are quick and draw drops in"),
  ("===", "wax, which is slick and takes no trail"),
  ("~~~", "soap, which clings until a thick trail wets it"),
]

const match_rules = "In a match you each get 10 sweets, and 5 dabs to cheat with. "
  + "1, 2 or 3 sets the stake. A bet is final, on a drop in the top third, and puts the stake from "
  + "you both in the pot. The winner takes the pot, and a tie leaves it."

// This follows the rules, and is never split over two rows.
const goal = "Win all 20 sweets!"

const symbol_width = 14

// With this many columns no meaning wraps, and the card fits a screen of 24 rows.
const full_width = 62

// The columns that the card's border, its padding and its scroll bar take from its words.
const margin = 6
const border_rows = 2

// This is given the screen's size. A match's figures stay in sight while the rest scrolls.
pub fn show(edit app: App, columns: Size, rows: Size) {
  width = min(full_width + margin, columns)
  figures: List<List<Run>> = if app.game is some(game) { scoreboard.rows(game) } else { [] }
  card = card_rows(app.game is not none, width - margin)
  height = border_rows + figures.size + card.size
  title = if height > rows { "How to play ─ Up and Down scroll" } else { "How to play" }
  ui.dialog("help", title, width: :fixed(width), height: :fixed(min(height, rows)), () => {
    for runs in figures { ui.styled_text(runs, wraps: false) }
    ui.scroll_list("card", card.size, row => ui.styled_text(card[row], wraps: false))
    if ui.is_pressed(:escape, help: "close") or ui.is_pressed(:char('?')) { app.close_help() }
    keys.quit()
  })
}

// The card's rows, wrapped to this many columns. A meaning that wraps stays beside the symbols.
fn card_rows(is_in_match: Bool, columns: Int) -> List<List<Run>> {
  entries = if is_in_match { match_entries } else { free_play_entries }
  var card = List<List<Run>>()
  for (symbol, meaning) in finger_entries + entries + other_entries {
    for index, text in wrapped(meaning, columns - symbol_width) {
      key = if index == 0 { symbol[..] } else { "" }
      card.push([
        Run { text: key.pad_end(symbol_width), style: Style { bold: true } },
        Run { text },
      ])
    }
  }

  var rules = wrapped(match_rules, columns)
  edit last = rules[rules.size - 1]
  if "{last} {goal}".char_count() <= columns { last.add(" {goal}") } else { rules.push(goal) }
  card.push([])
  for text in rules { card.push([Run { text }]) }
  card
}

fn wrapped(text: Str, columns: Int) -> List<Text> {
  wrapping.at_spaces(text, F64(columns), word => F64(word.char_count()))
}
