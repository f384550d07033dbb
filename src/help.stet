// The card that explains the keys and the picture.
import extra/term_ui as ui
import extra/tui { Run, Style }

const free_play_keys: List<(Text, Text)> = [
  ("w  s  e", "start or stop smearing wax or soap, or wiping"),
  ("u", "take back a stroke, through your latest 20"),
  ("Enter, f", "bet on the drop nearest your finger"),
  ("m", "start a match against your sister"),
]

const match_keys: List<(Text, Text)> = [
  ("w  s  e", "use a dab to wax, soap or wipe (u won't undo it)"),
  ("Enter, f", "bet on the nearest drop that clings up high"),
  ("m", "give up the match"),
]

const finger_keys: List<(Text, Text)> = [
  ("arrows, hjkl", "move your finger, farther with Shift"),
  ("Tab", "point at a heavy drop near the top"),
]

const other_entries: List<(Text, Text)> = [
  ("+  -", "drive faster or slower"),
  ("t", "see the finishers' trees"),
  ("p  q", "pause, quit"),
  ("", ""),
  ("· • ● ◉", "drops, which slide when the pull beats the grip"),
  ("★  ◆", "your favorite, and your sister's"),
  ("│ \u{2572} ‾", "wet tracks, which are quick and draw drops in"),
  ("===", "wax, which is slick and takes no trail"),
  ("~~~", "soap, which clings until a thick trail wets it"),
]

const match_rules = "In a match you each get 10 sweets, and 5 dabs to cheat with. "
  + "1, 2 or 3 sets the stake. A bet is final, on a drop in the top third, and puts the stake from "
  + "you both in the pot. The winner takes the pot, and a tie leaves it. Win all 20 sweets!"

pub fn show(is_in_match: Bool) {
  keys = if is_in_match { match_keys } else { free_play_keys }
  for (symbol, meaning) in finger_keys + keys + other_entries {
    key = Run { text: symbol.pad_end(14), style: Style { bold: true } }
    ui.styled_text([key, Run { text: meaning }], wraps: false)
  }

  ui.label("")
  ui.text(match_rules)
}
