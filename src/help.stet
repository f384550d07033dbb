// The card that explains the keys and the picture.
import extra/term_ui as ui
import extra/tui { Run, Style }

const entries: List<(Text, Text)> = [
  ("arrows, hjkl", "move your finger, farther with Shift"),
  ("w  s  e", "start or stop smearing wax or soap, or wiping"),
  ("Tab", "point at a heavy drop near the top"),
  ("Enter, f", "bet on the drop nearest your finger"),
  ("+  -", "drive faster or slower"),
  ("t", "see the finishers' trees"),
  ("p  q", "pause, quit"),
  ("", ""),
  ("· • ● ◉", "drops, which slide when the pull beats the grip"),
  ("★  ◆", "your favorite, and your sister's"),
  ("│ \u{2572} ‾", "wet tracks, which are quick and draw drops in"),
  ("===", "wax, which is slick and takes no trail"),
  ("~~~", "soap, which clings until a thick trail wets it"),
]

pub fn show() {
  for (symbol, meaning) in entries {
    key = Run { text: symbol.pad_end(14), style: Style { bold: true } }
    ui.styled_text([key, Run { text: meaning }], wraps: false)
  }
}
