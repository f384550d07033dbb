// The card at the end of a match. If you won, it's heaped with your sweets.
import extra/term_ui as ui
import extra/tui { Color, Run, Style }
import ./race { Score }
import ./sweets { Player }

pub table title(winner: Player) -> Str {
  :you    => "You won the match! The sweets are yours."
  :sister => "Your sister won the match."
}

pub fn show(winner: Player, score: Score) {
  if winner is :you { celebration() }
  ui.label("Races: {score.won} won, {score.lost} lost, {score.tied} tied", align: :center)
  ui.label("m plays again, and Esc is free play.", style: Style { dim: true }, align: :center)
}

const banner: List<Text> = [
  "█ █ █▀█ █ █   █   █ █▀█ █▄ █ █",
  "▀█▀ █ █ █ █   █ █ █ █ █ █ ▀█ ▀",
  " ▀  ▀▀▀ ▀▀▀    ▀ ▀  ▀▀▀ ▀  ▀ ▀",
]

const wrappers: List<Color> = [:red, :yellow, :green, :cyan, :magenta]
const twinkle = 150ms

// The wrappers' colors chase each other around the banner, like the lights at a fair. The window's
// beat redraws them, since a timer of their own would be too quick for a huge screen.
fn celebration() {
  beat = ui.elapsed().ms() / twinkle.ms()
  row_of_sweets(-beat)
  for line in banner {
    ui.label(line, style: Style { color: :yellow, bold: true }, align: :center)
  }

  row_of_sweets(beat)
}

fn row_of_sweets(shift: Int) {
  row = List.filled_by(sweets.all_sweets / 2, place => {
    color = wrappers[(place + shift).floor_mod(wrappers.size)]
    Run { text: if place == 0 { "▸●◂" } else { " ▸●◂" }, style: Style { color, bold: true } }
  })

  ui.styled_text(row, wraps: false, align: :center)
}
