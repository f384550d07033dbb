// A match's two cards: the question whether you give up, and the last card. If you won, that's
// heaped with your sweets.
import extra/term_ui as ui
import extra/tui { Color, Run, Style }
import ./app { App }
import ./keys
import ./matches { Player }
import ./race { Score }

pub fn show(edit app: App) {
  match app.game?.phase {
    some(:asking) => question(edit app)
    some(:won_by(winner)) => last_card(edit app, winner)
    some(:playing) | none => {}
  }
}

fn question(edit app: App) {
  ui.dialog("give up", "Give up?", width: :fixed(44), () => {
    ui.text("Do you give up? Your sister would win.\ny gives up, and Esc goes on.", align: :center)
    if ui.is_pressed(:char('y'), help: "give up") { app.give_up() }
    if ui.is_pressed(:escape, help: "go on") { app.go_on() }
    keys.quit()
  })
}

fn last_card(edit app: App, winner: Player) {
  ui.dialog("match over", title(winner), width: :fixed(48), () => {
    if app.game is some(game) { summary(winner, game.score) }
    if ui.is_pressed(:char('m'), help: "play again") { app.start_match() }
    if ui.is_pressed(:escape, help: "free play") { app.leave_match() }
    keys.quit()
  })
}

table title(winner: Player) -> Str {
  :you    => "You won the match! The sweets are yours."
  :sister => "Your sister won the match."
}

fn summary(winner: Player, score: Score) {
  if winner is :you { celebration() }
  ui.label("Races: {score.won} won, {score.lost} lost, {score.tied} tied", align: :center)
  ui.label("m plays again, and Esc is free play.", style: Style { dim: true }, align: :center)
}

const banner: List<Text> = [
  "█ █ █▀█ █ █   █   █ █▀█ █▄ █ █",
  "▀█▀ █ █ █ █   █ █ █ █ █ █ ▀█ ▀",
  " ▀  ▀▀▀ ▀▀▀    ▀ ▀  ▀▀▀ ▀  ▀ ▀",
]

const wrappers: List<Color> = [:red, :yellow, :green, :cyan, :magenta]
const twinkle = 150ms

// The wrappers' colors chase each other around the banner, like the lights at a fair. The ride's
// clock redraws them, since a timer of their own would be too quick for a huge screen.
fn celebration() {
  beat = ui.elapsed().ms() / twinkle.ms()
  row_of_sweets(-beat)
  for line in banner {
    ui.label(line, style: Style { color: :yellow, bold: true }, align: :center)
  }

  row_of_sweets(beat)
}

fn row_of_sweets(shift: Int) {
  row = List.filled_by(matches.all_sweets / 2, place => {
    color = wrappers[(place + shift).floor_mod(wrappers.size)]
    Run { text: if place == 0 { "▸●◂" } else { " ▸●◂" }, style: Style { color, bold: true } }
  })

  ui.styled_text(row, wraps: false, align: :center)
}
