// The words of a match: how it stands, and how it ended.
import extra/term_ui as ui
import extra/tui { Run, Style }
import ./drop { Mark }
import ./picture
import ./sweets { Match, Player }

fn figure(amount: Int) -> Run { Run { text: "{amount}", style: Style { bold: true } } }

// Each player's figure has the color of their drop.
fn pair(name: Str, yours: Int, hers: Int) -> List<Run> {
  [
    Run { text: "{name}: " },
    Run { text: "you {yours}", style: style_of(:favorite) },
    Run { text: ", " },
    Run { text: "sis {hers}", style: style_of(:rival) },
  ]
}

fn style_of(mark: Mark) -> Style {
  Style { color: picture.mark_look(mark).1.color(), bold: true }
}

// This takes at most 38 columns, which fit on the edge of the narrowest window with a sidebar.
pub fn sweets(game: Match) -> List<Run> {
  pair("Sweets", game.yours.sweets, game.hers.sweets)
    + [Run { text: "  Pot " }, figure(game.pot), Run { text: "  Stake " }, figure(game.stake)]
}

pub fn dabs(game: Match) -> List<Run> { pair("Dabs", game.yours.dabs, game.hers.dabs) }

// The line under the window.
pub fn headline(game: Match) -> Text {
  if game.is_over() { return "You gave up the match." }
  "Tab finds a drop, and Enter bets."
}

pub fn last_card(game: Match, winner: Player) {
  verdict = match winner {
    :you => "You won the match!"
    :sister => "Your sister won the match."
  }

  score = game.score
  ui.label(verdict, style: Style { bold: true }, align: :center)
  ui.label("Races: {score.won} won, {score.lost} lost, {score.tied} tied", align: :center)
  ui.label("m plays again, and Esc is free play.", style: Style { dim: true }, align: :center)
}
