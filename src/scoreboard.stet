// A match's figures: the sweets, the pot, the stake and the dabs.
import extra/tui { Run, Style }
import ./drop { Mark }
import ./matches { Match }
import ./picture

fn figure(amount: Int) -> Run { Run { text: "{amount}", style: Style { bold: true } } }

// Each player's figure has the color of their drop.
fn pair(name: Str, yours: Int, hers: Int) -> List<Run> {
  [
    Run { text: "{name}: " },
    Run { text: "you {yours}", style: style_of(:favorite) },
    Run { text: ", " },
    Run { text: "sis {hers}", style: style_of(:rival) },
  ]
}

fn style_of(mark: Mark) -> Style {
  Style { color: picture.mark_look(mark).1.color(), bold: true }
}

// This takes at most 38 columns, which fit on the edge of the narrowest window with a sidebar.
pub fn sweets(game: Match) -> List<Run> {
  pair("Sweets", game.yours.sweets, game.hers.sweets)
    + [Run { text: "  Pot " }, figure(game.pot), Run { text: "  Stake " }, figure(game.stake)]
}

pub fn dabs(game: Match) -> List<Run> { pair("Dabs", game.yours.dabs, game.hers.dabs) }

// All the figures together, for where the window is covered.
pub fn rows(game: Match) -> List<List<Run>> { [sweets(game), dabs(game)] }
