// The words of a match: how it stands, and where the pot went.
import extra/term_ui as ui
import extra/tui { Run, Style }
import ./app { App }
import ./drop { Mark }
import ./picture
import ./sweets { Match, all_sweets }

fn figure(amount: Int) -> Run { Run { text: "{amount}", style: Style { bold: true } } }

// Each player's figure has the color of their drop.
fn pair(name: Str, yours: Int, hers: Int) -> List<Run> {
  [
    Run { text: "{name}: " },
    Run { text: "you {yours}", style: style_of(:favorite) },
    Run { text: ", " },
    Run { text: "sis {hers}", style: style_of(:rival) },
  ]
}

fn style_of(mark: Mark) -> Style {
  Style { color: picture.mark_look(mark).1.color(), bold: true }
}

// This takes at most 38 columns, which fit on the edge of the narrowest window with a sidebar.
pub fn sweets(game: Match) -> List<Run> {
  pair("Sweets", game.yours.sweets, game.hers.sweets)
    + [Run { text: "  Pot " }, figure(game.pot), Run { text: "  Stake " }, figure(game.stake)]
}

pub fn dabs(game: Match) -> List<Run> { pair("Dabs", game.yours.dabs, game.hers.dabs) }

// The rows that `show` takes.
pub const height = 2

// All the figures together, for where the window is covered.
pub fn show(game: Match) {
  ui.styled_text(sweets(game), wraps: false)
  ui.styled_text(dabs(game), wraps: false)
}

// The line under the window. Where the pot went comes within the first 51 columns.
pub fn headline(app: App, game: Match) -> Text {
  if game.phase == :won_by(:sister) and game.hers.sweets < all_sweets {
    return if game.pot == 0 { "You gave up." } else { "You gave up, so nobody takes the pot." }
  }

  if not game.has_had_bet { return opening }

  hint = if game.is_over() { "" } else { " Tab finds another." }
  match app.race?.outcome {
    some(:won) => "Your drop won! You take the pot of {game.prize}.{hint}"
    some(:lost) => "Your sister's drop won. She takes the pot of {game.prize}.{hint}"
    some(:tied) => "A dead heat! The pot of {game.pot} stays for the next race.{hint}"
    some(:called_off) => "Resized, so the bet is off. The pot of {game.pot} stays.{hint}"
    some(:abandoned) => opening
    none if game.news_ticks > 0 => "Your sister waxed her drop!"
    none if app.glass.find(:favorite) == app.glass.find(:rival) => "The two drops have merged!"
    none if game.yours.dabs == 0 => "First off the glass wins the pot."
    none => "First off the glass wins the pot. A dab of wax speeds a drop, and soap slows it."
  }
}

const opening = "Tab finds a drop, 1 2 3 set the stake, Enter bets. Win all 20 sweets!"
