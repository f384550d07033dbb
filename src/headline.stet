// The line under the window. It says how the bet stands, even when there's no room for the sidebar.
import ./app { App }
import ./matches { Match }
import ./race { Outcome }

pub fn text(app: App) -> Text {
  if app.has_bet_on() { return during_race(app) }

  outcome = app.race?.outcome
  if app.game is some(game) { match_result(outcome, game) } else { free_play_result(outcome) }
}

fn during_race(app: App) -> Str {
  if app.game is some(game) and game.news_ticks > 0 { return "Your sister waxed her drop!" }
  if app.glass.find(:favorite) == app.glass.find(:rival) { return "The two drops have merged!" }

  match app.game?.yours.dabs {
    none => "First off the glass wins. Wax speeds a drop up, and soap holds it back."
    some(0) => "First off the glass wins the pot."
    some(_) => "First off the glass wins the pot. A dab of wax speeds a drop, and soap slows it."
  }
}

// There's no outcome until the first bet.
fn free_play_result(outcome: Outcome?) -> Str {
  match outcome {
    none => "The arrows move your finger. Tab finds a likely drop, and Enter bets on it."
    some(:won) => "Your drop won! t shows its tree, and Tab finds another."
    some(:lost) => "Your sister's drop got there first. Tab finds another."
    some(:tied) => "A dead heat! t shows the tree, and Tab finds another."
    some(:called_off) => "Resized, so the bet is off. Tab finds another."
    some(:abandoned) => "Back to free play. Tab finds a likely drop, and Enter bets on it."
  }
}

const match_opening = "Tab finds a drop, 1 2 3 set the stake, Enter bets. Win all 20 sweets!"

// Where the pot went comes within the first 51 columns.
fn match_result(outcome: Outcome?, game: Match) -> Text {
  if game.is_given_up() {
    return if game.pot == 0 { "You gave up." } else { "You gave up, so nobody takes the pot." }
  }

  if not game.has_had_bet { return match_opening }

  hint = if game.is_over() { "" } else { " Tab finds another." }
  match outcome {
    some(:won) => "Your drop won! You take the pot of {game.prize}.{hint}"
    some(:lost) => "Your sister's drop won. She takes the pot of {game.prize}.{hint}"
    some(:tied) => "A dead heat! The pot of {game.pot} stays for the next race.{hint}"
    some(:called_off) => "Resized, so the bet is off. The pot of {game.pot} stays.{hint}"
    some(:abandoned) | none => match_opening
  }
}
