// What each key does on the ride and among the trees. The list of keys shows those that have a
// `help`, in the order that they're asked for. A card handles its own keys.
import extra/term_ui as ui
import extra/tui { Key }
import ./app { App }

pub fn quit() {
  if ui.is_pressed(:char('q'), help: "quit") { ui.quit() }
}

pub fn on_trees(edit app: App) {
  if ui.is_pressed(:left, help: "earlier") or ui.is_pressed(:char('h')) { app.turn_tree(-1) }
  if ui.is_pressed(:right, help: "later") or ui.is_pressed(:char('l')) { app.turn_tree(1) }
  if ui.is_pressed(:char('t'), help: "back") or ui.is_pressed(:escape) { app.close_trees() }
  quit()
}

pub fn on_ride(edit app: App) {
  // These two are listed first, so that a narrow screen has room for them.
  if ui.is_pressed(:char('?'), help: "all keys") { app.open_help() }
  quit()

  match_keys(edit app)
  if ui.is_pressed(:tab) { app.point_at_contender() }
  bet_hint = if app.game is not none and app.has_bet_on() { "" } else { "bet" }
  if ui.is_pressed(:enter, help: bet_hint) or ui.is_pressed(:char('f')) { app.bet() }
  finger_keys(edit app)
  if ui.is_pressed(:char('+'), help: "faster") or ui.is_pressed(:char('=')) { app.speed_up() }
  if ui.is_pressed(:char('-'), help: "slower") { app.slow_down() }
  if ui.is_pressed(:char('t'), help: "trees") { app.open_trees() }
  if ui.is_pressed(:char('p')) { app.toggle_pause() }
}

fn match_keys(edit app: App) {
  if app.game is none {
    if ui.is_pressed(:char('m')) { app.start_match() }
    return
  }

  if ui.is_pressed(:char('m'), help: "give up") { app.ask_to_give_up() }
  if ui.is_pressed(:char('1')) { app.set_stake(1) }
  if ui.is_pressed(:char('2')) { app.set_stake(2) }
  if ui.is_pressed(:char('3')) { app.set_stake(3) }
}

table Direction | arrow: Key | letter: Char | capital: Char | columns: Int | rows: Int {
  left          | :left      | 'h'          | 'H'           | -1           | 0
  down          | :down      | 'j'          | 'J'           | 0            | 1
  up            | :up        | 'k'          | 'K'           | 0            | -1
  right         | :right     | 'l'          | 'L'           | 1            | 0
}

// How many cells the finger moves with Shift held.
const stride = 5

fn finger_keys(edit app: App) {
  for way in Direction.all {
    if ui.is_pressed(way.arrow) or ui.is_pressed(:char(way.letter)) {
      app.move_finger(way.columns, way.rows)
    }

    if ui.is_pressed(way.arrow, mods: :shift) or ui.is_pressed(:char(way.capital)) {
      for _ in 0..stride { app.move_finger(way.columns, way.rows) }
    }
  }

  (wax_hint, soap_hint) = if app.game?.yours.dabs == 0 { ("", "") } else { ("wax", "soap") }
  if ui.is_pressed(:char('w'), help: wax_hint) { app.press_finger(:wax) }
  if ui.is_pressed(:char('s'), help: soap_hint) { app.press_finger(:soap) }
  if ui.is_pressed(:char('e')) { app.press_finger(:bare) }
  if ui.is_pressed(:escape) { app.lift_finger() }
  if ui.is_pressed(:char('u')) { app.take_back() }
}
