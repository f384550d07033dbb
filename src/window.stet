// The car's window: the picture of the glass, and the words on its frame.
import extra/term_ui as ui
import extra/tui { Run }
import ./app { App }
import ./forces { Coating }
import ./picture
import ./scoreboard

// This is given the room inside the frame.
pub fn show(app: App, columns: Size, rows: Size) {
  ui.canvas((edit frame) => picture.draw(edit frame, app))
  if rows > 0 { bottom_edge(app, columns) }
}

// These words lie on the window's frame, so that they take no room from the glass.
fn bottom_edge(app: App, columns: Size) {
  words: List<Run> = if app.game is some(game) {
    scoreboard.sweets(game)
  } else {
    [Run { text: "m starts a match for sweets" }]
  }

  space = Run { text: " " }
  ui.overlay(
    :below,
    width: :at_most(columns),
    () => ui.styled_text([space] + words + [space], wraps: false),
  )
}

table activity(is_paused: Bool, smearing: Coating?) -> Str {
  false | none        => "Raindrops on the back window"
  false | some(:wax)  => "Smearing wax (w to stop)"
  false | some(:soap) => "Smearing soap (s to stop)"
  false | some(:bare) => "Wiping (e to stop)"
  true  | none        => "Paused (p to go on)"
  true  | some(:wax)  => "Paused (p), smearing wax (w to stop)"
  true  | some(:soap) => "Paused (p), smearing soap (s to stop)"
  true  | some(:bare) => "Paused (p), wiping (e to stop)"
}

// A panel's corners, and the spaces around its title.
const title_margin = 4

// The speed makes way if it would cut off a title that has two keys to name.
pub fn title(app: App, width: Int) -> Text {
  words = activity(app.is_paused, app.smearing)
  with_speed = "{app.speed} km/h ─ {words}"
  is_too_long = with_speed.char_count() + title_margin > width
  if is_too_long and app.is_paused and app.smearing is not none { words } else { with_speed }
}
