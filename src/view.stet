// What the screen shows, and what each key does.
import extra/term_ui as ui
import extra/tui { Run }
import ./app { App }
import ./forces { Coating }
import ./headline
import ./help
import ./keys
import ./match_cards
import ./notice
import ./picture
import ./scoreboard
import ./sidebar
import ./trees
import ./weather

const tick = 1s / weather.ticks_per_second

// A narrower window than this takes the sidebar's room.
const min_window_width = 42

// The headline and the list of keys.
const rows_under_window = 2

// This runs again after every key or timer, so change the state only inside a handler, such as
// `if ui.is_pressed(…)` or `if ui.every(…)`.
pub fn show(edit app: App) {
  if app.open_tree is some(at) { tree_screen(edit app, at) } else { ride_screen(edit app) }
}

// The rain waits while this is open, so the list of finishers holds still.
fn tree_screen(edit app: App, at: Size) {
  trees.in_full(app.finishers.kept[at])
  if app.game is some(game) {
    for runs in scoreboard.rows(game) { ui.styled_text(runs, wraps: false) }
  }

  keys.on_trees(edit app)
  ui.key_help()
}

fn ride_screen(edit app: App) {
  ui.with_size((columns, rows) => ui.row(height: :fill, () => {
    has_sidebar = columns >= min_window_width + sidebar.width
    window(edit app, if has_sidebar { columns - sidebar.width } else { columns })
    if has_sidebar { sidebar.show(app, rows) }
    if app.is_help_open { help.show(edit app, columns, rows + rows_under_window) }
  }))

  ui.label(headline.text(app))

  keys.on_ride(edit app)
  match_cards.show(edit app)

  // The glass has the room that's left. If this wrapped, a dialog's shorter list of keys would move
  // the finish line.
  ui.row(height: :fixed(1), gap: 2, () => {
    if app.game is some(game) { whole_text(scoreboard.dabs(game)) }
    if notice.text(app) is some(words) { whole_text([words]) }
    notice.clear_at_next_key(edit app)
    ui.key_help()
  })
}

// Text that keeps its full width, however little that leaves for the rest of its row.
fn whole_text(take runs: List<Run>) {
  width = runs.sum(run => run.text.char_count())
  ui.styled_text(runs, wraps: false, width: :fixed(width))
}

table title(is_paused: Bool, smearing: Coating?) -> Str {
  false | none        => "Raindrops on the back window"
  false | some(:wax)  => "Smearing wax (w to stop)"
  false | some(:soap) => "Smearing soap (s to stop)"
  false | some(:bare) => "Wiping (e to stop)"
  true  | none        => "Paused (p to go on)"
  true  | some(:wax)  => "Paused (p), smearing wax (w to stop)"
  true  | some(:soap) => "Paused (p), smearing soap (s to stop)"
  true  | some(:bare) => "Paused (p), wiping (e to stop)"
}

// A panel's corners, and the spaces around its title.
const title_margin = 4

// The speed makes way if it would cut off a title that has two keys to name.
fn heading(app: App, width: Int) -> Text {
  words = title(app.is_paused, app.smearing)
  with_speed = "{app.speed} km/h ─ {words}"
  is_too_long = with_speed.char_count() + title_margin > width
  if is_too_long and app.is_paused and app.smearing is not none { words } else { with_speed }
}

// A huge screen runs in slow motion. If ticks came faster than they're drawn, keys would be kept
// waiting.
fn beat(cell_count: Int) -> Duration { max(tick, 2us * cell_count) }

fn window(edit app: App, width: Int) {
  ui.panel(heading(app, width), width: :fill, height: :fill, () => ui.with_size((columns, rows) => {
    // While a resize is being laid out, this runs with sizes that are never shown. Fitting the
    // glass to one of those would call off a bet, so it waits for a tick.
    if ui.every("tick", beat(columns * rows)) {
      app.fit(columns, rows)
      app.tick()
    }

    ui.canvas((edit frame) => picture.draw(edit frame, app))
    if rows > 0 { bottom_edge(app, columns) }
  }))
}

// These words lie on the window's frame, so that they take no room from the glass.
fn bottom_edge(app: App, columns: Size) {
  words: List<Run> = if app.game is some(game) {
    scoreboard.sweets(game)
  } else {
    [Run { text: "m starts a match for sweets" }]
  }

  space = Run { text: " " }
  ui.overlay(
    :below,
    width: :at_most(columns),
    () => ui.styled_text([space] + words + [space], wraps: false),
  )
}
