// The layout of the two screens: the ride, and the trees.
import extra/term_ui as ui
import extra/tui { Run }
import ./app { App }
import ./headline
import ./help
import ./keys
import ./match_cards
import ./notice
import ./ride_clock
import ./scoreboard
import ./sidebar
import ./trees
import ./window

// A narrower window than this takes the sidebar's room.
const min_window_width = 42

// The headline and the list of keys.
const rows_under_window = 2

// This runs again after every key or timer, so change the state only inside a handler, such as
// `if ui.is_pressed(…)` or `if ui.every(…)`.
pub fn show(edit app: App) {
  if app.open_tree is some(at) { tree_screen(edit app, at) } else { ride_screen(edit app) }
}

// The rain waits while this is open, so the list of finishers holds still.
fn tree_screen(edit app: App, at: Size) {
  trees.in_full(app.finishers.kept[at])
  if app.game is some(game) {
    for runs in scoreboard.rows(game) { ui.styled_text(runs, wraps: false) }
  }

  keys.on_trees(edit app)
  ui.key_help()
}

fn ride_screen(edit app: App) {
  ui.with_size((columns, rows) => ui.row(height: :fill, () => {
    has_sidebar = columns >= min_window_width + sidebar.width
    window_panel(edit app, if has_sidebar { columns - sidebar.width } else { columns })
    if has_sidebar { sidebar.show(app, rows) }
    if app.is_help_open { help.show(edit app, columns, rows + rows_under_window) }
  }))

  ui.label(headline.text(app))

  keys.on_ride(edit app)
  match_cards.show(edit app)

  // The glass has the room that's left. If this wrapped, a dialog's shorter list of keys would move
  // the finish line.
  ui.row(height: :fixed(1), gap: 2, () => {
    if app.game is some(game) { whole_text(scoreboard.dabs(game)) }
    if notice.text(app) is some(words) { whole_text([words]) }
    notice.clear_at_next_key(edit app)
    ui.key_help()
  })
}

// Only the layout knows how much room the glass has, and the clock needs that too.
fn window_panel(edit app: App, width: Int) {
  ui.panel(window.title(app, width), width: :fill, height: :fill, () => {
    ui.with_size((columns, rows) => {
      ride_clock.run(edit app, columns, rows)
      window.show(app, columns, rows)
    })
  })
}

// Text that keeps its full width, however little that leaves for the rest of its row.
fn whole_text(take runs: List<Run>) {
  width = runs.sum(run => run.text.char_count())
  ui.styled_text(runs, wraps: false, width: :fixed(width))
}
