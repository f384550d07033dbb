// What the screen shows, and what each key does.
import extra/term_ui as ui
import ./app { App }
import ./picture
import ./weather

const tick = 1s / weather.ticks_per_second

// This runs again after every key or timer, so change the state only inside a handler, such as
// `if ui.is_pressed(…)` or `if ui.every(…)`.
pub fn show(edit app: App) {
  window(edit app)
  if ui.is_pressed(:char('p'), help: "pause") { app.toggle_pause() }
  if ui.is_pressed(:char('q'), help: "quit") { ui.quit() }
  ui.key_help()
}

fn window(edit app: App) {
  title = if app.is_paused { "Paused" } else { "Raindrops on the back window" }
  ui.panel(title, width: :fill, height: :fill, () => ui.with_size((columns, rows) => {
    if ui.every("tick", tick) {
      app.fit(columns, rows)
      app.tick()
    }

    ui.canvas((edit frame) => picture.draw(edit frame, app))
  }))
}
