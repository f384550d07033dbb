// The clock that moves the ride on. It runs while the window is drawn, so not behind the trees.
import extra/term_ui as ui
import ./app { App }
import ./weather

pub const tick = 1s / weather.ticks_per_second

// A huge screen runs in slow motion. If ticks came faster than they're drawn, keys would be kept
// waiting.
fn beat(cell_count: Int) -> Duration { max(tick, 2us * cell_count) }

// At each beat, fits the glass to this much room, and moves the ride on by a tick.
pub fn run(edit app: App, columns: Size, rows: Size) {
  // While a resize is being laid out, this runs with sizes that are never shown. Fitting the glass
  // to one of those would call off a bet, so it waits for a tick.
  if ui.every("tick", beat(columns * rows)) {
    app.fit(columns, rows)
    app.tick()
  }
}
