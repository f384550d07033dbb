// The state of the ride, and what the player can do to it. This knows nothing about the screen.
import random { Rng }
import ./forces { Speed }
import ./glass { Glass }
import ./weather

pub type App {
  pub readonly glass: Glass,
  pub readonly speed: Speed = 30,
  pub readonly is_paused: Bool = false,
  rng: Rng,
}

// The glass has no size until `fit` gives it one.
pub fn App.new(seed: u32) -> App { App { glass: Glass.new(0, 0, seed), rng: random.new(seed) } }

// Makes the glass as large as its room on the screen.
pub fn App.fit(edit self, columns: Size, rows: Size) {
  @glass.resize(columns, rows)
  if @glass.ledger.fallen == 0 { weather.head_start(edit @glass, edit @rng) }
}

pub fn App.tick(edit self) {
  if @is_paused { return }

  _ = weather.tick(edit @glass, edit @rng, @speed)
}

pub fn App.toggle_pause(edit self) { @is_paused = not @is_paused }
