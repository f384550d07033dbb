import ./drop { Volume }
import ./samples { at, glass_with }

// An App whose glass has this size, and its first beads.
pub fn beaded_app(columns: Size, rows: Size, seed: u32 = 1) -> App {
  var app = App.new(seed)
  app.fit(columns, rows)
  app
}

// An App whose glass has only these drops, with no head start.
pub fn app_with(speed: Speed, raindrops: [(Int, Int, Volume)], seed: u32 = 1) -> App {
  App { ..App.new(seed), speed, glass: glass_with(raindrops, 40, 8) }
}

// Leaves only these drops on the glass, and the wax and soap.
pub fn lay(edit app: App, raindrops: [(Int, Int, Volume)]) {
  var glass = glass_with(raindrops, app.glass.columns, app.glass.rows)
  for spot, coating in app.glass.coatings { glass.smear(spot, coating) }
  app.glass = glass
}

pub fn rain_on(edit app: App, spot: Spot, volume: Volume) { app.glass.catch_rain(spot, volume) }

pub fn put_finger(edit app: App, spot: Spot) { app.finger = spot }

test "the wind that moves a drop is the car's own" {
  // This drop is as heavy as the wax can hold, so the least wind takes it.
  speed = each(0, 40)
  var app = app_with(speed, [])
  app.glass.resize(1, 1)
  app.glass.smear(at(0, 0), :wax)
  app.glass.catch_rain(at(0, 0), app.glass.grip_at(at(0, 0)))
  fallen = app.glass.ledger.fallen
  for _ in 0..100 { app.tick() }
  expect app.glass.ledger.fallen == fallen  // No rain has tipped the balance.
  expect app.glass.drops.is_empty() == (speed > 0)
}

test "a tick of the ride is a tick of the weather, at the car's speed" {
  var app = beaded_app(30, 8)
  var glass = copy app.glass, rng = copy app.rng
  for speed in [0, 120, 10, 70] {
    app.speed = speed
    for _ in 0..40 {
      app.tick()
      _ = weather.tick(edit glass, edit rng, speed)
    }

    expect app.glass == glass
  }
}
