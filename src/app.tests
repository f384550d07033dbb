import ./drop { Drop, Mark, Volume }
import ./samples { at, glass_with }

// An App whose glass has this size, and its first beads.
pub fn beaded_app(columns: Size, rows: Size, seed: u32 = 1) -> App {
  var app = App.new(seed)
  app.fit(columns, rows)
  app
}

// An App whose glass has only these drops, with no head start.
pub fn app_with(speed: Speed, raindrops: [(Int, Int, Volume)], seed: u32 = 1) -> App {
  App { ..App.new(seed), speed, glass: glass_with(raindrops, 40, 8) }
}

// Leaves only these drops on the glass, and the wax and soap.
pub fn lay(edit app: App, raindrops: [(Int, Int, Volume)]) {
  var glass = glass_with(raindrops, app.glass.columns, app.glass.rows)
  for spot, coating in app.glass.coatings { glass.smear(spot, coating) }
  app.glass = glass
}

pub fn rain_on(edit app: App, spot: Spot, volume: Volume) { app.glass.catch_rain(spot, volume) }

pub fn put_finger(edit app: App, spot: Spot) { app.finger = spot }

test "the wind that moves a drop is the car's own" {
  // This drop is as heavy as the wax can hold, so the least wind takes it.
  speed = each(0, 40)
  var app = app_with(speed, [])
  app.glass.resize(1, 1)
  app.glass.smear(at(0, 0), :wax)
  app.glass.catch_rain(at(0, 0), app.glass.grip_at(at(0, 0)))
  fallen = app.glass.ledger.fallen
  for _ in 0..100 { app.tick() }
  expect app.glass.ledger.fallen == fallen  // No rain has tipped the balance.
  expect app.glass.drops.is_empty() == (speed > 0)
}

test "a tick of the ride is a tick of the weather, at the car's speed" {
  var app = beaded_app(30, 8)
  var glass = copy app.glass, rng = copy app.rng
  for speed in [0, 120, 10, 70] {
    app.speed = speed
    for _ in 0..40 {
      app.tick()
      _ = weather.tick(edit glass, edit rng, speed)
    }

    expect app.glass == glass
  }
}

test "every drop that finishes in a tick gets its tree, in order" {
  var app = app_with(0, List.filled_by(8, lane => (5 * lane, 7, 4000)))
  app.finger = at(15, 7)
  app.bet()
  var finished = List<Drop>(), most_at_once = 0
  for _ in 0..20 {
    var glass = copy app.glass, rng = copy app.rng
    finishers = weather.tick(edit glass, edit rng, 0)
    most_at_once = max(most_at_once, finishers.size)
    finished.append(finishers)
    app.tick()
  }

  expect finished.size == 8 and most_at_once >= 4
  expect app.finishers.kept.map(finisher => finisher.drop.value) == finished
  expect app.finishers.kept.map(finisher => finisher.place) == [1, 2, 3, 4, 5, 6, 7, 8]
  expect app.finishers.kept.filter_map(finisher => finisher.picked) == [4]
}

test "the latest tree is on show, or your favorite's from its finish until your next bet" {
  var app = app_with(0, [(5, 7, 4000), (20, 0, 4000), (30, 0, 4000), (38, 0, 5)])
  expect app.featured_tree() is none
  app.finger = at(5, 7)
  app.bet()
  while app.finishers.kept.size < 3 { app.tick() }
  expect app.finishers.kept[0].picked == 1 and app.featured_tree() == 0
  app.bet()
  expect app.featured_tree() == 2
}
