import extra/tui { Color }
import ./forces

const night = rgb(0, 0, 0)

// A ride with a few seconds of rain, a bet, and a patch each of wax and soap.
fn rainy_ride(seed: u32) -> App {
  var app = App.new(seed)
  app.fit(60, 20)
  app.toggle_smearing(:wax)
  app.move_finger(0, 10)
  app.toggle_smearing(:soap)
  app.move_finger(15, 0)
  app.point_at_contender()
  app.bet()
  app.move_finger(4, 0)
  for _ in 0..40 { app.tick() }
  app
}

fn drawn(app: App) -> Frame {
  var frame = Frame.new((app.glass.columns, app.glass.rows))
  draw(edit frame, app)
  frame
}

// What the help card says is at a spot.
fn expected_glyph(app: App, spot: Spot) -> Str {
  drop = app.glass.drops.get(spot)
  if drop?.has(:favorite) == true { return "★" }
  if drop?.has(:rival) == true { return "◆" }
  if spot == Spot { ..app.finger, column: app.finger.column - 1 } { return "[" }
  if spot == Spot { ..app.finger, column: app.finger.column + 1 } { return "]" }

  match (drop?.volume, app.glass.films.get(spot)?.heading, app.glass.coating_at(spot)) {
    (some(..12), _, _) => "·"
    (some(12..50), _, _) => "•"
    (some(50..160), _, _) => "●"
    (some(_), _, _) => "◉"
    (none, some(:down_left), _) => "\u{2571}"
    (none, some(:straight_down), _) => "│"
    (none, some(:down_right), _) => "\u{2572}"
    (none, some(:right), _) => "‾"
    (none, none, :wax) => "="
    (none, none, :soap) => "~"
    (none, none, :bare) => " "
  }
}

test "every cell shows what's on the glass there" {
  var app = rainy_ride(1), seen = Set<Char>()
  for _ in 0..4 { app.slow_down() }
  while app.speed < forces.top_speed {
    for _ in 0..30 { app.tick() }
    for row, runs in drawn(app).runs() {
      line = runs.map(run => run.text).join("").pad_end(60)
      expect line
        == List.filled_by(60, column => expected_glyph(app, Spot { column, row })).join("")
      seen.extend(line.char_list())
    }

    app.speed_up()
  }

  expect seen == Set.of("★◆[]·•●◉\u{2571}│\u{2572}‾=~ ".char_list())
}

fn ink_under(light: Tint, app: App, spot: Spot) -> Tint {
  cell_at(app, spot, Lighting { outside: night, water: light }).ink
}

fn is_by_finger(app: App, spot: Spot) -> Bool {
  spot.row == app.finger.row and (spot.column - app.finger.column).abs() <= 1
}

test "drops and tracks take the color of the light, but the marks and your track keep their own" {
  var app = rainy_ride(1)
  (red, blue) = (rgb(255, 0, 0), rgb(0, 0, 255))
  for spot in app.glass.drops.keys() + app.glass.films.keys() {
    if is_by_finger(app, spot) { continue }

    keeps_its_color = if app.glass.drops.get(spot) is some(drop) {
      drop.has(:favorite) or drop.has(:rival)
    } else {
      app.glass.path.has(spot)
    }

    (reddened, blued) = (ink_under(red, app, spot), ink_under(blue, app, spot))
    if keeps_its_color {
      expect reddened == blued
    } else {
      expect reddened.red > blued.red + 25.0 and blued.blue > reddened.blue + 25.0
    }
  }
}

// The colors that the finest beads are drawn in.
fn bead_colors(app: App) -> List<Color> {
  drawn(app)
    .runs()
    .flat_map(runs => runs.filter(run => run.text.contains("·")))
    .map(run => run.style.color)
}

fn is_warm(color: Color) -> Bool { color is :rgb(red, _, blue) and Int(red) > Int(blue) + 40 }

test "as the lights pass, beads on the screen turn warm and cool again" {
  var app = App.new(1), warm_counts = List<Int>()
  app.fit(40, 20)
  for _ in 0..20 {
    warm_counts.push(bead_colors(app).count(color => is_warm(color)))
    for _ in 0..10 { app.tick() }
  }

  expect warm_counts.min() == 0 and warm_counts.any(count => count > 5)
}

test "a track fades as it dries" {
  inks = [3, 2, 1].map(volume => {
    with_film(night, Film { volume, heading: :right }, rgb(255, 0, 0)).ink.red
  })

  expect inks[0] > inks[1] > inks[2] > 0.0
}
