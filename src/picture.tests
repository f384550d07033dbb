import extra/tui { Color }
import ./app { app_with, beaded_app, put_finger }
import ./forces
import ./samples { at }

const night = rgb(0, 0, 0)

// An App with a few seconds of rain, a bet, and a patch each of wax and soap.
fn rainy_app(seed: u32) -> App {
  var app = beaded_app(60, 20, seed)
  app.press_finger(:wax)
  app.move_finger(0, 10)
  app.press_finger(:soap)
  app.move_finger(15, 0)
  app.point_at_contender()
  app.bet()
  app.move_finger(4, 0)
  for _ in 0..40 { app.tick() }
  app
}

fn drawn(app: App) -> Frame {
  var frame = Frame.new((app.glass.columns, app.glass.rows))
  draw(edit frame, app)
  frame
}

// What the help card says is at a spot.
fn expected_glyph(app: App, spot: Spot) -> Str {
  drop = app.glass.drops.get(spot)
  if drop?.has(:favorite) == true { return "★" }
  if drop?.has(:rival) == true { return "◆" }
  if spot == Spot { ..app.finger, column: app.finger.column - 1 } { return "[" }
  if spot == Spot { ..app.finger, column: app.finger.column + 1 } { return "]" }

  match (drop?.volume, app.glass.trails.get(spot)?.heading, app.glass.coating_at(spot)) {
    (some(..12), _, _) => "·"
    (some(12..50), _, _) => "•"
    (some(50..160), _, _) => "●"
    (some(_), _, _) => "◉"
    (none, some(:down_left), _) => "\u{2571}"
    (none, some(:straight_down), _) => "│"
    (none, some(:down_right), _) => "\u{2572}"
    (none, some(:right), _) => "‾"
    (none, none, :wax) => "="
    (none, none, :soap) => "~"
    (none, none, :bare) => " "
  }
}

test "every cell shows what's on the glass there" {
  var app = rainy_app(1), seen = Set<Char>()
  for _ in 0..4 { app.slow_down() }
  while app.speed < forces.top_speed {
    for _ in 0..30 { app.tick() }
    for row, runs in drawn(app).runs() {
      line = runs.map(run => run.text).join("").pad_end(60)
      expect line
        == List.filled_by(60, column => expected_glyph(app, Spot { column, row })).join("")
      seen.extend(line.char_list())
    }

    app.speed_up()
  }

  expect seen == Set.of("★◆[]·•●◉\u{2571}│\u{2572}‾=~ ".char_list())
}

fn ink_under(light: Tint, app: App, spot: Spot) -> Tint {
  cell_at(app, spot, Lighting { outside: night, water: light }).ink
}

fn is_by_finger(app: App, spot: Spot) -> Bool {
  spot.row == app.finger.row and (spot.column - app.finger.column).abs() <= 1
}

test "drops and tracks take the color of the light, but the marks and your track keep their own" {
  var app = rainy_app(1)
  (red, blue) = (rgb(255, 0, 0), rgb(0, 0, 255))
  for spot in app.glass.drops.keys() + app.glass.trails.keys() {
    if is_by_finger(app, spot) { continue }

    keeps_its_color = if app.glass.drops.get(spot) is some(drop) {
      drop.has(:favorite) or drop.has(:rival)
    } else {
      app.glass.path.has(spot)
    }

    (reddened, blued) = (ink_under(red, app, spot), ink_under(blue, app, spot))
    if keeps_its_color {
      expect reddened == blued
    } else {
      expect reddened.red > blued.red + 25.0 and blued.blue > reddened.blue + 25.0
    }
  }
}

// The colors that the finest beads are drawn in.
fn bead_colors(app: App) -> List<Color> {
  drawn(app)
    .runs()
    .flat_map(runs => runs.filter(run => run.text.contains("·")))
    .map(run => run.style.color)
}

fn is_warm(color: Color) -> Bool { color is :rgb(red, _, blue) and Int(red) > Int(blue) + 40 }

test "as the lights pass, beads on the screen turn warm and cool again" {
  var app = beaded_app(40, 20), warm_counts = List<Int>()
  for _ in 0..20 {
    warm_counts.push(bead_colors(app).count(color => is_warm(color)))
    for _ in 0..10 { app.tick() }
  }

  expect warm_counts.min() == 0 and warm_counts.any(count => count > 5)
}

test "a trail fades as it dries" {
  inks = [3, 2, 1].map(volume => {
    with_trail(night, Trail { volume, heading: :right }, rgb(255, 0, 0)).ink.red
  })

  expect inks[0] > inks[1] > inks[2] > 0.0
}

// The color that a terminal with 256 is sent for this tint.
fn sent_as(tint: Tint) -> Tint {
  escape = tui.format_runs([tui.Run { text: "x", style: Style { color: tint.color() } }], :ansi256)
  number = escape.cut('m').0.cut_last(';').1?.to_int() else panic("no color in {escape}")
  if number >= 232 {
    gray = u8(8 + 10 * (number - 232))
    return rgb(gray, gray, gray)
  }

  levels: [u8; 6] = [0, 95, 135, 175, 215, 255]
  rgb(levels[(number - 16) / 36], levels[(number - 16) / 6 % 6], levels[(number - 16) % 6])
}

// Whether a tint isn't gray, and is within this many degrees of the other on the color wheel.
fn has_hue(tint: Tint, other: Tint, degrees: F64) -> Bool {
  (x, y) = (tint.red - (tint.green + tint.blue) / 2.0, 0.866 * (tint.green - tint.blue))
  angle = (0.866 * (other.green - other.blue)).atan2(other.red - (other.green + other.blue) / 2.0)
  x.hypot(y) > 30.0 and (y.atan2(x) - angle).cos() > degrees.to_radians().cos()
}

// The sky, the buildings and a light of each hue, from its middle to beyond its glow.
fn every_lighting() -> List<Lighting> {
  scenery.Hue.all.flat_map(hue => [0.0, 1.0].flat_map(roof => List.filled_by(32, step => {
    light = scenery.Light { x: 0.0, y: 0.5, radius: 0.2, hue }
    scenery.lighting_at(0.02 * F64(step), 0.5, roof, [light])
  })))
}

test "with 256 colors, wax is amber and soap is green, under any light" {
  (coating, wanted) = each((Coating.wax, rgb(255, 191, 0)), (Coating.soap, rgb(0, 255, 40)))
  var app = App.new(1)
  app.set_palette(:ansi256)
  app.fit(12, 4)
  app.press_finger(coating)
  app.lift_finger()
  smeared = app.glass.coatings.keys()
  app.move_finger(12, 4)
  expect smeared.any(spot => app.glass.drops.has(spot))
    and smeared.any(spot => not app.glass.drops.has(spot))
  for lighting in every_lighting() {
    for spot in smeared {
      cell = cell_at(app, spot, lighting)
      expect has_hue(sent_as(cell.paper), wanted, 15.0) and sent_as(cell.ink) != sent_as(cell.paper)
      expect app.glass.drops.has(spot) or has_hue(sent_as(cell.ink), wanted, 15.0)
    }
  }
}

test "with 256 colors, the middle of each light has its own hue" {
  hue = each(scenery.Hue.all)
  var app = App.new(1)
  app.set_palette(:ansi256)
  light = scenery.Light { x: 1.0, y: 0.5, radius: 0.2, hue }
  neighbor = scenery.Light { ..light, x: 1.21, hue: :green }
  for x in [0.9, 1.0, 1.1] {
    for lights in [[light, neighbor], [neighbor, light]] {
      cell = cell_at(app, Spot { column: 5, row: 5 }, scenery.lighting_at(x, 0.5, 1.0, lights))
      expect has_hue(sent_as(cell.paper), hue.tint, 25.0)
    }
  }

  expect scenery.lighting_at(0.8, 0.5, 1.0, [light]).shade is none
}

test "with 256 colors, the faintest water still shows on a smear or a light" {
  coating = each(Coating.all)
  for lighting in every_lighting() {
    if coating is :bare and lighting.shade is none { continue }

    behind = with_coating(Cell { glyph: " ", ink: night, paper: lighting.outside }, coating).paper
    trail = with_trail(behind, Trail { volume: 1, heading: :right }, lighting.water)
    for water in [
      trail,
      with_drop(behind, 1, lighting.water),
      with_drop(behind, 12, lighting.water),
    ] {
      cell = with_hue(water, coating, lighting.shade)
      expect sent_as(cell.ink) != sent_as(cell.paper)
    }
  }
}

test "with full color, wax and lights only tint the night" {
  var app = App.new(1)
  lighting = Lighting { outside: night, water: night, shade: rgb(95, 0, 135) }
  spot = Spot { column: 6, row: 2 }
  app.fit(12, 4)
  expect cell_at(app, spot, lighting).paper.color() == :rgb(0, 0, 0)
  app.press_finger(:wax)
  expect cell_at(app, spot, lighting).paper.color() == :rgb(47, 37, 14)
}

fn ink_at(app: App, spot: Spot) -> Color {
  inks = drawn(app).runs()[spot.row].flat_map(run => run.text.char_list().map(_ => run.style.color))
  inks[spot.column]
}

fn is_gold(color: Color) -> Bool {
  color is :rgb(red, green, blue)
    and red >= green
    and 5 * Int(green) > 4 * Int(red)
    and Int(green) > Int(blue) + 30
}

test "a track is gold from where you picked the drop, even if it slides at once" {
  is_picked = each(true, false)
  var app = app_with(0, [(20, 0, 4000)])
  put_finger(edit app, at(20, 0))
  if is_picked { app.bet() }
  app.move_finger(10, 0)
  app.tick()
  expect app.glass.trails.keys() == [at(20, 0)]
  expect is_gold(ink_at(app, at(20, 0))) == is_picked
}

test "a drop that swallows yours and slides on in the same tick leaves a gold trail" {
  var app = app_with(0, [(20, 0, 3900), (20, 2, 4000)], seed: 8302454)
  put_finger(edit app, at(20, 0))
  app.bet()
  app.tick()
  expect app.glass.find(:favorite)?.row == 3 and is_gold(ink_at(app, at(20, 2)))
}
