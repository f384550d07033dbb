// Draws the glass. Everything on it has its own character, so the picture works without color too.
import extra/tui { Frame, Style }
import ./app { App }
import ./drop { Drop, Mark, Volume }
import ./forces { Coating }
import ./glass { Trail, Heading, Spot }
import ./scenery { Lighting }
import ./tint { Tint, rgb }

// What one cell of the screen shows.
data Cell { glyph: Str, ink: Tint, paper: Tint }

pub fn draw(edit frame: Frame, app: App) {
  if frame.rows == 0 { return }

  // The scenery is too dim for fewer colors than these.
  has_backdrop = app.palette is :ansi256 | :true_color
  cell_height = 1.0 / F64(frame.rows)
  cell_width = cell_height / 2.0
  lights = scenery.lights(app.meters_driven, F64(frame.columns) * cell_width)
  for column in 0..frame.columns {
    x = F64(column) * cell_width
    roof = scenery.roof_at(app.meters_driven, x)
    for row in 0..frame.rows {
      lighting = scenery.lighting_at(x, F64(row) * cell_height, roof, lights)
      cell = cell_at(app, Spot { column, row }, lighting)

      // A blank has no ink, so that a run of blanks needs no change of style.
      color = if cell.glyph == " " { tui.Color.usual } else { cell.ink.color() }
      background = if has_backdrop { cell.paper.color() } else { :black }
      frame.put(column, row, cell.glyph, Style { color, background })
    }
  }
}

// Paints one layer over another, from the night outside to the marked drops.
fn cell_at(app: App, spot: Spot, lighting: Lighting) -> Cell {
  water = lighting.water
  var cell = Cell { glyph: " ", ink: lighting.outside, paper: lighting.outside }
  coating = app.glass.coating_at(spot)
  cell = with_coating(cell, coating)
  if app.glass.trails.get(spot) is some(trail) {
    is_favorites = app.glass.path.has(spot)
    cell = with_trail(cell.paper, trail, if is_favorites { mark_look(:favorite).1 } else { water })
  }

  drop = app.glass.drops.get(spot)
  if drop is some(lying) { cell = with_drop(cell.paper, lying.volume, water) }
  if app.palette is :ansi256 { cell = with_hue(cell, coating, lighting.shade) }
  cell = with_finger(cell, app, spot)
  if drop is some(lying) { with_mark(cell, lying) } else { cell }
}

pub table mark_look(mark: Mark) -> (Str, Tint) {
  :favorite => ("★", rgb(255, 220, 60))
  :rival    => ("◆", rgb(255, 110, 160))
}

// A drop with both marks shows as the favorite.
fn with_mark(cell: Cell, drop: Drop) -> Cell {
  mark = Mark.all.first_where(each => drop.has(each)) else return cell
  (glyph, ink) = mark_look(mark)
  Cell { glyph, ink, paper: cell.paper.mix(ink, 0.3) }
}

table coating_tint(coating: Coating) -> Tint {
  :bare => rgb(235, 235, 235)
  :wax  => rgb(235, 185, 70)
  :soap => rgb(110, 235, 190)
}

table coating_glyph(coating: Coating) -> Str? {
  :bare => none
  :wax  => "="
  :soap => "~"
}

fn with_coating(cell: Cell, coating: Coating) -> Cell {
  glyph = coating_glyph(coating) else return cell
  smear = coating_tint(coating)
  Cell { glyph, ink: cell.paper.mix(smear, 0.55), paper: cell.paper.mix(smear, 0.2) }
}

// For 256 colors, the ink of a smear's character and the dark shade behind it.
table coating_hues(coating: Coating) -> (Tint, Tint)? {
  :bare => none
  :wax  => (rgb(255, 175, 0), rgb(120, 80, 0))
  :soap => (rgb(95, 215, 135), rgb(0, 80, 0))
}

// Nearly all the dark ones of the 256 colors are gray, so a faint tint would lose its hue. This
// puts a stronger shade behind the cell, and brightens the water there so that it still stands out.
fn with_hue(cell: Cell, coating: Coating, light: Tint?) -> Cell {
  hues = coating_hues(coating)
  paper = hues?.1 else light else return cell
  if hues is some((ink, _)) and coating_glyph(coating) == cell.glyph {
    return Cell { ..cell, ink, paper }
  }

  Cell { ..cell, ink: cell.ink.plus(cell.ink, 0.7), paper }
}

// The finger is a pair of brackets, so that it doesn't hide what it points at.
fn with_finger(cell: Cell, app: App, spot: Spot) -> Cell {
  across = spot.column - app.finger.column
  if spot.row != app.finger.row or across.abs() > 1 { return cell }

  skin = coating_tint(app.smearing else :bare)
  paper = cell.paper.mix(skin, 0.18)
  if across == 0 { return Cell { ..cell, paper } }
  Cell { glyph: if across < 0 { "[" } else { "]" }, ink: skin, paper }
}

// The escapes are the two diagonal box-drawing lines.
table trail_glyph(heading: Heading) -> Str {
  :down_left     => "\u{2571}"
  :straight_down => "│"
  :down_right    => "\u{2572}"
  :right         => "‾"
}

// A trail fades as it dries.
fn with_trail(behind: Tint, trail: Trail, shine: Tint) -> Cell {
  dampness = F64(min(trail.volume, 5))
  Cell {
    glyph: trail_glyph(trail.heading),
    ink: behind.mix(shine, 0.05 + 0.12 * dampness),
    paper: behind.mix(shine, 0.02 * dampness),
  }
}

// A drop's character, how brightly it shines, and how much it lights the cell around it.
table drop_look(volume: Volume) -> (Str, F64, F64) {
  ..12    => ("·", 0.5, 0.0)
  12..25  => ("•", 0.4, 0.0)
  25..50  => ("•", 0.7, 0.0)
  50..80  => ("●", 0.7, 0.0)
  80..160 => ("●", 1.0, 0.05)
  else    => ("◉", 1.2, 0.15)
}

fn with_drop(behind: Tint, volume: Volume, shine: Tint) -> Cell {
  (glyph, brightness, halo) = drop_look(volume)
  Cell { glyph, ink: behind.mix(shine, brightness), paper: behind.mix(shine, halo) }
}
