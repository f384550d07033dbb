// The night outside: a skyline, and the lights that pass. All of it follows from how far the car
// has driven, so it stands still when the car does.
import random
import ./tint { Tint, rgb }

// Positions are in window heights from the top left, so the view is the same at any size.
pub data Light { x: F64, y: F64, radius: F64, hue: Hue }

// A light's own color, and the dark one of 256 that stands for its middle.
pub table Hue | tint: Tint         | shade: Tint {
  amber       | rgb(255, 165, 50)  | rgb(135, 95, 0)
  pink        | rgb(255, 60, 190)  | rgb(135, 0, 95)
  cyan        | rgb(40, 220, 255)  | rgb(0, 95, 135)
  green       | rgb(60, 255, 120)  | rgb(0, 135, 0)
  purple      | rgb(160, 90, 255)  | rgb(95, 0, 135)
  red         | rgb(255, 40, 30)   | rgb(135, 0, 0)
  cream       | rgb(255, 245, 215) | rgb(135, 135, 95)
}

// A row of lights, `spacing` meters apart. It slides by `parallax` window heights for each meter
// driven, which is more for a nearer row. `share` is how many of its places have a light.
table Row      | spacing: F64 | parallax: F64 | y: F64 | radius: F64 | share: F64 {
  street_lamps | 50.0         | 0.07          | 0.14   | 0.24        | 0.9
  signs        | 36.0         | 0.035         | 0.48   | 0.15        | 0.65
  traffic      | 70.0         | 0.09          | 0.84   | 0.19        | 0.5
}

fn hues_of(row: Row) -> List<Hue> {
  match row {
    :street_lamps => [:amber]
    :signs => [:pink, :cyan, :green, :purple]
    :traffic => [:red, :red, :cream]
  }
}

// A light colors the water this many times farther out than its own radius.
const spread = 3.0

// Returns the lights that shine on a window this wide. The car drives left, so they drift right.
pub fn lights(meters: F64, width: F64) -> List<Light> {
  var found = List<Light>()
  for row in Row.all {
    margin = row.radius * spread
    first = place_at(meters - (width + margin) / row.parallax, row.spacing)
    last = place_at(meters + margin / row.parallax, row.spacing)
    for place in first..=last {
      var rng = random.stream(Int(row), place)
      if not rng.chance(row.share) { continue }

      found.push(Light {
        x: (meters - F64(place) * row.spacing) * row.parallax,
        y: row.y + 0.12 * (rng.float() - 0.5),
        radius: row.radius,
        hue: rng.choice(hues_of(row)) else panic("every row has a hue"),
      })
    }
  }

  found
}

fn place_at(meters: F64, spacing: F64) -> Int {
  (meters / spacing).floor().to_int() else panic("no ride is that long")
}

const building_meters = 14.0
const skyline_parallax = 0.018

// How far down the window the roofs are, at this position across it.
pub fn roof_at(meters: F64, x: F64) -> F64 {
  var rng = random.stream(-1, place_at(meters - x / skyline_parallax, building_meters))
  0.4 + 0.35 * rng.float()
}

const high_sky = rgb(10, 14, 32)
const low_sky = rgb(30, 30, 58)
const buildings = rgb(7, 9, 18)
const unlit_water = rgb(165, 200, 240)

// What's seen through the glass at a point, and the color that water takes there. In the middle
// of a light, `shade` is that light's.
pub data Lighting { outside: Tint, water: Tint, shade: Tint? = none }

// The middle of a light goes out to this share of its radius.
const middle = 0.6

pub fn lighting_at(x: F64, y: F64, roof: F64, shining: [Light]) -> Lighting {
  var outside = if y < roof { high_sky.mix(low_sky, y) } else { buildings }, water = unlit_water
  var shade: Tint? = none, nearest = middle
  for light in shining {
    distance = (x - light.x).hypot(y - light.y) / light.radius
    if distance >= spread { continue }

    if distance < nearest { (shade, nearest) = (light.hue.shade, distance) }
    outside = outside.plus(light.hue.tint, 0.3 * fade(distance) + 0.08 * fade(distance / spread))
    water = water.mix(light.hue.tint, min(1.5 * fade(distance / spread), 0.9))
  }

  Lighting { outside, water, shade }
}

// Falls smoothly from 1 at the middle of a glow to 0 at its edge, which is at a distance of 1.
fn fade(distance: F64) -> F64 { max(1.0 - distance * distance, 0.0).powi(2) }
