// Colors that can be mixed.
import extra/tui { Color }

// Each part runs from 0 to 255, though lights can add up to more.
pub data Tint { red: F64, green: F64, blue: F64 }

pub fn rgb(red: u8, green: u8, blue: u8) -> Tint {
  Tint { red: F64(red), green: F64(green), blue: F64(blue) }
}

// Shines some of another color on this one.
pub fn Tint.plus(self, light: Tint, amount: F64) -> Tint {
  Tint {
    red: @red + light.red * amount,
    green: @green + light.green * amount,
    blue: @blue + light.blue * amount,
  }
}

// Goes this share of the way to another color.
pub fn Tint.mix(self, other: Tint, share: F64) -> Tint { @plus(self, -share).plus(other, share) }

pub fn Tint.color(self) -> Color { :rgb(channel(@red), channel(@green), channel(@blue)) }

fn channel(level: F64) -> u8 { u8(level.round().to_int_clamped(0, 255)) }

expect rgb(0, 100, 200).mix(rgb(100, 100, 0), 0.25).color() == :rgb(25, 100, 150)
expect rgb(200, 0, 0).plus(rgb(200, 40, 0), 0.5).color() == :rgb(255, 20, 0)
