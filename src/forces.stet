// The tug of war between what pulls a drop and what holds it.
//
// Forces are whole numbers, in units of the weight of one unit of water. So a drop's weight is its
// volume, and in a parked car a grip of 90 holds a drop of 90.
import ./drop { Volume }

pub const top_speed = 120

// The car's speed, in km/h.
pub type Speed = Int where 0 <= it <= top_speed

// What's smeared on the glass. A drop wets the glass that it leaves until that holds `soaks_up`.
pub table Coating | dry_grip: Int | wet_grip: Int | soaks_up: Int {
  bare            | 80            | 35            | 3
  wax             | 20            | 20            | 0
  soap            | 220           | 25            | 12
}

// Specks of dirt add up to this many percent to the grip.
pub const max_grime = 50

pub type Grime = Int where 0 <= it <= max_grime

// Gravity pulls down, and the wind pushes toward the back of the car.
pub data Pull { gravity: Int, wind: Int }

// The wind's push grows with the square of the speed, and with the drop's width.
pub fn pull_on(volume: Volume, speed: Speed) -> Pull {
  claim result.gravity == volume and result.wind >= 0
  claim if speed == 0 { result.wind == 0 }

  Pull { gravity: volume, wind: speed * speed * volume.isqrt() / 900 }
}

// The two forces are at right angles. A pull that only equals the grip doesn't move a drop.
pub fn Pull.overcomes(self, grip: Int) -> Bool {
  claim result == (@gravity * @gravity + @wind * @wind > grip * grip)

  @gravity.pow(2) + @wind.pow(2) > grip.pow(2)
}

// The size of the two forces together, rounded down.
pub fn Pull.strength(self) -> Int { (@gravity.pow(2) + @wind.pow(2)).isqrt() }

// The grip eases from the dry figure to the wet one as the glass soaks up water.
pub fn grip(coating: Coating, dampness: Int, grime: Grime) -> Int {
  require dampness >= 0

  // No glass is so slick that the smallest bead runs, and wet glass never grips more than dry.
  claim result >= 20
  claim result <= coating.dry_grip * (100 + grime) / 100

  // Dry glass has its full grip, soaked glass has the wet figure, and none has less than that.
  claim if dampness == 0 { result == coating.dry_grip * (100 + grime) / 100 }
  claim if dampness >= coating.soaks_up { result == coating.wet_grip * (100 + grime) / 100 }
  claim result >= coating.wet_grip

  clean = if dampness >= coating.soaks_up {
    coating.wet_grip
  } else {
    coating.dry_grip - (coating.dry_grip - coating.wet_grip) * dampness / coating.soaks_up
  }

  clean * (100 + grime) / 100
}

// How much water a drop leaves on the glass as it moves off. It always keeps its last unit.
pub fn trail_left(volume: Volume, coating: Coating, dampness: Int) -> Int {
  claim 0 <= result < volume

  min(max(coating.soaks_up - dampness, 0), volume - 1)
}
