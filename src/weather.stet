// What's left to chance: where the drizzle lands, when and where a loose drop runs, and which
// trails dry.
import random { Rng }
import ./drop { Drop, Mark }
import ./forces { Pull, Speed }
import ./glass { Glass, Heading, Spot, marked, marks_in_sight }

pub const ticks_per_second = 20

// These are chances for one cell in one tick.
const rain_chance = 0.002
const drying_chance = 0.004

const largest_raindrop = 11

// Moves time on by a tick, and returns the drops that finished, in order.
pub fn tick(edit glass: Glass, edit rng: Rng, speed: Speed) -> List<Drop> {
  // No finisher is left out.
  claim glass.ledger.run_off == (old glass).ledger.run_off + result.sum(drop => drop.volume)

  // A mark leaves the glass only on a finisher, and never goes out of sight.
  claim every mark: Mark {
    marked((old glass).drops, mark)
      == marked(glass.drops, mark) + result.count(drop => drop.has(mark))
  }

  claim if marks_in_sight(old glass) { marks_in_sight(glass) }

  drizzle(edit glass, edit rng)
  finishers = run_drops(edit glass, edit rng, speed)
  dry_trails(edit glass, edit rng, speed)
  finishers
}

// After this much drizzle the glass is full of beads, and the first few are heavy enough to slide:
// about five of 290, on a screen of 80 by 24. Much more would open with a flood.
const head_start_ticks = 26 * ticks_per_second

// Covers the glass in beads, so that nobody has to wait for the first race.
pub fn head_start(edit glass: Glass, edit rng: Rng) {
  claim marked(glass.drops, :favorite) == marked((old glass).drops, :favorite)
  claim if marks_in_sight(old glass) { marks_in_sight(glass) }

  for _ in 0..head_start_ticks { drizzle(edit glass, edit rng) }
}

fn drizzle(edit glass: Glass, edit rng: Rng) {
  claim if marks_in_sight(old glass) { marks_in_sight(glass) }

  for row in 0..glass.rows {
    for column in 0..glass.columns {
      if rng.chance(rain_chance) {
        glass.catch_rain(Spot { column, row }, rng.between(1, largest_raindrop))
      }
    }
  }
}

// Trails dry faster in the wind.
fn dry_trails(edit glass: Glass, edit rng: Rng, speed: Speed) {
  chance = drying_chance * (1.0 + (F64(speed) / 80.0).powi(2))
  for spot in glass.trails.keys() {
    if rng.chance(chance) { glass.dry(spot) }
  }
}

fn run_drops(edit glass: Glass, edit rng: Rng, speed: Speed) -> List<Drop> {
  claim if marks_in_sight(old glass) { marks_in_sight(glass) }

  runners = glass.drops.filter_map((spot, drop) => {
    if glass.is_loose(spot, speed) { (spot, drop.number) } else { none }
  })

  var finishers = List<Drop>()
  for (spot, number) in runners {
    // An earlier runner may have swallowed this one, and mustn't get its turn too.
    drop = glass.drops.get(spot) else continue
    if drop.number != number { continue }

    pull = forces.pull_on(drop.volume, speed)
    if not rng.chance(pace(pull, glass.grip_at(spot))) { continue }

    heading = choose_heading(glass, spot, pull, edit rng)
    if glass.slide(spot, heading, speed) is some(finisher) { finishers.push(finisher) }
  }

  finishers
}

// These keep a race slow enough to meddle in. The slowest drop goes 1.4 cells a second, and none
// goes as fast as 14.
const slowest_pace = 0.07
const max_extra_pace = 0.6

// A drop has half of the extra pace once the pull beats the grip by this many times the grip. That
// is a lot, so that even a heavy drop still gains from wax or a wet track.
const half_pace_excess = 7.0

// The chance that a loose drop moves in a tick. It creeps when the pull barely beats the grip.
fn pace(pull: Pull, grip: Int) -> F64 {
  excess = F64(pull.strength()) / F64(grip) - 1.0
  slowest_pace + max_extra_pace * excess / (excess + half_pace_excess)
}

// A heading's weight falls with this power of the grip ahead. It has to be steep for slick glass to
// outweigh the pull, which favors straight down by 15 to 1 in a parked car. A wet track is about
// 140 times as likely as dry glass, while dirt alone makes a difference of at most 12 times.
const grip_power = 6

// A drop follows the pull, but strongly prefers whichever glass ahead grips least. That's what
// draws it into wet tracks, along wax and around dry soap.
fn choose_heading(glass: Glass, spot: Spot, pull: Pull, edit rng: Rng) -> Heading {
  weights = Heading.all.map(heading => {
    alignment(heading, pull) / F64(glass.grip_at(spot.toward(heading))).powi(grip_power)
  })

  Heading.all[rng.weighted(weights) else panic("some heading always follows the pull")]
}

// How often a drop strays from the pull, on glass that's the same all around.
const wobble = 0.07

// On such glass, these weights mix the four headings into the slope of the pull.
fn alignment(heading: Heading, pull: Pull) -> F64 {
  columns_per_row = 2.0 * F64(pull.wind) / F64(pull.gravity)
  match heading {
    :down_left => wobble * max(1.0 - 2.0 * columns_per_row, 0.0)
    :straight_down => wobble + max(1.0 - columns_per_row, 0.0)
    :down_right => wobble + min(columns_per_row, 1.0)
    :right => max(columns_per_row - 1.0, 0.0)
  }
}
