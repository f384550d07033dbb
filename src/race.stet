// The bet: your favorite against the drop that your sister backs. The first off the glass wins.
import ./drop { Drop }
import ./forces { Speed }
import ./glass { Glass, Spot, marked, marks_in_sight }

// A bet is called off by a resize, and abandoned when a match starts or is given up.
pub type Outcome = won | lost | tied | called_off | abandoned

pub data Score { won: Int = 0, lost: Int = 0, tied: Int = 0 }

pub fn Score.add(edit self, outcome: Outcome) {
  match outcome {
    :won => @won += 1
    :lost => @lost += 1
    :tied => @tied += 1
    :called_off | :abandoned => {}
  }
}

pub type Race {
  // The number of the bead that you picked, which another may since have swallowed.
  pub readonly picked: Int,
  // Whether the bet gave your sister a drop.
  pub readonly has_rival: Bool,
  pub readonly outcome: Outcome? = none,
}

// Marks the drop nearest to the finger, and a rival for it. Returns none if the glass is empty.
pub fn start(edit glass: Glass, finger: Spot) -> Race? {
  // A race starts undecided, with your mark on the bead that it names, and hers on another.
  claim if result is some(race) {
    race.outcome is none and every spot, drop in glass.drops {
      if drop.has(:favorite) {
        drop.number == race.picked and glass.contains(spot) and not drop.has(:rival)
      }
    }
  } else {
    identical(glass, old glass)
  }

  claim if result is not none {
    marked(glass.drops, :favorite) == 1 and marks_in_sight(glass)
  }

  spots = in_sight(glass)
  favorite = try spots.min_by(spot => distance_squared(spot, finger))
  mark_drops(edit glass, favorite, rival_for(favorite, spots, glass))
}

pub type NoDrop = for_you | for_her

spec fn clings(glass: Glass, spot: Spot, speed: Speed) -> Bool {
  glass.contains(spot) and not glass.is_loose(spot, speed)
}

spec fn clings_high(glass: Glass, spot: Spot, speed: Speed) -> Bool {
  clings(glass, spot, speed) and 3 * spot.row < glass.rows
}

// In a match both drops have to cling, yours in the top third, and yours never runs alone.
pub fn start_for_sweets(edit glass: Glass, finger: Spot, speed: Speed) -> Race {
  // **You get the nearest drop that clings in the top third,** and she gets another that clings.
  claim if succeeds {
    result.outcome is none
      and marked(glass.drops, :favorite) == 1
      and marked(glass.drops, :rival) == 1
      and marks_in_sight(glass)
  } else {
    identical(glass, old glass)
  }

  claim if succeeds {
    every spot, drop in glass.drops {
      if drop.has(:favorite) {
        clings_high(old glass, spot, speed)
          and not drop.has(:rival)
          and every other, _ in (old glass).drops {
            if clings_high(old glass, other, speed) {
              distance_squared(spot, finger) <= distance_squared(other, finger)
            }
          }
      }
    }
  }

  claim if succeeds {
    every spot, drop in glass.drops {
      if drop.has(:rival) { clings(old glass, spot, speed) }
    }
  }

  // It's refused only if there's no such pair of drops.
  claim if fails {
    every yours, _ in glass.drops {
      every hers, _ in glass.drops {
        not (clings_high(glass, yours, speed) and clings(glass, hers, speed) and hers != yours)
      }
    }
  }

  favorite = clinging_high(glass, speed).min_by(spot => distance_squared(spot, finger))
    else fail NoDrop.for_you
  rival = rival_for(favorite, clinging(glass, speed), glass) else fail NoDrop.for_her
  mark_drops(edit glass, favorite, rival)
}

fn mark_drops(edit glass: Glass, favorite: Spot, rival: Spot?) -> Race {
  proved require glass.drops.has(favorite) and rival != favorite

  claim result.outcome is none and result.picked == glass.drops[favorite].number
  claim every spot: Spot { glass.drops.has(spot) == (old glass).drops.has(spot) }
  claim every spot, drop in glass.drops {
    drop.has(:favorite) == (spot == favorite) and drop.has(:rival) == (rival == spot)
  }

  claim marked(glass.drops, :favorite) == 1
  claim if rival is some(spot) and glass.drops.has(spot) { marked(glass.drops, :rival) == 1 }

  glass.pick(:favorite, favorite)
  glass.pick(:rival, rival)
  Race { picked: glass.drops[favorite].number, has_rival: rival is not none }
}

// Follows a tick. The first result goes on the score, and stands.
pub fn Race.follow(edit self, finishers: [Drop], edit score: Score) {
  claim if old @outcome is not none { @outcome == old @outcome and score == old score }

  // **The first marked drop off the glass wins,** and that counts once.
  spec yours = finishers.any(drop => drop.has(:favorite))
  spec hers = finishers.any(drop => drop.has(:rival))
  claim if old @outcome is none {
    match @outcome {
      none => not yours and not hers and score == old score
      some(:won) => yours and not hers and score == Score { ..old score, won: (old score).won + 1 }
      some(:lost) => hers
        and not yours
        and score == Score { ..old score, lost: (old score).lost + 1 }
      some(:tied) => yours and hers and score == Score { ..old score, tied: (old score).tied + 1 }
      some(:called_off) | some(:abandoned) => false
    }
  }

  if @outcome is not none { return }

  @outcome =
    outcome_of(finishers.any(drop => drop.has(:favorite)), finishers.any(drop => drop.has(:rival)))
  if @outcome is some(outcome) { score.add(outcome) }
}

// A race that's decided keeps its result.
pub fn Race.call_off(edit self) {
  if @outcome is none { @outcome = :called_off }
}

pub fn Race.abandon(edit self) {
  if @outcome is none { @outcome = :abandoned }
}

// Two drops that have merged finish together, which is a tie.
table outcome_of(favorite_finished: Bool, rival_finished: Bool) -> Outcome? {
  true  | true  => :tied
  true  | false => :won
  false | true  => :lost
  false | false => none
}

fn in_sight(glass: Glass) -> List<Spot> { glass.drops.keys().filter(spot => glass.contains(spot)) }

fn clinging(glass: Glass, speed: Speed) -> List<Spot> {
  claim every spot: Spot {
    result.has(spot) == (glass.drops.has(spot) and clings(glass, spot, speed))
  }

  glass.drops.keys().filter(spot => glass.contains(spot) and not glass.is_loose(spot, speed))
}

fn clinging_high(glass: Glass, speed: Speed) -> List<Spot> {
  claim every spot: Spot {
    result.has(spot) == (glass.drops.has(spot) and clings_high(glass, spot, speed))
  }

  clinging(glass, speed).filter(spot => 3 * spot.row < glass.rows)
}

fn distance_squared(from: Spot, to: Spot) -> Int {
  (from.column - to.column).pow(2) + (2 * (from.row - to.row)).pow(2)
}

// Your sister's drop is about this many columns away: near enough to watch, but in its own lane.
const lane_gap = 12

// A row's start is worth more in a race than a little weight, so each row between the two drops
// counts against her choice as much as this many µl, or this many columns out of her lane.
const row_penalty = 8

// She plays fair, and looks among these drops for one that's as high and as heavy as yours.
fn rival_for(favorite: Spot, choices: [Spot], glass: Glass) -> Spot? {
  claim if result is some(spot) {
    spot != favorite and choices.has(spot)
  } else {
    every spot in choices { spot == favorite }
  }

  volume = glass.drops[favorite].volume
  choices.filter(spot => spot != favorite).min_by(spot => {
    row_penalty * (spot.row - favorite.row).abs()
      + (glass.drops[spot].volume - volume).abs()
      + ((spot.column - favorite.column).abs() - lane_gap).abs()
  })
}

const contender_count = 6

// The contenders are the heaviest drops that still cling in the top third of the glass. Returns the
// next one to the right of the finger, or else the first.
pub fn next_contender(glass: Glass, finger: Spot, speed: Speed) -> Spot? {
  by_weight = clinging_high(glass, speed).sorted_by(spot => -glass.drops[spot].volume)
  contenders = by_weight.first_items(contender_count).sorted_by(spot => (spot.column, spot.row))
  next = contenders.find_where(spot => (spot.column, spot.row) > (finger.column, finger.row))
  contenders.get(next else 0)
}
