// The patch of glass that a finger covers, whether it's smearing or dabbing.
import ./forces { Coating }
import ./glass { Glass, Spot }

pub spec fn covers(center: Spot, spot: Spot) -> Bool {
  across = spot.column - center.column
  down = spot.row - center.row
  (down == 0 and -2 <= across <= 2) or (-1 <= down <= 1 and -1 <= across <= 1)
}

// The part of the patch that's in sight has this coating, and the rest of the glass is as it was.
pub spec fn is_pressed(before: Glass, after: Glass, center: Spot, coating: Coating) -> Bool {
  every spot: Spot {
    after.coating_at(spot)
      == if covers(center, spot) and after.contains(spot) {
        coating
      } else {
        before.coating_at(spot)
      }
  }
}

pub spec fn differs(before: Glass, after: Glass) -> Bool {
  any spot: Spot { after.coating_at(spot) != before.coating_at(spot) }
}

// The cells that were changed, and what each of them had before.
pub type Changes = Map<Spot, Coating>

// These are just the cells that differ, each with what it had before.
pub spec fn records(changes: Changes, before: Glass, after: Glass) -> Bool {
  every spot: Spot { changes.get(spot) == replaced(before, after, spot) }
}

pub spec fn replaced(before: Glass, after: Glass, spot: Spot) -> Coating? {
  if after.coating_at(spot) == before.coating_at(spot) { none } else { before.coating_at(spot) }
}

// Coats a round patch, five columns wide and three rows tall.
pub fn press(edit glass: Glass, center: Spot, coating: Coating) -> Changes {
  claim is_pressed(old glass, glass, center, coating)
  claim records(result, old glass, glass)
  claim if result.is_empty() { identical(glass, old glass) } else { differs(old glass, glass) }

  var changes: Changes = Map()
  for down in -1..=1 {
    invariant records(changes, old glass, glass)
    invariant is_pressed_up_to(old glass, glass, center, coating, down, -2)
    invariant if changes.is_empty() { identical(glass, old glass) }

    half_width = 2 - down.abs()
    for across in -half_width..=half_width {
      invariant records(changes, old glass, glass)
      invariant is_pressed_up_to(old glass, glass, center, coating, down, across)
      invariant if changes.is_empty() { identical(glass, old glass) }

      spot = Spot { column: center.column + across, row: center.row + down }
      if glass.contains(spot) and glass.coating_at(spot) != coating {
        changes[spot] = glass.coating_at(spot)
        glass.smear(spot, coating)
      }
    }
  }

  changes
}

// The same as `is_pressed`, for the cells that are read before this one.
spec fn is_pressed_up_to(
  before: Glass,
  after: Glass,
  center: Spot,
  coating: Coating,
  down: Int,
  across: Int,
) -> Bool {
  every spot: Spot {
    row = center.row + down
    is_done = spot.row < row or (spot.row == row and spot.column < center.column + across)
    after.coating_at(spot)
      == if is_done and covers(center, spot) and after.contains(spot) {
        coating
      } else {
        before.coating_at(spot)
      }
  }
}
