// The patch of glass that a finger covers, whether it's smearing or dabbing.
import ./forces { Coating }
import ./glass { Glass, Spot }

// Coats a round patch, five columns wide and three rows tall. Returns whether any cell changed.
pub fn press(edit glass: Glass, center: Spot, coating: Coating) -> Bool {
  var has_changed = false
  for down in -1..=1 {
    half_width = 2 - down.abs()
    for across in -half_width..=half_width {
      spot = Spot { column: center.column + across, row: center.row + down }
      if glass.contains(spot) and glass.coating_at(spot) != coating {
        glass.smear(spot, coating)
        has_changed = true
      }
    }
  }

  has_changed
}
