// The window, and all the water on it. Other modules choose where rain falls and which way a drop
// tries to go, but only this one moves water, so its claims hold whatever they choose.
import ./drop { Drop, Volume }

// A cell of the glass, counted from the top left. It's twice as tall as it's wide.
pub data Spot { column: Int, row: Int }

// Where the water that's no longer on the glass came from and went.
pub data Ledger { fallen: Int = 0 }

pub type Glass {
  pub readonly columns: Size,
  pub readonly rows: Size,
  pub readonly drops: Map<Spot, Drop> = Map(),
  pub readonly ledger: Ledger = Ledger {},
  raindrop_count: Int = 0,
}
  // **No water appears or vanishes.**
  claim @ledger.fallen == water_in(@drops)

spec fn water_in(drops: Map<Spot, Drop>) -> Int { drops.values().sum(drop => drop.volume) }

// Every drop, apart from the one with this number, is where it was.
spec fn only_moved(number: Int, before: Map<Spot, Drop>, after: Map<Spot, Drop>) -> Bool {
  every spot, drop in after {
    drop.number == number or (before.has(spot) and before[spot].number == drop.number)
  }
}

pub fn Glass.new(columns: Size, rows: Size) -> Glass { Glass { columns, rows } }

pub fn Glass.contains(self, spot: Spot) -> Bool {
  0 <= spot.column < @columns and 0 <= spot.row < @rows
}

// A raindrop lands, and merges with whatever it touches.
pub fn Glass.catch_rain(edit self, spot: Spot, volume: Volume) {
  claim water_in(@drops) == water_in(old @drops) + volume
  claim only_moved(@raindrop_count, old @drops, @drops)

  @raindrop_count += 1
  @ledger.fallen += volume
  settle(edit @drops, spot, Drop.new(@raindrop_count, volume))
}

// Puts a drop on the glass. Of two that touch, the larger swallows the smaller and stays where it
// is, and on a tie the one that was lying there wins. Having grown, it may then touch another.
fn settle(edit drops: Map<Spot, Drop>, spot: Spot, take arrival: Drop) {
  claim water_in(drops) == water_in(old drops) + (old arrival).volume
  claim only_moved((old arrival).number, old drops, drops)

  var place = spot, merged = arrival
  while touched_by(merged.volume, place, drops) is some(other_place) {
    invariant water_in(drops) + merged.volume == water_in(old drops) + (old arrival).volume
    invariant only_moved((old arrival).number, old drops, drops)
    invariant merged.number == (old arrival).number
      or ((old drops).has(place) and (old drops)[place].number == merged.number)

    var other = drops.swap_remove(other_place) else panic("a touched drop is on the glass")
    if other.volume >= merged.volume {
      swap(edit merged, edit other)
      place = other_place
    }

    merged.absorb(other)
  }

  drops[place] = merged
}

// How far a drop reaches to each side, in tenths of a column.
table radius(volume: Volume) -> Int {
  ..12    => 6
  12..40  => 10
  40..160 => 13
  else    => 17
}

// The farthest apart that two of the widest drops can touch.
const max_column_gap = 3
const max_row_gap = 1

// Returns the place of a drop that one of this volume would touch, if it were at this spot.
fn touched_by(volume: Volume, spot: Spot, drops: Map<Spot, Drop>) -> Spot? {
  claim if result is some(place) { drops.has(place) } else { not drops.has(spot) }

  if drops.has(spot) { return spot }
  for down in -max_row_gap..=max_row_gap {
    for across in -max_column_gap..=max_column_gap {
      place = Spot { column: spot.column + across, row: spot.row + down }
      other = drops.get(place) else continue
      reach = radius(volume) + radius(other.volume)
      if (10 * across).pow(2) + (20 * down).pow(2) <= reach.pow(2) { return place }
    }
  }

  none
}
