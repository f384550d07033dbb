// What a merger has to do, in the terms of the glass's claims. None of this is built.
part of glass

// A drop in its place, without its tree.
spec data Bead { spot: Spot, number: Int, volume: Int, is_favorite: Bool, is_rival: Bool }

spec fn bead_at(spot: Spot, drop: Drop) -> Bead {
  Bead {
    spot,
    number: drop.number,
    volume: drop.volume,
    is_favorite: drop.has(:favorite),
    is_rival: drop.has(:rival),
  }
}

spec fn raindrop(spot: Spot, number: Int, volume: Int) -> Bead {
  Bead { spot, number, volume, is_favorite: false, is_rival: false }
}

// In tenths of a column.
spec fn reach_of(volume: Int) -> Int {
  if volume < 12 { 6 } else if volume < 40 { 10 } else if volume < 160 { 13 } else { 17 }
}

// Drops are circles, and a row is as tall as two columns are wide.
spec fn touches(spot: Spot, volume: Int, other_spot: Spot, other_volume: Int) -> Bool {
  across = 10 * (other_spot.column - spot.column)
  down = 20 * (other_spot.row - spot.row)
  reach = reach_of(volume) + reach_of(other_volume)
  across * across + down * down <= reach * reach
}

// The drop that an arrival becomes by joining these others, one after another. Each time, the
// larger keeps its place and its number, the volumes add, and the marks of both are kept.
spec fn grown(arrival: Bead, joined: [Bead]) -> Bead {
  other = joined.last() else return arrival
  so_far = grown(arrival, joined[..joined.size - 1])
  larger = if other.volume >= so_far.volume { other } else { so_far }
  Bead {
    ..larger,
    volume: so_far.volume + other.volume,
    is_favorite: so_far.is_favorite or other.is_favorite,
    is_rival: so_far.is_rival or other.is_rival,
  }
}

// Each of the others touched the arrival, as that was when they joined.
spec fn each_touched(arrival: Bead, joined: [Bead]) -> Bool {
  other = joined.last() else return true
  earlier = joined[..joined.size - 1]
  so_far = grown(arrival, earlier)
  each_touched(arrival, earlier) and touches(so_far.spot, so_far.volume, other.spot, other.volume)
}

// The drops that an arrival joined, in order.
spec data Merger { joined: List<Bead> }

// The arrival joined just these drops in the area, and no more there are left touching it. Every
// other drop is exactly as it was. If the arrival slid there, `from` is the spot that it left.
spec fn settled(
  area: Area,
  before: Map<Spot, Drop>,
  from: Spot?,
  arrival: Bead,
  merger: Merger,
  after: Map<Spot, Drop>,
) -> Bool {
  joined = merger.joined
  merged = grown(arrival, joined)
  each_touched(arrival, joined)
    and every bead in joined {
      area.contains(bead.spot)
        and from != bead.spot
        and before.has(bead.spot)
        and bead == bead_at(bead.spot, before[bead.spot])
    }
    and after.has(merged.spot)
    and bead_at(merged.spot, after[merged.spot]) == merged
    and every spot, _ in before {
      from == spot
        or joined.any(bead => bead.spot == spot)
        or (spot != merged.spot and after.has(spot))
    }
    and every spot, drop in after {
      spot == merged.spot
        or (from != spot
          and not joined.any(bead => bead.spot == spot)
          and before.has(spot)
          and identical(before[spot], drop)
          and not (area.contains(spot) and touches(merged.spot, merged.volume, spot, drop.volume)))
    }
}

// The drop at `from` is gone, and every other is exactly as it was.
spec fn only_left(from: Spot, before: Map<Spot, Drop>, after: Map<Spot, Drop>) -> Bool {
  every spot: Spot {
    identical(after.get(spot), if spot == from { none } else { before.get(spot) })
  }
}
