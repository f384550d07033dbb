// A drop of water, and the tree of the drops that it has absorbed.

// A drop always holds some water.
pub type Volume = Int where it >= 1

// The player's drop, and the one that it races.
pub type Mark = favorite | rival

pub type Drop {
  // Drops are numbered in the order that they fall.
  pub readonly number: Int,
  pub readonly fell_as: Volume,
  pub readonly volume: Volume,
  // All the water that this drop has left behind it, on all the spots that it has passed.
  pub readonly trail: Int = 0,
  // Each is as it was when it was swallowed, with a tree of its own.
  pub readonly absorbed: List<Frozen<Drop>> = [],
  is_favorite: Bool = false,
  is_rival: Bool = false,
}
  // **The tree adds up,** at every branch.
  claim @volume == @fell_as + @absorbed.sum(other => other.volume) - @trail
  claim @trail >= 0

// How many times the raindrop with this number is in a drop's tree.
pub spec fn copies(drop: Drop, number: Int) -> Int {
  claim result >= 0

  own = if drop.number == number { 1 } else { 0 }
  own + drop.absorbed.sum(other => copies(other.value, number))
}

pub spec fn same_but_for(mark: Mark, drop: Drop, other: Drop) -> Bool {
  drop.number == other.number
    and drop.fell_as == other.fell_as
    and drop.volume == other.volume
    and identical(drop.absorbed, other.absorbed)
    and every each: Mark { each == mark or drop.has(each) == other.has(each) }
}

pub fn Drop.new(number: Int, volume: Volume) -> Drop {
  claim result.number == number and result.volume == volume and result.absorbed.is_empty()
  claim every mark: Mark { not result.has(mark) }

  Drop { number, fell_as: volume, volume }
}

pub fn Drop.has(self, mark: Mark) -> Bool {
  match mark {
    :favorite => @is_favorite
    :rival => @is_rival
  }
}

pub fn Drop.set_mark(edit self, mark: Mark, is_on: Bool) {
  claim @has(mark) == is_on and same_but_for(mark, self, old self)

  match mark {
    :favorite => @is_favorite = is_on
    :rival => @is_rival = is_on
  }
}

pub fn Drop.absorb(edit self, take other: Drop) {
  // **Volumes add exactly,** and the other drop joins the tree, which loses nothing.
  claim @volume == old @volume + (old other).volume
  claim identical(@absorbed, old @absorbed + [Frozen.of(old other)])
  claim @number == old @number and @fell_as == old @fell_as and @trail == old @trail

  // **A mark survives a merger,** whichever drop had it, and none comes from nowhere.
  claim every mark: Mark {
    @has(mark) == ((old self).has(mark) or (old other).has(mark))
  }

  @is_favorite = @is_favorite or other.is_favorite
  @is_rival = @is_rival or other.is_rival
  @volume += other.volume
  @absorbed.push(Frozen.of(other))
}

pub fn Drop.leave_trail(edit self, amount: Int) {
  require 0 <= amount < @volume

  // **A trail is subtracted from its maker.**
  claim @volume == old @volume - amount and @trail == old @trail + amount
  claim @number == old @number and identical(@absorbed, old @absorbed)
  claim every mark: Mark { @has(mark) == (old self).has(mark) }

  @volume -= amount
  @trail += amount
}

// Counts the raindrops that went into this drop, including itself.
pub fn Drop.raindrop_count(self) -> Int {
  var count = 1
  for other in @absorbed { count += other.raindrop_count() }
  count
}
