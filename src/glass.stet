// The window, and all the water on it. Other modules choose where rain falls and which way a drop
// tries to go, but only this one moves water, so its claims hold whatever they choose.
part merging

import random
import ./drop { Drop, Mark, Volume, copies, same_but_for }
import ./forces { Coating, Grime, Speed }

// A cell of the glass, counted from the top left. It's twice as tall as it's wide.
pub data Spot { column: Int, row: Int }

// The ways that a drop can slide. The car drives to the left, so the wind blows to the right.
pub table Heading | across: Int | down: Int {
  down_left       | -1          | 1
  straight_down   | 0           | 1
  down_right      | 1           | 1
  right           | 1           | 0
}

pub fn Spot.toward(self, heading: Heading) -> Spot {
  // It's the next cell, and never upward.
  claim result != self and -1 <= result.column - @column <= 1 and 0 <= result.row - @row <= 1

  Spot { column: @column + heading.across, row: @row + heading.down }
}

// The water that drops have left on one spot, and the way that the last of them went from there.
// Its volume is that spot's *dampness*, which is 0 without a trail. A line of trails is what the
// player sees as a *track*.
pub data Trail { volume: Volume, heading: Heading }

// All the water that has fallen, and what has become of the part that's gone.
pub data Ledger { fallen: Int = 0, run_off: Int = 0, dried: Int = 0 }

pub type Glass {
  pub readonly columns: Size,
  pub readonly rows: Size,
  pub readonly drops: Map<Spot, Drop> = Map(),
  pub readonly trails: Map<Spot, Trail> = Map(),
  pub readonly coatings: Map<Spot, Coating> = Map(),
  // Where your favorite has been since it was picked. It can move more than once in a tick.
  pub readonly path: Set<Spot> = Set(),
  pub readonly ledger: Ledger = Ledger {},
  grime_seed: Int,
  raindrop_count: Int = 0,
}
  // **No water appears or vanishes.**
  claim @ledger.fallen == water_in(@drops) + trail_water(@trails) + @ledger.run_off + @ledger.dried

  // **Only `slide` moves a drop.** Any drop that's somewhere new has just fallen.
  claim every method except [slide] { only_moved(old @raindrop_count + 1, old @drops, @drops) }

  // **No two drops have the same mark,** and only a new pick or a finish takes one off the glass.
  claim marked(@drops, :favorite) <= 1 and marked(@drops, :rival) <= 1
  claim every method except [slide, pick] { keeps_marks(old @drops, none, @drops, none) }

  // **A mark never passes to a stranger.** Every raindrop that was in the marked drop still is.
  claim every method except [slide, pick] { marks_follow(old @drops, none, @drops, none) }

  // **Your favorite's path has every spot where it has lain,** and no other.
  claim is_on_path(@drops, @path)
  claim every method except [pick] { extends_path(old @path, @drops, @path) }

  // **Nothing but rain, a slide or a pick changes any drop,** and those say just how.
  claim every method except [catch_rain, slide, pick] { identical(@drops, old @drops) }

  // **What's out of sight is out of play.** No drop there changes or leaves, and none arrives.
  claim every method except [pick] {
    every spot: Spot {
      (0 <= spot.column < old @columns and 0 <= spot.row < old @rows)
        or identical(@drops.get(spot), (old @drops).get(spot))
    }
  }

  // Only a resize moves the edges, which are the finish line.
  claim every method except [resize] { @columns == old @columns and @rows == old @rows }

  // Only slides and drying change the trails, and wax and soap never wear away.
  claim every method except [slide, dry] { identical(@trails, old @trails) }
  claim every method except [smear] { identical(@coatings, old @coatings) }

  // Only wax and soap are listed, and the rest of the glass is bare.
  claim every _, coating in @coatings { coating is not :bare }

  // Trails don't pile up. None is thicker than the thirstiest coating takes.
  claim every _, trail in @trails { trail.volume <= Coating.soap.soaks_up }

  // **No raindrop is in two trees,** or twice in one.
  claim every number: Int {
    copies_in(@drops, number) <= if number <= @raindrop_count { 1 } else { 0 }
  }

spec fn copies_in(drops: Map<Spot, Drop>, number: Int) -> Int {
  drops.values().sum(drop => copies(drop, number))
}

spec fn water_in(drops: Map<Spot, Drop>) -> Int { drops.values().sum(drop => drop.volume) }

spec fn trail_water(trails: Map<Spot, Trail>) -> Int { trails.values().sum(trail => trail.volume) }

pub spec fn marked(drops: Map<Spot, Drop>, mark: Mark) -> Int {
  drops.values().count(drop => drop.has(mark))
}

pub spec fn marks_in_sight(glass: Glass) -> Bool {
  every spot, drop in glass.drops {
    if drop.has(:favorite) or drop.has(:rival) { glass.contains(spot) }
  }
}

// Counts the drops with a mark, including one that's off the glass.
spec fn marked_with(drops: Map<Spot, Drop>, extra: Drop?, mark: Mark) -> Int {
  marked(drops, mark) + if extra is some(drop) and drop.has(mark) { 1 } else { 0 }
}

spec fn keeps_marks(
  before: Map<Spot, Drop>,
  arrival: Drop?,
  after: Map<Spot, Drop>,
  finisher: Drop?,
) -> Bool {
  marked_with(before, arrival, :favorite) == marked_with(after, finisher, :favorite)
    and marked_with(before, arrival, :rival) == marked_with(after, finisher, :rival)
}

// Counts a raindrop in the trees of the drops with a mark, including one that's off the glass.
spec fn marked_copies(drops: Map<Spot, Drop>, extra: Drop?, mark: Mark, number: Int) -> Int {
  drops.values().sum(drop => if drop.has(mark) { copies(drop, number) } else { 0 })
    + if extra is some(drop) and drop.has(mark) { copies(drop, number) } else { 0 }
}

spec fn marks_follow(
  before: Map<Spot, Drop>,
  arrival: Drop?,
  after: Map<Spot, Drop>,
  finisher: Drop?,
) -> Bool {
  every mark: Mark, number: Int {
    marked_copies(before, arrival, mark, number) <= marked_copies(after, finisher, mark, number)
  }
}

spec fn is_on_path(drops: Map<Spot, Drop>, path: Set<Spot>) -> Bool {
  opaque
  every spot, drop in drops {
    if drop.has(:favorite) { path.has(spot) }
  }
}

spec fn extends_path(before: Set<Spot>, drops: Map<Spot, Drop>, after: Set<Spot>) -> Bool {
  opaque
  every spot: Spot {
    after.has(spot) == (before.has(spot) or (drops.has(spot) and drops[spot].has(:favorite)))
  }
}

spec fn beats(weight: Int, wind: Int, grip: Int) -> Bool {
  weight * weight + wind * wind > grip * grip
}

// Every drop, apart from the one with this number, is where it was.
spec fn only_moved(number: Int, before: Map<Spot, Drop>, after: Map<Spot, Drop>) -> Bool {
  every spot, drop in after {
    drop.number == number or (before.has(spot) and before[spot].number == drop.number)
  }
}

pub fn Glass.new(columns: Size, rows: Size, grime_seed: Int) -> Glass {
  Glass { columns, rows, grime_seed }
}

// Whatever is beyond the new edges stays there, out of sight.
pub fn Glass.resize(edit self, columns: Size, rows: Size) { (@columns, @rows) = (columns, rows) }

// The part of the glass that's in sight.
data Area { columns: Size, rows: Size }

fn Area.contains(self, spot: Spot) -> Bool { 0 <= spot.column < @columns and 0 <= spot.row < @rows }

fn Glass.area(self) -> Area { Area { columns: @columns, rows: @rows } }

pub fn Glass.contains(self, spot: Spot) -> Bool { @area().contains(spot) }

pub fn Glass.coating_at(self, spot: Spot) -> Coating { @coatings.get(spot) else :bare }

pub fn Glass.dampness_at(self, spot: Spot) -> Size {
  if @trails.get(spot) is some(trail) { trail.volume } else { 0 }
}

// The dirt never changes, so drops tend to stall and swerve in the same places.
fn Glass.grime_at(self, spot: Spot) -> Grime {
  var rng = random.stream(@grime_seed + spot.row, spot.column)
  rng.below(forces.max_grime + 1)
}

pub fn Glass.grip_at(self, spot: Spot) -> Int {
  // The grip is that of the coating and the water on this very spot. Dirt adds up to half again.
  spec coating = if @contains(spot) { @coatings.get(spot) else :bare } else { Coating.bare }
  claim coating.wet_grip <= result <= coating.dry_grip * 3 / 2
  claim if @contains(spot) and @trails.get(spot) is some(trail) {
    trail.volume < coating.soaks_up or result <= coating.wet_grip * 3 / 2
  } else {
    result >= coating.dry_grip
  }

  // **Out of sight, the glass counts as bare and dry,** so that nothing there can steer a drop.
  claim if not @contains(spot) {
    result == Coating.bare.dry_grip * (100 + @grime_at(spot)) / 100
  }

  if not @contains(spot) { return forces.grip(:bare, 0, @grime_at(spot)) }

  forces.grip(@coating_at(spot), @dampness_at(spot), @grime_at(spot))
}

// Whether there's a drop here that the glass can't hold. One that's out of sight waits, since any
// step would take it off the glass, and finish its race.
pub fn Glass.is_loose(self, spot: Spot, speed: Speed) -> Bool {
  claim result
    == (@contains(spot)
      and @drops.get(spot) is some(lying)
      and beats(lying.volume, forces.pull_on(lying.volume, speed).wind, @grip_at(spot)))

  // In a parked car only weight counts, and a fine bead never runs, whatever is smeared under it.
  claim if result and speed == 0 { @drops[spot].volume > max(@grip_at(spot), 20) }

  if not @contains(spot) { return false }

  drop = @drops.get(spot) else return false
  forces.pull_on(drop.volume, speed).overcomes(@grip_at(spot))
}

// A raindrop lands, and merges with whatever it touches that's in sight.
pub fn Glass.catch_rain(edit self, spot: Spot, volume: Volume) {
  require @contains(spot)

  claim water_in(@drops) == water_in(old @drops) + volume

  // **It goes into a tree,** and no tree loses a raindrop.
  claim @raindrop_count == old @raindrop_count + 1
  claim every number: Int {
    copies_in(@drops, number)
      == copies_in(old @drops, number) + if number == @raindrop_count { 1 } else { 0 }
  }

  // **It joins just the drops that it touches,** and only their marks pass on.
  claim any merger: Merger {
    settled(@area(), old @drops, none, raindrop(spot, @raindrop_count, volume), merger, @drops)
  }

  area = @area()
  @raindrop_count += 1
  @ledger.fallen += volume
  _ = settle(edit @drops, edit @path, area, spot, Drop.new(@raindrop_count, volume))
}

// Moves the drop at this spot by one cell, if it's loose. If that takes it off the glass, it has
// finished, and is returned.
pub fn Glass.slide(edit self, spot: Spot, heading: Heading, speed: Speed) -> Drop? {
  // **A drop moves only when gravity and wind overcome the grip beneath it,** and moves no other.
  claim if (old self).is_loose(spot, speed) {
    only_moved((old @drops)[spot].number, old @drops, @drops)
  } else {
    identical(self, old self) and result is none
  }

  // **A trail is taken from the drops,** and nothing else is, apart from a finisher.
  claim water_in(old @drops) - water_in(@drops)
    == @dampness_at(spot) - (old self).dampness_at(spot) + (result?.volume else 0)
  claim @ledger == Ledger { ..old @ledger, run_off: @ledger.run_off }
  claim @ledger.run_off == old @ledger.run_off + (result?.volume else 0)

  // **A marked drop stays marked,** on the glass or as the finisher.
  claim keeps_marks(old @drops, none, @drops, result)
  claim marks_follow(old @drops, none, @drops, result)

  // **It goes one cell, less the trail that it leaves,** and there it joins just the drops that it
  // touches, or else it finishes. Only their marks pass on.
  claim if (old self).is_loose(spot, speed) {
    top_up = @dampness_at(spot) - (old self).dampness_at(spot)
    runner = bead_at(spot, (old @drops)[spot])
    arrival = Bead { ..runner, spot: spot.toward(heading), volume: runner.volume - top_up }
    if result is some(finisher) {
      bead_at(arrival.spot, finisher) == arrival and only_left(spot, old @drops, @drops)
    } else {
      any merger: Merger { settled(@area(), old @drops, spot, arrival, merger, @drops) }
    }
  }

  // The trail only tops up the spot that it left, and leaves the drop its last unit.
  claim if (old self).is_loose(spot, speed) {
    was = (old self).dampness_at(spot)
    @dampness_at(spot)
      == max(was, min(@coating_at(spot).soaks_up, was + (old @drops)[spot].volume - 1))
  }

  claim every other: Spot {
    other == spot or @trails.get(other) == (old @trails).get(other)
  }

  // **Every raindrop stays in a tree,** on the glass or the finisher's.
  claim every number: Int {
    copies_in(old @drops, number)
      == copies_in(@drops, number)
        + if result is some(finisher) { copies(finisher, number) } else { 0 }
  }

  // A loose drop at the edge does finish.
  claim (result is not none)
    == ((old self).is_loose(spot, speed) and not @contains(spot.toward(heading)))

  if not @is_loose(spot, speed) { return none }

  dampness = @dampness_at(spot)
  coating = @coating_at(spot)
  next = spot.toward(heading)
  area = @area()
  var drop = @drops.swap_remove(spot) else panic("a loose drop is on the glass")
  top_up = forces.trail_left(drop.volume, coating, dampness)
  drop.leave_trail(top_up)
  if dampness + top_up > 0 { @trails[spot] = Trail { volume: dampness + top_up, heading } }

  prove is_on_path(@drops, @path)
  if area.contains(next) {
    _ = settle(edit @drops, edit @path, area, next, drop)
    prove extends_path(old @path, @drops, @path)
    return none
  }

  prove extends_path(old @path, @drops, @path)
  @ledger.run_off += drop.volume
  drop
}

// One unit of the trail on this spot dries. Drops themselves never do.
pub fn Glass.dry(edit self, spot: Spot) {
  claim identical(@drops, old @drops)
  claim @dampness_at(spot) == max((old self).dampness_at(spot) - 1, 0)
  claim every other: Spot {
    other == spot or @trails.get(other) == (old @trails).get(other)
  }

  claim @ledger == Ledger { ..old @ledger, dried: @ledger.dried }

  trail = @trails.get(spot) else return
  if trail.volume > 1 {
    @trails[spot] = Trail { ..trail, volume: trail.volume - 1 }
  } else {
    @trails.swap_remove(spot)
  }

  @ledger.dried += 1
}

// Replaces the coating on a spot. The water there stays.
pub fn Glass.smear(edit self, spot: Spot, coating: Coating) {
  claim every place: Spot {
    @coating_at(place) == if place == spot { coating } else { (old self).coating_at(place) }
  }

  if coating is :bare { @coatings.swap_remove(spot) } else { @coatings[spot] = coating }
}

// Moves a mark to the drop at this spot. If there's none, no drop has the mark.
pub fn Glass.pick(edit self, mark: Mark, spot: Spot?) {
  claim every place, drop in @drops { drop.has(mark) == (spot == place) }

  // A new favorite starts a new path, from where it lies.
  claim if mark is :favorite {
    every place: Spot { @path.has(place) == (spot == place and @drops.has(place)) }
  } else {
    identical(@path, old @path)
  }

  // Nothing else about any drop changes.
  claim every place: Spot { @drops.has(place) == (old @drops).has(place) }
  claim every place, drop in @drops { same_but_for(mark, drop, (old @drops)[place]) }

  if @find(mark) is some(former) { @drops[former].set_mark(mark, false) }
  prove marked(@drops, mark) == 0
  if mark is :favorite { @path = Set() }
  if spot is some(place) and edit @drops.get(place) is some(drop) {
    drop.set_mark(mark, true)
    if mark is :favorite { @path.add(place) }
  }
}

// Returns where the drop with this mark is.
pub fn Glass.find(self, mark: Mark) -> Spot? {
  claim if result is some(spot) {
    @drops.has(spot) and @drops[spot].has(mark)
  } else {
    marked(@drops, mark) == 0
  }

  claim every spot, drop in @drops {
    if drop.has(mark) { result == spot }
  }

  for spot, drop in @drops {
    if drop.has(mark) { return spot }
  }

  none
}

// Puts a drop on the glass. Of two that touch, the larger swallows the smaller and stays where it
// is, and on a tie the one that was lying there wins. Having grown, it may then touch another.
// Drops outside the area take no part. The result is only for the claims.
fn settle(
  edit drops: Map<Spot, Drop>,
  edit path: Set<Spot>,
  area: Area,
  spot: Spot,
  take arrival: Drop,
) -> ProofOnly<Merger> {
  proved require area.contains(spot)
  proved require marked_with(drops, arrival, :favorite) <= 1
  proved require marked_with(drops, arrival, :rival) <= 1
  proved require is_on_path(drops, path)

  claim is_on_path(drops, path) and extends_path(old path, drops, path)
  claim keeps_marks(old drops, old arrival, drops, none)
  claim marks_follow(old drops, old arrival, drops, none)
  claim water_in(drops) == water_in(old drops) + (old arrival).volume
  claim only_moved((old arrival).number, old drops, drops)
  claim settled(area, old drops, none, bead_at(spot, old arrival), result, drops)
  claim every at: Spot {
    area.contains(at) or identical(drops.get(at), (old drops).get(at))
  }

  claim every number: Int {
    copies_in(drops, number) == copies_in(old drops, number) + copies(old arrival, number)
  }

  spec var joined = List<Bead>()
  var place = spot, merged = arrival
  while touched_by(merged.volume, place, drops, area) is some(other_place) {
    invariant keeps_marks(old drops, old arrival, drops, merged)
    invariant marks_follow(old drops, old arrival, drops, merged)
    invariant water_in(drops) + merged.volume == water_in(old drops) + (old arrival).volume
    invariant merged.number == (old arrival).number
      or ((old drops).has(place) and (old drops)[place].number == merged.number)
    invariant bead_at(place, merged) == grown(bead_at(spot, old arrival), joined)
    invariant every number: Int {
      copies_in(drops, number) + copies(merged, number)
        == copies_in(old drops, number) + copies(old arrival, number)
    }

    invariant each_touched(bead_at(spot, old arrival), joined)
    invariant every bead in joined {
      area.contains(bead.spot)
        and (old drops).has(bead.spot)
        and bead == bead_at(bead.spot, (old drops)[bead.spot])
    }

    invariant every at, _ in old drops { drops.has(at) != joined.any(bead => bead.spot == at) }
    invariant every at, drop in drops { (old drops).has(at) and identical((old drops)[at], drop) }

    var other = drops.swap_remove(other_place) else panic("a touched drop is on the glass")
    spec joined = joined + [bead_at(other_place, other)]
    if other.volume >= merged.volume {
      swap(edit merged, edit other)
      place = other_place
    }

    merged.absorb(other)
  }

  if merged.has(:favorite) { path.add(place) }
  drops[place] = merged
  proof_only(Merger { joined })
}

// How far a drop reaches to each side, in tenths of a column.
table radius(volume: Volume) -> Int {
  ..12    => 6
  12..40  => 10
  40..160 => 13
  else    => 17
}

// The farthest apart that two of the widest drops can touch.
const max_column_gap = 3
const max_row_gap = 1

// Returns the place of a drop in the area that one of this volume would touch from this spot.
fn touched_by(volume: Volume, spot: Spot, drops: Map<Spot, Drop>, area: Area) -> Spot? {
  proved require area.contains(spot)

  claim if result is some(place) {
    drops.has(place) and area.contains(place)
  } else {
    not drops.has(spot)
  }

  claim if result is some(place) {
    touches(spot, volume, place, drops[place].volume)
  } else {
    every place, other in drops {
      if area.contains(place) { not touches(spot, volume, place, other.volume) }
    }
  }

  if drops.has(spot) { return spot }

  // Any drop that it touches is among the cells that are searched.
  prove every place, other in drops {
    if touches(spot, volume, place, other.volume) {
      -max_column_gap <= place.column - spot.column <= max_column_gap
        and -max_row_gap <= place.row - spot.row <= max_row_gap
    }
  }

  for down in -max_row_gap..=max_row_gap {
    invariant every place, other in drops {
      if area.contains(place) and place.row - spot.row < down {
        not touches(spot, volume, place, other.volume)
      }
    }

    for across in -max_column_gap..=max_column_gap {
      invariant every place, other in drops {
        if area.contains(place)
            and place.row - spot.row == down
            and place.column - spot.column < across {
          not touches(spot, volume, place, other.volume)
        }
      }

      place = Spot { column: spot.column + across, row: spot.row + down }
      other = drops.get(place) else continue
      if not area.contains(place) { continue }

      reach = radius(volume) + radius(other.volume)
      if (10 * across).pow(2) + (20 * down).pow(2) <= reach.pow(2) { return place }
    }
  }

  none
}
