import ./forces { Coating }
import ./samples { at }

// Where the one drop on this glass is after each tick until it finishes, without rain.
fn course(take glass: Glass, speed: Speed, seed: Int) -> List<Spot> {
  var rng = random.new(seed), spots = glass.drops.keys()
  while run_drops(edit glass, edit rng, speed).is_empty() { spots.push(glass.drops.key_at(0)) }
  spots
}

// The course of a heavy drop that lands here, with each spot just once.
fn path_from(start: Spot, take glass: Glass, speed: Speed, seed: Int) -> List<Spot> {
  glass.catch_rain(start, 400)
  Set.of(course(glass, speed, seed)).keys()
}

// How far to the right twenty drops end up, in all.
fn drift(speed: Speed) -> Int {
  var total = 0
  for seed in 0..20 {
    path = path_from(at(20, 0), Glass.new(200, 20, seed), speed, seed)
    total += path[path.size - 1].column - 20
  }

  total
}

test "drops fall straight in a parked car, and bend further the faster it goes" {
  expect drift(0).abs() < 20 * 2
  expect 20 * 4 < drift(60) < drift(90) < drift(120)
  expect drift(120) > 20 * 25
}

test "a drop follows a slanting wet track that it would otherwise leave" {
  var wet_steps = 0, dry_steps = 0
  for seed in 0..20 {
    var glass = Glass.new(40, 10, seed)
    dry_steps += path_from(at(5, 0), glass, 0, seed).count(spot => spot.column == 5 + spot.row)
    glass.catch_rain(at(5, 0), 400)
    for row in 0..10 { _ = glass.slide(at(5 + row, row), :down_right, 0) }
    wet_steps += path_from(at(5, 0), glass, 0, seed).count(spot => spot.column == 5 + spot.row)
  }

  expect wet_steps > 4 * dry_steps
}

// Checks a tree from its leaves up, and returns the rain in it, its trails and its drops' numbers.
fn audit(drop: Drop) -> (Int, Int, List<Int>) {
  var rain = Int(drop.fell_as), trails = drop.trail, numbers: List<Int> = [drop.number]
  for other in drop.absorbed {
    (its_rain, its_trails, its_numbers) = audit(other.value)
    rain += its_rain
    trails += its_trails
    numbers.append(its_numbers)
  }

  expect drop.volume == rain - trails
  (rain, trails, numbers)
}

type Small = Int where 0 <= it <= 12

test "every raindrop is in just one tree, and the trees account for all the water" (
  seed: u32,
  speed: Speed,
  columns: Small,
  rows: Small,
  smears: List<(Small, Small, Coating)>,
) {
  var glass = Glass.new(columns, rows, seed), rng = random.new(seed), trees = List<Drop>()
  for (column, row, coating) in smears { glass.smear(at(column, row), coating) }
  for _ in 0..600 { trees.append(tick(edit glass, edit rng, speed)) }
  expect trees.sum(drop => drop.volume) == glass.ledger.run_off
  expect glass.drops.all((spot, _) => glass.contains(spot))

  trees.append(glass.drops.values())
  audits = trees.map(tree => audit(tree))
  expect audits.sum(each => each.0) == glass.ledger.fallen
  expect audits.sum(each => each.1)
    == glass.trails.values().sum(trail => trail.volume) + glass.ledger.dried
  for index, number in audits.flat_map(each => each.2).sorted() { expect number == index + 1 }
}

test "the mark is always on the one drop whose tree holds the bead that was picked" (
  seed: u32,
  speed: Speed,
) {
  var glass = Glass.new(14, 7, seed), rng = random.new(seed)
  head_start(edit glass, edit rng)
  spot = rng.choice(glass.drops.keys()) else panic("the head start left no beads")
  picked = glass.drops[spot].number
  glass.pick(:favorite, spot)
  for _ in 0..300 {
    drops = tick(edit glass, edit rng, speed) + glass.drops.values()
    for drop in drops { expect drop.has(:favorite) == audit(drop).2.has(picked) }
  }
}

test "in a long shower the races keep coming, and the glass doesn't fill up" {
  speed = each(0, 60, 120)
  var glass = Glass.new(50, 20, 1), rng = random.new(1), finishers = 0
  for _ in 0..180 * ticks_per_second { finishers += tick(edit glass, edit rng, speed).size }
  expect finishers > 30 and 50 < glass.drops.size < 350
}

// Glass of 40 by 25 with a fresh track, of 3 units, on every spot.
fn tracked_glass() -> Glass {
  var glass = Glass.new(40, 25, 1)
  for column in 0..40 {
    glass.catch_rain(at(column, 0), 400)
    for row in 0..25 { _ = glass.slide(at(column, row), :straight_down, 0) }
  }

  glass
}

test "trails dry, and faster at speed" {
  // Of 1,000 spots, this many lose a unit in a second.
  (speed, expected) = each((0, 80), (80, 160), (120, 260))
  var glass = tracked_glass(), rng = random.new(1)
  for _ in 0..ticks_per_second { _ = tick(edit glass, edit rng, speed) }
  expect (glass.ledger.dried - expected).abs() < expected / 4
}

test "with no new trails, the glass dries completely" {
  var glass = tracked_glass(), rng = random.new(1)
  for _ in 0..300 * ticks_per_second { dry_trails(edit glass, edit rng, 0) }
  expect glass.trails.is_empty() and glass.ledger.dried == 3000
}

// How many ticks, out of 1,000, move a drop of 150 from the top left of this glass.
fn moves_from(start: Glass, speed: Speed) -> Int {
  var rng = random.new(1), moves = 0
  for _ in 0..1000 {
    var glass = copy start
    glass.catch_rain(at(0, 0), 150)
    _ = run_drops(edit glass, edit rng, speed)
    if not glass.drops.has(at(0, 0)) { moves += 1 }
  }

  moves
}

test "a sliding drop is quicker on a wet track, on wax and in the wind, and dry soap stops it" {
  dry = Glass.new(1, 1, 1)
  var wet = copy dry, waxed = copy dry, soaped = copy dry
  wet.catch_rain(at(0, 0), 400)
  _ = wet.slide(at(0, 0), :straight_down, 0)
  waxed.smear(at(0, 0), :wax)
  soaped.smear(at(0, 0), :soap)

  on_dry = moves_from(dry, 0)
  expect on_dry > 50 and moves_from(soaped, 0) == 0
  expect on_dry + 70 < moves_from(wet, 0) < moves_from(waxed, 0) - 70
  expect on_dry + 30 < moves_from(dry, 120)
}

test "a drop moves at most one cell in a tick, even when it lands on another runner" {
  var start = Glass.new(9, 9, 1), rng = random.new(1), landings = 0
  for index in 0..81 { start.smear(at(index % 9, index / 9), :wax) }
  start.catch_rain(at(4, 0), 39)
  start.catch_rain(at(5, 1), 35)
  for _ in 0..1000 {
    var glass = copy start
    _ = run_drops(edit glass, edit rng, 60)
    expect glass.drops.all((spot, drop) => drop.number != 1 or (spot.row <= 1 and spot.column <= 5))
    if glass.drops.get(at(5, 1))?.number == 1 { landings += 1 }
  }

  expect landings > 50
}

test "drizzle falls on all of the glass and nowhere else, in beads of 1 to 11" {
  var rng = random.new(1), spots = Set<Spot>(), volumes = Set<Int>(), count = 0
  for _ in 0..20_000 {
    var glass = Glass.new(3, 2, 1)
    drizzle(edit glass, edit rng)
    for spot, drop in glass.drops {
      spots.add(spot)
      volumes.add(drop.fell_as)
      count += drop.raindrop_count()
    }
  }

  expect spots == Set.of(List.filled_by(6, index => at(index % 3, index / 3)))
  expect volumes.keys().sorted() == List.filled_by(11, index => index + 1)
  expect 200 < count < 280
}

test "a drop runs along a slanting line of wax, and steers around dry soap" {
  var on_wax = 0, on_soap = 0, on_bare = 0
  for seed in 0..20 {
    var waxed = Glass.new(40, 10, seed), soaped = Glass.new(40, 10, seed)
    for row in 1..10 {
      waxed.smear(at(5 + row, row), :wax)
      soaped.smear(at(5, row), :soap)
    }

    on_wax += path_from(at(5, 0), waxed, 0, seed).count(spot => spot.column == 5 + spot.row)
    on_soap += path_from(at(5, 0), soaped, 0, seed).count(spot => spot.column == 5)
    on_bare += path_from(at(5, 0), Glass.new(40, 10, seed), 0, seed).count(spot => spot.column == 5)
  }

  expect on_wax > 180 and on_bare > 2 * on_soap
}

// Leaves a fresh trail on this spot, by a drop that finishes from it.
fn wet(edit glass: Glass, spot: Spot) {
  (columns, rows) = (glass.columns, glass.rows)
  glass.resize(spot.column + 1, spot.row + 1)
  glass.catch_rain(spot, 400)
  expect glass.slide(spot, :straight_down, 0) is not none
  glass.resize(columns, rows)
}

// Glass of 60 by 20 with this all down column 50, shrunk to hide it, and a heavy drop beside that.
fn beside_hidden(coating: Coating, is_wet: Bool, seed: Int) -> Glass {
  var glass = Glass.new(60, 20, seed)
  for row in 0..20 {
    glass.smear(at(50, row), coating)
    if is_wet { wet(edit glass, at(50, row)) }
  }

  glass.resize(50, 20)
  glass.catch_rain(at(49, 2), 200)
  glass
}

test "beside hidden wax or soap, a drop takes the same course in the same time as without it" {
  coating = each(Coating.wax, :soap)
  for seed in 0..200 {
    expect course(beside_hidden(coating, false, seed), 0, seed)
      == course(beside_hidden(:bare, false, seed), 0, seed)
  }
}

test "beside a hidden trail, a drop leaves with its first step one time in ten, as on dry glass" {
  is_wet = each(false, true)
  exits = List
    .filled_by(200, seed => course(beside_hidden(:bare, is_wet, seed), 0, seed))
    .count(spots => spots.all(spot => spot == at(49, 2)))
  expect 10 <= exits <= 30
}

test "hidden wax draws a drop in again once it's back in sight" {
  for seed in 0..200 {
    var glass = beside_hidden(:wax, false, seed)
    glass.resize(60, 20)
    expect course(glass, 0, seed).first_where(spot => spot != at(49, 2)) == at(50, 3)
  }
}

type Near = Int where 0 <= it <= 5

test "drops run just as they would if all the glass out of sight were bare and dry" (
  seed: u32,
  speed: Speed,
  corner: (Near, Near),
  patches: List<(Near, Near, Coating, Bool)>,
) {
  var glass = Glass.new(corner.0 + 1, corner.1 + 1, seed), plain = copy glass
  for (column, row, coating, is_wet) in patches {
    spot = at(column, row)
    glass.smear(spot, coating)
    if is_wet { wet(edit glass, spot) }
    plain.smear(spot, if plain.contains(spot) { coating } else { :bare })
    if is_wet { wet(edit plain, spot) }
    while not plain.contains(spot) and plain.trails.has(spot) { plain.dry(spot) }
  }

  var rng = random.new(seed), plain_rng = copy rng
  for step in 0..200 {
    spot = at(step % glass.columns, step / glass.columns % glass.rows)
    glass.catch_rain(spot, 100)
    plain.catch_rain(spot, 100)
    expect run_drops(edit glass, edit rng, speed) == run_drops(edit plain, edit plain_rng, speed)
    expect glass.drops == plain.drops
  }
}
