import ./forces { Coating }

fn at(column: Int, row: Int) -> Spot { Spot { column, row } }

// Lets one heavy drop run down a window without rain, and returns the spots that it passed.
fn path_from(start: Spot, take glass: Glass, speed: Speed, seed: Int) -> List<Spot> {
  var rng = random.new(seed), path: List<Spot> = [start]
  glass.catch_rain(start, 400)
  while run_drops(edit glass, edit rng, speed).is_empty() {
    path.push_unique(glass.drops.key_at(0))
  }

  path
}

// How far to the right twenty drops end up, in all.
fn drift(speed: Speed) -> Int {
  var total = 0
  for seed in 0..20 {
    path = path_from(at(20, 0), Glass.new(200, 20, seed), speed, seed)
    total += path[path.size - 1].column - 20
  }

  total
}

test "drops fall straight in a parked car, and bend further the faster it goes" {
  expect drift(0).abs() < 20 * 2
  expect 20 * 4 < drift(60) < drift(90) < drift(120)
  expect drift(120) > 20 * 25
}

test "a drop follows a slanting wet track that it would otherwise leave" {
  var wet_steps = 0, dry_steps = 0
  for seed in 0..20 {
    var glass = Glass.new(40, 10, seed)
    dry_steps += path_from(at(5, 0), glass, 0, seed).count(spot => spot.column == 5 + spot.row)
    glass.catch_rain(at(5, 0), 400)
    for row in 0..10 { _ = glass.slide(at(5 + row, row), :down_right, 0) }
    wet_steps += path_from(at(5, 0), glass, 0, seed).count(spot => spot.column == 5 + spot.row)
  }

  expect wet_steps > 4 * dry_steps
}

// Checks a tree from its leaves up, and returns the rain in it, its trails and its drops' numbers.
fn audit(drop: Drop) -> (Int, Int, List<Int>) {
  var rain = Int(drop.fell_as), trails = drop.trail, numbers: List<Int> = [drop.number]
  for other in drop.absorbed {
    (its_rain, its_trails, its_numbers) = audit(other.value)
    rain += its_rain
    trails += its_trails
    numbers.append(its_numbers)
  }

  expect drop.volume == rain - trails
  (rain, trails, numbers)
}

type Small = Int where 0 <= it <= 12

test "every raindrop is in just one tree, and the trees account for all the water" (
  seed: u32,
  speed: Speed,
  columns: Small,
  rows: Small,
  smears: List<(Small, Small, Coating)>,
) {
  var glass = Glass.new(columns, rows, seed), rng = random.new(seed), trees = List<Drop>()
  for (column, row, coating) in smears { glass.smear(at(column, row), coating) }
  for _ in 0..600 { trees.append(tick(edit glass, edit rng, speed)) }
  expect trees.sum(drop => drop.volume) == glass.ledger.run_off
  expect glass.drops.all((spot, _) => glass.contains(spot))

  trees.append(glass.drops.values())
  audits = trees.map(tree => audit(tree))
  expect audits.sum(each => each.0) == glass.ledger.fallen
  expect audits.sum(each => each.1)
    == glass.films.values().sum(film => film.volume) + glass.ledger.dried
  for index, number in audits.flat_map(each => each.2).sorted() { expect number == index + 1 }
}

test "the mark is always on the one drop whose tree holds the bead that was picked" (
  seed: u32,
  speed: Speed,
) {
  var glass = Glass.new(14, 7, seed), rng = random.new(seed)
  head_start(edit glass, edit rng)
  spot = rng.choice(glass.drops.keys()) else panic("the head start left no beads")
  picked = glass.drops[spot].number
  glass.pick(:favorite, spot)
  for _ in 0..300 {
    drops = tick(edit glass, edit rng, speed) + glass.drops.values()
    for drop in drops { expect drop.has(:favorite) == audit(drop).2.has(picked) }
  }
}

test "in a long shower the races keep coming, and the glass doesn't fill up" {
  speed = each(0, 60, 120)
  var glass = Glass.new(50, 20, 1), rng = random.new(1), finishers = 0
  for _ in 0..180 * ticks_per_second { finishers += tick(edit glass, edit rng, speed).size }
  expect finishers > 30 and 50 < glass.drops.size < 350
}
