// These tests read the sidebar as a player would, from its text.
import ./app { beaded_app }
import ./rides { Ride }

// The sidebar's rows, without their borders and padding.
pub fn rows_of(app: App, height: Size = 24) -> List<Text> {
  var session = ui.Session.new((width, height))
  frame = session.render((edit provider) => with ui.View = edit provider { show(app, height) })
  frame.text().lines().map(line => line.trim_prefix("│").trim_suffix("│").words().list().join(" "))
}

// The number on the row with this name.
fn amount(rows: [Text], name: Str) -> Int {
  row = rows.first_where(each => each.starts_with(name)) else panic("no row for {name}")
  digits = row.trim_prefix(name).trim_suffix("µl").replace(",", "")
  digits.trim().to_int() else panic("no number in {row}")
}

test "the Water panel adds up, and each row is the water that it names" {
  var app = beaded_app(30, 12)
  for _ in 0..10 {
    for _ in 0..40 { app.tick() }
    rows = rows_of(app)
    parts = ["= drops", "+ trails", "+ run off", "+ dried"].map(name => amount(rows, name))
    expect amount(rows, "fallen") == parts.sum()
    expect parts[0] == app.glass.drops.values().sum(drop => drop.volume)
    expect parts[1] == app.glass.trails.values().sum(trail => trail.volume)
    expect parts[2] == app.finishers.kept.sum(finisher => finisher.drop.volume)
  }

  expect app.glass.trails.size > 0 and app.glass.ledger.run_off > 0 and app.glass.ledger.dried > 0
}

test "a runner's rows give its volume, its pull with the wind, and the grip that holds it" {
  is_heavy = each(false, true)
  var app = beaded_app(30, 12), states = Set<Text>()
  if is_heavy { app.point_at_contender() }
  app.bet()
  for _ in 0..4 { app.slow_down() }
  for speed in 0..=120 by 10 {
    rows = rows_of(app)
    for (mark, name, row) in [(Mark.favorite, "★ Yours", 1), (:rival, "◆ Hers", 3)] {
      spot = app.glass.find(mark) else panic("it isn't on the glass")
      drop = app.glass.drops[spot]
      wind = speed * speed * drop.volume.isqrt() / 900
      squared_pull = drop.volume * drop.volume + wind * wind
      (pull, grip) = (squared_pull.isqrt(), app.glass.grip_at(spot))
      state = if squared_pull > grip * grip { "sliding" } else { meter(pull, grip) }
      expect rows[row] == "{name} #{drop.number} {drop.volume} µl"
      expect rows[row + 1] == "{state} pull {pull}/{grip}"
      states.add(state)
    }

    app.speed_up()
  }

  // The wind takes the heavy drop, and fills the light one's meter.
  expect if is_heavy { states.has("sliding") } else { states.size > 3 }
}

test meter {
  0, 80  => "░░░░░░░░░░"
  31, 80 => "███░░░░░░░"
  80, 80 => "██████████"
}

test "a runner is not picked, out of sight or off the glass" {
  var app = beaded_app(30, 12)
  expect rows_of(app)[1..5] == ["★ Yours", "not picked", "◆ Hers", "not picked"]
  app.bet()
  app.fit(5, 12)
  expect rows_of(app)[2] == "out of sight"
  app.fit(30, 12)
  while app.glass.find(:favorite) is not none { app.tick() }
  expect rows_of(app)[1..3] == ["★ Yours", "off the glass"]
}

type Extent = Int where 0 <= it <= 4
type Move = bet | wait | fit(Extent) | switch_play

test "a runner is off the glass only once it has finished, and not picked if there never was one" (
  seed: u32,
  moves: List<Move>,
) {
  set_time_limit(120s)
  var app = beaded_app(16, 4, seed), finished_before_bet = 0
  for _ in 0..8 { app.speed_up() }
  for move in moves {
    race = app.race
    match move {
      :bet => app.bet()
      :wait => for _ in 0..100 { app.tick() }
      :fit(size) => app.fit(size * size, size)
      :switch_play => if app.game is none {
        app.start_match()
      } else {
        app.ask_to_give_up()
        app.give_up()
        app.leave_match()
      }
    }

    if move is :bet and app.race != race {
      finished_before_bet = app.finishers.kept.last()?.place else 0
    }

    rows = rows_of(app)
    for (mark, row) in [(Mark.favorite, 2), (:rival, 4)] {
      has_finished =
        app.finishers.kept.any(each => each.place > finished_before_bet and each.drop.has(mark))
      expect (rows[row] == "off the glass") == has_finished
      expect (rows[row] == "not picked") == (not has_finished and app.glass.find(mark) is none)
    }
  }
}

test "when rows are short, the runners get them first, then Water, then Finishers" {
  var app = beaded_app(30, 12)
  app.bet()
  finisher_count = each(0, 1)
  while app.finishers.kept.size < finisher_count { app.tick() }
  whole = rows_of(app)
  (runners, water) = (whole[1..5], whole[18..23])
  for height in 6..24 {
    rows = rows_of(app, height)
    expect rows[1..5] == runners
    expect rows.filter(row => water.has(row)) == water.first_items(max(height - 8, 0))
    expect rows.any(row => row.contains("Finisher")) == (height >= 16)
  }
}

test "a short screen has both rows for each runner" {
  var ride = Ride.new(80, 14)
  ride.press("\t\r")
  rows = ride.screen().lines()
  expect rows[1].contains("★ Yours #") and rows[2].contains(" pull ")
  expect rows[3].contains("◆ Hers #") and rows[4].contains(" pull ")
  expect rows[6].contains("Water") and not ride.says("Finisher")
}

// What the sidebar says under `Hers`.
fn Ride.her_state(edit self) -> Text {
  row = @screen().lines()[4].cut_text("││").1 else panic("no sidebar")
  row.trim_suffix("│").trim()
}

test "when your drop runs alone, hers is not picked, until a bet gives her one" {
  var ride = Ride.new()
  ride.press("p")
  ride.resize(4, 5)
  expect ride.app.glass.drops.count((spot, _) => ride.app.glass.contains(spot)) == 1
  ride.press("\r")
  ride.resize(80, 24)
  expect ride.says("★ Yours #") and ride.her_state() == "not picked"

  ride.press("p")
  ride.wait_for_finish(:favorite)
  expect ride.says("off the glass") and ride.her_state() == "not picked"

  ride.press("\t\r")
  ride.wait_for_finish(:rival)
  expect ride.her_state() == "off the glass"
}
