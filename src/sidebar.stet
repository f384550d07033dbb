// The panels beside the window: how the race stands, and where the water has gone.
import extra/term_ui as ui
import extra/tui { Style }
import ./app { App }
import ./drop { Mark }
import ./forces
import ./picture
import ./trees

pub const width = 28

// The panels' heights, with their borders. One that can't show a single row is left out.
const runners_height = 6
const water_height = 7
const min_panel_height = 3

// When rows are short, the runners get them first, then the water, and then the finishers.
pub fn show(app: App, rows: Size) {
  ui.column(width: :fixed(width), () => {
    ui.panel("You {app.score.won}, sis {app.score.lost}, tied {app.score.tied}", () => {
      for mark in Mark.all { runner(app, mark) }
    })

    rows_left = rows - runners_height
    if rows_left >= min_panel_height + water_height {
      featured_tree(app)
      ui.panel("Water", () => ledger(app))
    } else if rows_left >= min_panel_height {
      ui.panel("Water", height: :fixed(rows_left), () => ledger(app))
    }
  })
}

table owner(mark: Mark) -> Str {
  :favorite => "Yours"
  :rival    => "Hers"
}

// Two rows: a marked drop's number and volume, and how near it is to sliding.
fn runner(app: App, mark: Mark) {
  (glyph, tint) = picture.mark_look(mark)
  style = Style { color: tint.color() }
  spot = app.glass.find(mark) else {
    ui.label("{glyph} {owner(mark)}", style: style)
    was_picked = app.race is some(race) and (mark is :favorite or race.has_rival)
    return ui.label(if was_picked { "  off the glass" } else { "  not picked" })
  }

  drop = app.glass.drops[spot]
  ui.label(spread("{glyph} {owner(mark)} #{drop.number}", "{drop.volume} µl"), style: style)
  if not app.glass.contains(spot) { return ui.label("  out of sight") }

  pull = forces.pull_on(drop.volume, app.speed).strength()
  grip = app.glass.grip_at(spot)
  state = if app.glass.is_loose(spot, app.speed) { "sliding" } else { meter(pull, grip) }
  ui.label(spread("  {state}", "pull {pull}/{grip}"))
}

const meter_width = 10

fn meter(pull: Int, grip: Int) -> Text {
  filled = meter_width * pull / grip
  "█".repeat(filled) + "░".repeat(meter_width - filled)
}

fn featured_tree(app: App) {
  at = app.featured_tree()
    else return ui.panel("Finishers", height: :fill, () => ui.label("None yet"))

  finisher = app.finishers.kept[at]
  ui.panel(trees.title(finisher), height: :fill, () => {
    ui.with_size((_, rows) => trees.summary(finisher, rows))
  })
}

fn ledger(app: App) {
  glass = app.glass
  var in_drops = 0, in_trails = 0
  for _, drop in glass.drops { in_drops += drop.volume }
  for _, trail in glass.trails { in_trails += trail.volume }

  ui.label(spread("fallen", "{glass.ledger.fallen.with_commas()} µl"))
  for (name, volume) in [
    ("= drops", in_drops),
    ("+ trails", in_trails),
    ("+ run off", glass.ledger.run_off),
    ("+ dried", glass.ledger.dried),
  ] {
    ui.label(spread(name, "{volume.with_commas()}   "), style: Style { dim: true })
  }
}

// Puts two texts at the two ends of a panel's row.
fn spread(left: Str, right: Str) -> Text {
  gap = max(width - 2 - left.char_count() - right.char_count(), 1)
  "{left}{" ".repeat(gap)}{right}"
}
