// The state of the ride, and what the player can do to it. This knows nothing about the screen.
// Time passes in this file, and each part has one subject's code and rules.
part app_bets, app_dabs, app_matches, app_strokes, app_trees

import colors { ColorSupport }
import random { Rng }
import ./drop { Drop }
import ./fingertip { Changes }
import ./finishers { Finishers }
import ./forces { Coating, Speed }
import ./glass { Glass, Spot, marked, marks_in_sight }
import ./matches { Hand, Match, Stake, has_lead }
import ./race { NoDrop, Outcome, Race, Score }
import ./strokes { Strokes, has_ended, is_added, is_taken_back }
import ./weather

const speed_step = 10

pub type Refusal = bet_is_on | no_drop(NoDrop) | no_dabs | no_stroke | no_tree

// A type's claims have to stand below it. So most of these only name a rule, which is spelled out
// in the part that has its code.
pub type App {
  pub readonly glass: Glass,
  pub readonly speed: Speed = 40,
  pub readonly meters_driven: F64 = 0.0,
  pub readonly is_paused: Bool = false,
  pub readonly finger: Spot = Spot { column: 0, row: 0 },
  // What the finger leaves as it moves, or none if it's lifted. `:bare` wipes the glass.
  pub readonly smearing: Coating? = none,
  pub readonly strokes: Strokes = Strokes.new(),
  pub readonly race: Race? = none,
  pub readonly score: Score = Score {},
  // The match, until its last card is closed, or none in free play. (`match` is a keyword.)
  pub readonly game: Match? = none,
  pub readonly finishers: Finishers = Finishers.new(),
  // The position in `finishers.kept` of the tree that fills the screen, if one does.
  pub readonly open_tree: Size? = none,
  // Why the latest key couldn't do its job.
  pub readonly refusal: Refusal? = none,
  pub readonly is_help_open: Bool = false,
  // The colors that the terminal can show.
  pub readonly palette: ColorSupport = :true_color,
  rng: Rng,
}
  // Trees, in app_trees.stet.
  claim every_finisher_has_a_tree(@finishers, @glass)

  // Bets, in app_bets.stet.
  claim bet_is_in_sight(@race, @glass)
  claim every method { resize_ends_bet(old self, self) }
  claim every method { starts_clinging(old self, self) }

  // Only a bet that's on can score, and one that's over stays as it ended until the next.
  claim every method { is_on(old @race) or @score == old @score }
  claim every method except [bet] { is_on(old @race) or @race?.outcome == (old @race)?.outcome }

  // Matches and their dabs, in app_matches.stet and app_dabs.stet.
  claim if @game is some(game) { suits_match(game, @smearing, @race, @glass) }
  claim every method { match_goes_on_fairly(old self, self) }
  claim every method { dabs_are_paid(old self, self) }

  // Only a bet or a tick moves a sweet, or has any effect on your sister's cheating.
  claim every method except [bet, tick, start_match, leave_match] {
    @game?.pot == (old @game)?.pot
      and @game?.hers.dabs == (old @game)?.hers.dabs
      and @game?.has_tried == (old @game)?.has_tried
  }

  // Strokes, in app_strokes.stet. Only the finger or a match's cleaning adds one. Your sister's dab
  // comes in a tick, and isn't one.
  claim if @smearing is none { @strokes.current.is_empty() }
  claim every method except [move_finger, press_finger, smear, dab, start_match, take_back] {
    keeps_strokes(old self, self)
  }

  claim every method except [tick, take_back] { can_be_taken_back(old self, self) }

  // In free play, nothing else changes wax or soap behind a stroke's back.
  claim every method except [move_finger, press_finger, smear, take_back] {
    if @game is none { identical(@glass.coatings, old @glass.coatings) }
  }

// The glass has no size until `fit` gives it one.
pub fn App.new(seed: u32) -> App { App { glass: Glass.new(0, 0, seed), rng: random.new(seed) } }

// Whether a card, a question or a tree is in front of the glass. The ride waits for them all.
fn App.is_covered(self) -> Bool {
  @is_help_open or @open_tree is not none or @is_match_waiting()
}

// The claims have their own list of what the ride waits for, so that a slip in `is_covered` can't
// change them too.
spec fn is_held_up(app: App) -> Bool {
  app.is_help_open
    or app.open_tree is not none
    or app.game?.phase is some(:asking) | some(:won_by(_))
}

spec fn stands_still(app: App) -> Bool { app.is_paused or is_held_up(app) }

// Makes the glass as large as its room on the screen. A new size moves the finish line and can hide
// a drop, so it calls off a bet that's on.
pub fn App.fit(edit self, columns: Size, rows: Size) {
  claim if columns == old @glass.columns and rows == old @glass.rows {
    identical(@race, old @race)
  } else if is_on(old @race) {
    @race?.outcome == :called_off
  }

  // Not even the first beads fall behind a card, a question or the trees.
  claim if is_held_up(old self) { identical(@glass.drops, old @glass.drops) }

  is_resized = columns != @glass.columns or rows != @glass.rows
  if is_resized and edit @race is some(current) { current.call_off() }

  @glass.resize(columns, rows)
  if @glass.ledger.fallen == 0 and not @is_covered() {
    weather.head_start(edit @glass, edit @rng)
    @finger = Spot { column: columns / 2, row: rows / 4 }
  }

  @finger = @on_glass(@finger)
}

pub fn App.tick(edit self) {
  // **The only wind is the car's own.**
  claim before Glass.slide(_, _, _, speed) { speed == old @speed }

  // **The ride stands still while it's paused, or behind a card, a question or the trees.**
  claim if stands_still(old self) { identical(self, old self) }

  claim finish_decides_bet(old self, self)
  claim she_cheats_on_cue(old self, self)

  // A tick uses none of your dabs, and in free play it changes no wax or soap.
  claim @game?.yours.dabs == (old @game)?.yours.dabs
  claim if old @game is none { identical(@glass.coatings, old @glass.coatings) }

  if @is_paused or @is_covered() { return }

  has_bet_on = @has_bet_on()
  @meters_driven += F64(@speed) / 3.6 / F64(weather.ticks_per_second)
  finishers = weather.tick(edit @glass, edit @rng, @speed)
  if has_bet_on and edit @race is some(current) {
    current.follow(finishers, edit @score)
    if edit @game is some(game) { game.follow(current.outcome, edit @glass) }
  }

  keep_trees(edit @finishers, finishers, @race?.picked)
}

pub fn App.set_palette(edit self, palette: ColorSupport) { @palette = palette }

pub fn App.toggle_pause(edit self) { @is_paused = not @is_paused }

pub fn App.speed_up(edit self) { @speed = min(@speed + speed_step, forces.top_speed) }

pub fn App.slow_down(edit self) { @speed = max(@speed - speed_step, 0) }

pub fn App.open_help(edit self) { @is_help_open = true }

pub fn App.close_help(edit self) { @is_help_open = false }

pub fn App.forget_refusal(edit self) { @refusal = none }
