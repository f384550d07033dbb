// What the player can do in a match. The glass, the finger and the race are those of free play.
part of app

// In a match the finger is never down, nobody races alone, and no bet outlasts the match.
spec fn suits_match(game: Match, smearing: Coating?, bet: Race?, glass: Glass) -> Bool {
  smearing is none and (not is_on(bet) or (not game.is_over() and marked(glass.drops, :rival) == 1))
}

// **There's no way out of a match but to its end, and sweets leave the pot only for a race's
// winner, once.**
spec fn match_goes_on_fairly(before: App, after: App) -> Bool {
  was = before.game else return true
  was.is_over()
    or (after.game is some(game) and pays_only(decided(before.race, after.race), was, game))
}

// The outcome that a bet has just reached, if it has.
spec fn decided(before: Race?, after: Race?) -> Outcome? {
  if is_on(before) { after?.outcome } else { none }
}

// A winner takes the whole pot. Otherwise it doesn't shrink, and neither of you gains on the other.
spec fn pays_only(outcome: Outcome?, before: Match, after: Match) -> Bool {
  your_gain = after.yours.sweets - before.yours.sweets
  her_gain = after.hers.sweets - before.hers.sweets
  match outcome {
    some(:won) => your_gain == before.pot and her_gain == 0 and after.pot == 0
    some(:lost) => her_gain == before.pot and your_gain == 0 and after.pot == 0
    some(_) => your_gain == 0 and her_gain == 0 and after.pot == before.pot
    none => your_gain == her_gain and your_gain <= 0 and after.pot >= before.pot
  }
}

// Whether a match's question or its last card is up.
fn App.is_match_waiting(self) -> Bool { @game is some(game) and game.phase is not :playing }

// A match that isn't over can't be replaced, or it would be a way out of losing.
pub fn App.start_match(edit self) {
  // **A match starts even, on clean glass, with no bet on, and moves no water.**
  claim if old @game is none or (old @game)?.phase is some(:won_by(_)) {
    @game is some(game)
      and game.yours == Hand { sweets: 10, dabs: 5 }
      and game.hers == Hand { sweets: 10, dabs: 5 }
      and game.stake == 1
      and game.score == Score {}
      and game.phase is :playing
      and not is_on(@race)
      and every spot: Spot { @glass.coating_at(spot) is :bare }
  }

  // **Its cleaning is one stroke,** which comes after any that the finger was making.
  claim any lifted: Strokes, cleaning: Changes {
    has_ended(old @strokes, lifted)
      and fingertip.records(cleaning, old @glass, @glass)
      and is_added(lifted.finished, cleaning, @strokes.finished)
  }

  claim identical(@glass.drops, old @glass.drops) and identical(@glass.trails, old @glass.trails)
  claim @score == old @score

  if @game is some(game) and not game.is_over() { return }

  if edit @race is some(current) { current.abandon() }
  @lift_finger()
  @strokes.add(wipe_clean(edit @glass))
  @game = Match.new()
}

// Takes off all the wax and soap, even what's out of sight.
fn wipe_clean(edit glass: Glass) -> Changes {
  claim every spot: Spot { glass.coating_at(spot) is :bare }
  claim fingertip.records(result, old glass, glass)

  had = copy glass.coatings
  coated = had.keys()
  for done, spot in coated {
    invariant every place: Spot {
      glass.coating_at(place) is :bare or coated[done..].has(place)
    }

    glass.smear(spot, :bare)
  }

  had
}

pub fn App.set_stake(edit self, stake: Stake) {
  if edit @game is some(game) { game.set_stake(stake) }
}

pub fn App.ask_to_give_up(edit self) {
  if edit @game is some(game) { game.ask() }
}

pub fn App.go_on(edit self) {
  if edit @game is some(game) { game.go_on() }
}

pub fn App.give_up(edit self) {
  // **Giving up loses the match, and scores nothing.**
  claim if (old @game)?.phase == :asking { @game?.phase == :won_by(:sister) }
  claim @score == old @score and @game?.score == (old @game)?.score

  edit game = @game else return
  game.give_up()
  if game.is_over() and edit @race is some(current) { current.abandon() }
}

pub fn App.leave_match(edit self) {
  if @game is some(game) and game.is_over() { @game = none }
}
