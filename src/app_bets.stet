// Making a bet, and the rules for how one ends.
part of app

spec fn is_on(bet: Race?) -> Bool { bet is some(current) and current.outcome is none }

// **No bet is stalled out of sight.** While it's on, your drop is on the glass, and neither is
// hidden.
spec fn bet_is_in_sight(bet: Race?, glass: Glass) -> Bool {
  not is_on(bet) or (marked(glass.drops, :favorite) == 1 and marks_in_sight(glass))
}

// **No bet outlasts a change in the glass's size, and none scores by it.**
spec fn resize_ends_bet(before: App, after: App) -> Bool {
  (after.glass.columns == before.glass.columns and after.glass.rows == before.glass.rows)
    or (not is_on(after.race) and after.score == before.score)
}

// **A marked drop that leaves the glass decides a bet that's on,** whatever else finishes.
spec fn finish_decides_bet(before: App, after: App) -> Bool {
  if not is_on(before.race) { return true }

  yours = marked(after.glass.drops, :favorite) < marked(before.glass.drops, :favorite)
  hers = marked(after.glass.drops, :rival) < marked(before.glass.drops, :rival)
  (was, score) = (before.score, after.score)
  match after.race?.outcome {
    none => is_on(after.race) and not yours and not hers and score == was
    some(:won) => yours and not hers and score == Score { ..was, won: was.won + 1 }
    some(:lost) => hers and not yours and score == Score { ..was, lost: was.lost + 1 }
    some(:tied) => yours and hers and score == Score { ..was, tied: was.tied + 1 }
    some(:called_off) | some(:abandoned) => false
  }
}

// **No race for sweets starts with a drop that's already running.**
spec fn starts_clinging(before: App, after: App) -> Bool {
  if after.game is none or not is_on(after.race) or is_on(before.race) { return true }

  every spot, drop in after.glass.drops {
    if drop.has(:favorite) or drop.has(:rival) { not before.glass.is_loose(spot, after.speed) }
  }
}

spec fn has_staked(before: Match, after: Match) -> Bool {
  amount = min(before.stake, min(before.yours.sweets, before.hers.sweets))
  after.yours.sweets == before.yours.sweets - amount
    and after.hers.sweets == before.hers.sweets - amount
    and after.hers.dabs == before.hers.dabs
    and not after.has_tried
}

pub fn App.has_bet_on(self) -> Bool { @race is some(current) and current.outcome is none }

// In free play, a new bet calls off one that's undecided.
pub fn App.bet(edit self) {
  // **In a match a bet is final,** and one that's refused moves no sweet and no mark. One that's
  // made takes the stake from you both, or as much as the poorer of you has.
  claim if old @game is some(before) {
    if is_on(old @race) or not is_on(@race) {
      identical(self, App { ..old self, refusal: @refusal })
    } else {
      @game is some(after) and has_staked(before, after)
    }
  }

  claim before race.start_for_sweets(_, finger, speed) {
    finger == old @finger and speed == old @speed
  }

  claim if old @game is not none { race.start never called }

  if @game is not none and @has_bet_on() {
    @refusal = :bet_is_on
    return
  }

  edit game = @game else {
    if race.start(edit @glass, @finger) is some(started) { @race = started }
    return
  }

  if game.phase is not :playing { return }

  @race = race.start_for_sweets(edit @glass, @finger, @speed) catch missing {
    @refusal = :no_drop(missing)
    return
  }

  game.put_in_stakes()
}

pub fn App.point_at_contender(edit self) {
  @lift_finger()
  if race.next_contender(@glass, @finger, @speed) is some(spot) { @finger = spot }
}
