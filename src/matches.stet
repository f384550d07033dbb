// What the player can do in a match. The glass, the finger and the race are those of free play.
part of app

pub type Refusal = bet_is_on | no_drop(NoDrop) | no_dabs

// Whether a match's question or its last card is up.
fn App.is_match_waiting(self) -> Bool { @game is some(game) and game.phase is not :playing }

// A match that isn't over can't be replaced, or it would be a way out of losing.
pub fn App.start_match(edit self) {
  if @game is some(game) and not game.is_over() { return }

  if edit @race is some(current) { current.abandon() }
  @smearing = none
  for spot in @glass.coatings.keys() { @glass.smear(spot, :bare) }
  @game = Match.new()
}

pub fn App.set_stake(edit self, stake: Stake) {
  if edit @game is some(game) { game.set_stake(stake) }
}

fn App.bet_sweets(edit self) {
  if @has_bet_on() {
    @refusal = :bet_is_on
  } else if edit @game is some(game) and game.phase is :playing {
    @race = race.start_for_sweets(edit @glass, @finger, @speed) catch missing {
      @refusal = :no_drop(missing)
      return
    }

    game.put_in_stakes()
  }
}

fn App.dab(edit self, coating: Coating) {
  edit game = @game else return
  if game.yours.dabs == 0 { @refusal = :no_dabs } else { game.dab(edit @glass, @finger, coating) }
}

pub fn App.ask_to_give_up(edit self) {
  if edit @game is some(game) { game.ask() }
}

pub fn App.go_on(edit self) {
  if edit @game is some(game) { game.go_on() }
}

pub fn App.give_up(edit self) {
  edit game = @game else return
  game.give_up()
  if game.is_over() and edit @race is some(current) { current.abandon() }
}

pub fn App.leave_match(edit self) {
  if @game is some(game) and game.is_over() { @game = none }
}
