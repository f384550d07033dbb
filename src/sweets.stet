// A match against your sister: the sweets and dabs that you each hold, and who has won.
import ./race { Score }

const sweets_each = 10
const dabs_each = 5

pub type Player = you | sister

pub data Hand { sweets: Int = sweets_each, dabs: Int = dabs_each }

pub type Stake = Int where 1 <= it <= 3

// While it's `:asking`, the screen asks whether you give up.
pub type Phase = playing | asking | won_by(Player)

pub type Match {
  pub readonly yours: Hand = Hand {},
  pub readonly hers: Hand = Hand {},
  pub readonly pot: Int = 0,
  pub readonly stake: Stake = 1,
  // Just this match's races.
  pub readonly score: Score = Score {},
  pub readonly phase: Phase = :playing,
}

pub fn Match.new() -> Match { Match {} }

pub fn Match.is_over(self) -> Bool { @phase is :won_by(_) }

pub fn Match.ask(edit self) {
  if @phase is :playing { @phase = :asking }
}

pub fn Match.go_on(edit self) {
  if @phase is :asking { @phase = :playing }
}

// Nobody takes the pot, since no race has won it.
pub fn Match.give_up(edit self) {
  if @phase is :asking { @phase = :won_by(:sister) }
}
