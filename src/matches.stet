// A match against your sister: the sweets and dabs that you each hold, and who has won.
import ./fingertip { Changes }
import ./forces { Coating }
import ./glass { Glass, Spot }
import ./race { Outcome, Score }
import ./weather

const sweets_each = 10
pub const all_sweets = 2 * sweets_each
const dabs_each = 5

// Your sister cheats once your drop is this many rows below hers.
const worrying_lead = 2

// How long it takes to read that she has.
const ticks_to_read = 3 * weather.ticks_per_second

pub type Player = you | sister

pub data Hand { sweets: Int = sweets_each, dabs: Int = dabs_each }

// Coats a patch, and pays for it if that changed any cell.
fn Hand.dab(edit self, edit glass: Glass, center: Spot, coating: Coating) -> Changes {
  if @dabs == 0 { return Map() }

  changes = fingertip.press(edit glass, center, coating)
  if not changes.is_empty() { @dabs -= 1 }
  changes
}

pub type Stake = Int where 1 <= it <= 3

// While it's `:asking`, the screen asks whether you give up.
pub type Phase = playing | asking | won_by(Player)

// `match` is a keyword, so a field or a variable that holds one of these is always called `game`.
pub type Match {
  pub readonly yours: Hand = Hand {},
  pub readonly hers: Hand = Hand {},
  pub readonly pot: Int = 0,
  pub readonly stake: Stake = 1,
  // Until there's been one, the race on the glass is from before the match.
  pub readonly has_had_bet: Bool = false,
  // The pot that the latest winner took.
  pub readonly prize: Int = 0,
  // Just this match's races.
  pub readonly score: Score = Score {},
  pub readonly phase: Phase = :playing,
  // Whether your sister has had her one try at cheating in this race.
  pub readonly has_tried: Bool = false,
  // For how many more ticks of this race her dab is news.
  pub readonly news_ticks: Size = 0,
}
  // **No sweet appears or vanishes, and nobody owes any.**
  claim @yours.sweets + @hers.sweets + @pot == 20
  claim @yours.sweets >= 0 and @hers.sweets >= 0 and @pot >= 0

  // **Neither of you gets more than five dabs.**
  claim 0 <= @yours.dabs <= 5 and 0 <= @hers.dabs <= 5
  claim every method {
    @yours.dabs <= old @yours.dabs and @hers.dabs <= old @hers.dabs
  }

  // **Whoever holds all the sweets has won,** and only giving up ends a match any sooner.
  claim (@phase == :won_by(:you)) == (@yours.sweets == 20)
  claim if @hers.sweets == 20 { @phase == :won_by(:sister) }
  claim every method except [give_up] {
    if @phase == :won_by(:sister) { @hers.sweets == 20 or old @phase == :won_by(:sister) }
  }

pub spec fn has_lead(glass: Glass) -> Bool {
  every yours, favorite in glass.drops {
    every hers, rival in glass.drops {
      if favorite.has(:favorite) and rival.has(:rival) { yours.row >= hers.row + 2 }
    }
  }
}

pub fn Match.new() -> Match { Match {} }

pub fn Match.is_over(self) -> Bool { @phase is :won_by(_) }

// Giving up is the only way for your sister to win without holding all the sweets.
pub fn Match.is_given_up(self) -> Bool { @phase == :won_by(:sister) and @hers.sweets < all_sweets }

pub fn Match.set_stake(edit self, stake: Stake) { @stake = stake }

pub fn Match.put_in_stakes(edit self) {
  amount = min(@stake, min(@yours.sweets, @hers.sweets))
  @yours.sweets -= amount
  @hers.sweets -= amount
  @pot += 2 * amount
  (@has_had_bet, @has_tried, @news_ticks) = (true, false, 0)
}

// Follows a tick of a race that was on, which has this outcome now.
pub fn Match.follow(edit self, outcome: Outcome?, edit glass: Glass) {
  if outcome is some(ended) { @settle(ended) } else { @watch(edit glass) }
}

// A race's winner takes the pot. If there's none, it stays for the next race.
fn Match.settle(edit self, outcome: Outcome) {
  @score.add(outcome)
  match outcome {
    :won => @pay(:you)
    :lost => @pay(:sister)
    :tied | :called_off | :abandoned => {}
  }
}

fn Match.pay(edit self, winner: Player) {
  edit hand = if winner is :you { @yours } else { @hers }
  @prize = replace(edit @pot, 0)
  hand.sweets += @prize
  if hand.sweets == all_sweets { @phase = :won_by(winner) }
}

pub fn Match.dab(edit self, edit glass: Glass, finger: Spot, coating: Coating) -> Changes {
  @yours.dab(edit glass, finger, coating)
}

// Your sister looks at the race after each tick that leaves it undecided.
fn Match.watch(edit self, edit glass: Glass) {
  claim @has_tried == (old @has_tried or has_lead(glass))

  if @news_ticks > 0 { @news_ticks -= 1 }
  if @has_tried { return }

  yours = glass.find(:favorite) else panic("an undecided race has your drop")
  hers = glass.find(:rival) else panic("a match's race has her drop")
  if yours.row - hers.row < worrying_lead { return }

  @has_tried = true
  if not @hers.dab(edit glass, hers, :wax).is_empty() { @news_ticks = ticks_to_read }
}

pub fn Match.ask(edit self) {
  if @phase is :playing { @phase = :asking }
}

pub fn Match.go_on(edit self) {
  if @phase is :asking { @phase = :playing }
}

// Nobody takes the pot, since no race has won it.
pub fn Match.give_up(edit self) {
  if @phase is :asking { @phase = :won_by(:sister) }
}
