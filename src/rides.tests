// What the tests that play through the keys and read the screen have in common.
import extra/term_ui as ui
import extra/tui { Frame }
import ./app { App, lay, put_finger, rain_on }
import ./drop { Mark }
import ./forces { Coating }
import ./glass { Spot }
import ./ride_clock { tick }
import ./samples { at }
import ./view

// The line under the window once a resize has called off a bet in free play.
pub const called_off = "Resized, so the bet is off. Tab finds another."

// The program on a screen with no terminal.
pub data Ride { app: App, session: ui.Session }

pub fn Ride.new(columns: Int = 80, rows: Int = 24, seed: u32 = 1) -> Ride {
  var ride = Ride { app: App.new(seed), session: ui.Session.new((columns, rows)) }
  ride.resize(columns, rows)
  ride
}

pub fn Ride.frame(edit self) -> Frame {
  edit app = @app
  @session.render((edit provider) => with ui.View = edit provider { view.show(edit app) })
}

pub fn Ride.screen(edit self) -> Text { @frame().text() }

pub fn Ride.press(edit self, keys: Str) {
  @session.send_keys(keys, uses_alt: false)
  _ = @frame()
}

pub fn Ride.wait(edit self, time: Duration) {
  for _ in 0..time.ms() / tick.ms() {
    @session.advance(tick)
    _ = @frame()
  }
}

// The event loop redraws as soon as the size changes, and the glass follows at the next tick.
pub fn Ride.resize(edit self, columns: Int, rows: Int) {
  @session.resize((columns, rows))
  _ = @frame()
  @wait(tick)
}

// The line under the window.
pub fn Ride.headline(edit self) -> Text { @screen().lines().reversed()[1] }

// The line under that, with the dabs, any notice and the list of keys.
pub fn Ride.last_line(edit self) -> Text { @screen().lines().reversed()[0] }

pub fn Ride.says(edit self, words: Str) -> Bool { @screen().contains(words) }

pub fn Ride.water_panel(edit self) -> List<Text> {
  @screen().lines()[16..21].map(line => line.cut_text("││").1 else panic("no sidebar"))
}

pub fn Ride.spot(self, mark: Mark) -> Spot {
  @app.glass.find(mark) else panic("it's off the glass")
}

pub fn Ride.bets_counted(self) -> Int { @app.score.won + @app.score.lost + @app.score.tied }

pub fn Ride.wait_for_finish(edit self, mark: Mark) {
  while @app.glass.find(mark) is not none { @wait(tick) }
}

// Waits until this many drops have finished since the ride began.
pub fn Ride.wait_for_finishers(edit self, count: Int) {
  while @app.finishers.kept.size < count { @wait(tick) }
}

pub fn Ride.patch_size(self, coating: Coating) -> Int {
  @app.glass.coatings.count((_, each) => each == coating)
}

pub fn Ride.wax_and_soap(self) -> (Int, Int) { (@patch_size(:wax), @patch_size(:soap)) }

// A new match in a parked car.
pub fn new_match(columns: Int = 80, rows: Int = 24) -> Ride {
  var ride = Ride.new(columns, rows)
  ride.press("----m")
  ride
}

// The first numbers on the screen after this word.
fn Ride.figures(edit self, word: Str, count: Size) -> List<Int> {
  rest = @screen().cut_text(word).1 else return []
  rest.words().filter_map(each => each.trim_suffix(",").to_int()).first_items(count)
}

// Yours, hers and the pot.
pub fn Ride.sweets(edit self) -> List<Int> { @figures("Sweets: you", 2) + @figures("  Pot", 1) }

pub fn Ride.dabs(edit self) -> List<Int> { @figures("Dabs: you", 2) }

pub fn Ride.stake(edit self) -> Int? { @figures("  Stake", 1).first() }

// Bets on one of two beads in the fourth row, which are too light to slide even on wax.
pub fn Ride.bet(edit self, gap: Int = 12) {
  lay(edit @app, [(10, 3, 1), (10 + gap, 3, 1)])
  put_finger(edit @app, at(10, 3))
  @press("\r")
}

// With this gap between the beads, one that swells swallows the other, and they tie.
pub const touching = 2

// Makes a marked drop so heavy that it runs, and waits for its finish.
pub fn Ride.run_off(edit self, mark: Mark) {
  rain_on(edit @app, @spot(mark), 4000)
  @wait_for_finish(mark)
}

pub fn Ride.race(edit self, stake: Str, winner: Mark) {
  @press(stake)
  @bet()
  @run_off(winner)
}
