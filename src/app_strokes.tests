// These tests paint by the keys, and take it back with u.
import ./drop { Mark }
import ./forces { Coating }
import ./glass { Spot }
import ./keyboard { down, escape, left, right }
import ./rides { Ride }

const nothing = "Nothing to take back."

fn paused_ride() -> Ride {
  var ride = Ride.new()
  ride.press("p")
  ride
}

test "u takes back a stroke, and says so when there's none, until the next key" {
  var ride = paused_ride()
  ride.press("w{right}{right}w")
  expect ride.wax_and_soap() == (17, 0)

  (finger, drops, water) = (ride.app.finger, copy ride.app.glass.drops, ride.water_panel())
  ride.press("u")
  expect ride.wax_and_soap() == (0, 0) and ride.app.finger == finger and not ride.says(nothing)
  expect ride.app.glass.drops == drops and ride.water_panel() == water

  ride.press("u")
  ride.wait(5s)
  expect ride.last_line().starts_with("{nothing}  ? all keys  q quit")
  ride.press(left)
  expect not ride.says(nothing)
}

test "another of w, s and e starts a new stroke, and u lifts the finger" {
  var ride = paused_ride()
  ride.press("w{right}se")
  expect ride.wax_and_soap() == (3, 0) and ride.says("wiping")
  ride.press("u")
  expect ride.wax_and_soap() == (3, 11) and not ride.says("wiping")

  glass = copy ride.app.glass
  ride.press(down)
  expect ride.app.glass == glass
  ride.press("u")
  expect ride.wax_and_soap() == (14, 0)
  ride.press("u")
  expect ride.app.glass.coatings.is_empty()
}

test "a cell that a stroke crosses twice gets back what it had before the stroke" {
  var ride = paused_ride()
  ride.press("s{escape}")
  soaped = copy ride.app.glass.coatings
  ride.press("w{right}{left}{escape}")
  expect ride.wax_and_soap() == (14, 0)
  ride.press("u")
  expect ride.wax_and_soap() == (0, 11) and ride.app.glass.coatings == soaped
}

test "a stroke goes on through a bet, a change of speed, a pause and a resize" {
  var ride = paused_ride()
  ride.press("wl\rl+lppl")
  expect ride.wax_and_soap() == (23, 0)
  ride.resize(80, 25)
  ride.press("l")
  expect ride.wax_and_soap() == (26, 0)
  ride.take_back_all([(0, 0)])
}

test "a stroke that changed no cell doesn't count" {
  var ride = paused_ride()
  ride.press("wwww")
  expect ride.wax_and_soap() == (11, 0)
  ride.press("u")
  expect ride.app.glass.coatings.is_empty() and not ride.says(nothing)
  ride.press("u")
  expect ride.says(nothing)
}

test "u goes back through the latest 20 strokes, and empty ones push none out" {
  var ride = paused_ride()
  ride.press("ws".repeat(10) + "w" + each("", "wwww"))
  ride.press("u")
  expect ride.wax_and_soap() == (0, 11)
  ride.press("u".repeat(19))
  expect ride.wax_and_soap() == (11, 0) and not ride.says(nothing)
  ride.press("u")
  expect ride.wax_and_soap() == (11, 0) and ride.says(nothing)
}

test "u lifts the finger even if there's nothing to take back" {
  var ride = paused_ride()
  ride.press("eu")
  expect ride.says(nothing) and ride.says("Paused (p to go on)")
}

test "u restores cells that are out of sight" {
  var ride = paused_ride()
  ride.press("JJJw{escape}")
  expect ride.wax_and_soap() == (8, 0)
  ride.resize(80, 20)
  expect ride.app.glass.coatings.all((spot, _) => not ride.app.glass.contains(spot))
  ride.press("u")
  ride.resize(80, 24)
  expect ride.app.glass.coatings.is_empty()
}

test "u in a race takes back the wax and nothing else, and the race is scored once" {
  var ride = Ride.new()
  ride.press("p\t\rwp")
  while ride.app.glass.coating_at(ride.spot(:favorite)) is :wax { ride.wait(50ms) }
  ride.press("p")
  (before, water) = (copy ride.app, ride.water_panel())
  expect ride.wax_and_soap() == (11, 0) and before.has_bet_on() and before.glass.path.size > 1

  ride.press("u")
  glass = copy ride.app.glass
  expect glass.coatings.is_empty() and ride.water_panel() == water
  expect glass.drops == before.glass.drops and glass.trails == before.glass.trails
  expect glass.path == before.glass.path and ride.app.race == before.race
  expect ride.says("You 0, sis 0, tied 0")

  ride.press("p")
  for mark in Mark.all { ride.wait_for_finish(mark) }
  expect ride.bets_counted() == 1
}

test "u works while the ride runs" {
  var ride = Ride.new()
  ride.press("sL")
  ride.wait(1s)
  ride.press("Ju")
  expect ride.app.glass.coatings.is_empty() and not ride.app.is_paused
}

test "u does nothing behind the help card or the trees, and the stroke goes on after them" {
  var ride = Ride.new()
  ride.wait_for_finishers(1)
  ride.press("pw" + each("?", "t"))
  screen = ride.screen()
  ride.press("u")
  expect ride.screen() == screen
  ride.press(escape)
  ride.press(right)
  expect ride.wax_and_soap() == (14, 0)
  ride.press("u")
  expect ride.app.glass.coatings.is_empty()
}

test "in a match, u takes back neither a dab nor a stroke from before it" {
  var ride = Ride.new(each(52, 80), 24)
  ride.press("pswm" + each("", "w"))
  before = copy ride.app
  ride.press("u")
  expect ride.says(nothing) and ride.app.glass == before.glass and ride.app.game == before.game
}

test "after a match, u takes back each of your dabs, its cleaning and the strokes from before it" {
  var ride = paused_ride()
  ride.press("swm" + "Lww{right}su" + "my{escape}")
  expect ride.app.game is none and ride.wax_and_soap() == (3, 11)
  ride.take_back_all([(11, 0), (0, 0), (11, 0), (0, 11), (0, 0)])
}

// Presses u for each of these amounts of wax and soap, and then finds nothing more to take back.
fn Ride.take_back_all(edit self, amounts: [(Int, Int)]) {
  for coated in amounts {
    @press("u")
    expect @wax_and_soap() == coated and not @says(nothing)
  }

  glass = copy @app.glass
  @press("u")
  expect @says(nothing) and @app.glass == glass
}

test "after a slip onto m, u brings the painting back, and then goes through its strokes" {
  var ride = paused_ride()
  (drops, water) = (copy ride.app.glass.drops, ride.water_panel())
  ride.press("sLL{escape}wHH{escape}JwLL{escape}")
  expect ride.wax_and_soap() == (82, 0)
  ride.press("mmy{escape}")
  expect ride.wax_and_soap() == (0, 0)

  ride.take_back_all([(82, 0), (41, 0), (0, 41), (0, 0)])
  expect ride.app.glass.drops == drops and ride.water_panel() == water
}

test "each match's cleaning comes after the finger's stroke, and before the match's dabs" {
  var ride = paused_ride()
  ride.press("w{right}mJs")
  expect ride.wax_and_soap() == (0, 11) and ride.says("Dabs: you 4")
  glass = copy ride.app.glass
  ride.press("u")
  expect ride.says(nothing) and ride.app.glass == glass

  ride.press("mym" + "my{escape}")
  ride.take_back_all([(0, 11), (0, 0), (14, 0), (0, 0)])
}

test "cleaning clean glass is no stroke, and u restores what was cleaned out of sight" {
  var ride = paused_ride()
  ride.press("mmy{escape}u")
  expect ride.says(nothing)

  ride.press("JJJw{escape}")
  waxed = copy ride.app.glass.coatings
  expect ride.wax_and_soap() == (8, 0)
  ride.resize(80, 18)
  ride.press("mmy{escape}u")
  ride.resize(80, 24)
  expect ride.app.glass.coatings == waxed
}

test "a cleaning counts among the latest 20" {
  var ride = paused_ride()
  ride.press("ws".repeat(10) + "mmy{escape}")
  ride.take_back_all(List.filled_by(20, count => if count % 2 == 0 { (0, 11) } else { (11, 0) }))
}

// A plain model of the strokes, as whole pictures of the wax and soap before and after each.
type Picture = Map<Spot, Coating>
data Stroke { before: Picture, after: Picture }

type Height = Int where 5 <= it <= 12

type Move =
  | press(Coating)
  | step(u8)
  | lift
  | point
  | wait
  | resize(Height)
  | switch_play
  | new_match
  | undo

test "any painting is taken back as pictures of the glass say" (moves: List<Move>) {
  set_time_limit(120s)
  var ride = Ride.new(40, 9), painted = List<Stroke>(), is_new_stroke = true
  for move in moves + List.filled(3, Move.undo) {
    before = copy ride.app.glass.coatings
    match move {
      :press(coating) => {
        ride.press(["e", "w", "s"][Int(coating)])
        is_new_stroke = true
      }
      :step(choice) => ride.press(["h", "j", "k", "l", "H", "J", "K", "L"][choice % 8])
      :lift => ride.press(escape)
      :point => ride.press("\t")
      :wait => ride.wait(100ms)
      :resize(rows) => ride.resize(4 * rows, rows)
      :switch_play | :new_match => {
        last_key = if move is :new_match { "m" } else { escape }
        ride.press(if ride.app.game is none { "m" } else { "my{last_key}" })
        is_new_stroke = true
      }
      :undo => {
        latest = if ride.app.game is none { painted.pop() } else { none }
        ride.press("u")
        expect (ride.app.refusal == :no_stroke) == (latest is none) and ride.app.smearing is none
        expect ride.app.glass.coatings
          == if latest is some(stroke) { without(stroke, before) } else { before }
      }
    }

    after = copy ride.app.glass.coatings
    if move is :undo or after == before { continue }

    if is_new_stroke { painted.push(Stroke { before, after }) }
    painted[painted.size - 1].after = after
    if painted.size > 20 { painted.remove(0) }
    is_new_stroke = false
  }
}

fn without(stroke: Stroke, take picture: Picture) -> Picture {
  for spot in stroke.before.keys() + stroke.after.keys() {
    had = stroke.before.get(spot)
    if had == stroke.after.get(spot) { continue }
    if had is some(coating) { picture[spot] = coating } else { picture.swap_remove(spot) }
  }

  picture
}
