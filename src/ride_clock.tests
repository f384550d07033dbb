import ./rides { Ride }

test "only a huge screen slows the rain down" {
  expect beat(0) == tick and beat(300 * 80) == tick and beat(1000 * 300) == 600ms
}

test "the rain's beat follows the size of the glass" {
  set_time_limit(120s)
  (columns, rows, period) = each((80, 24, tick), (330, 104, 60ms))
  var ride = Ride { app: App.new(1), session: ui.Session.new((columns, rows)) }
  _ = ride.frame()
  ride.session.advance(period)
  _ = ride.frame()
  expect ride.session.next_timeout() == period
}

test "a tick that's due with a resize doesn't see a half-finished layout" {
  var ride = Ride.new()
  ride.press("\t\r")
  for columns in [52, 80] {
    ride.session.resize((columns, 24))
    ride.wait(2 * tick)
    expect ride.headline().starts_with("First off the glass wins.")
  }
}
