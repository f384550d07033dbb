import ./samples { at }

test "every drop that finishes in a tick gets its tree, in order" {
  var app = app_with(0, List.filled_by(8, lane => (5 * lane, 7, 4000)))
  app.finger = at(15, 7)
  app.bet()
  var finished = List<Drop>(), most_at_once = 0
  for _ in 0..20 {
    var glass = copy app.glass, rng = copy app.rng
    finishers = weather.tick(edit glass, edit rng, 0)
    most_at_once = max(most_at_once, finishers.size)
    finished.append(finishers)
    app.tick()
  }

  expect finished.size == 8 and most_at_once >= 4
  expect app.finishers.kept.map(finisher => finisher.drop.value) == finished
  expect app.finishers.kept.map(finisher => finisher.place) == [1, 2, 3, 4, 5, 6, 7, 8]
  expect app.finishers.kept.filter_map(finisher => finisher.picked) == [4]
}

test "the latest tree is on show, or your favorite's from its finish until your next bet" {
  var app = app_with(0, [(5, 7, 4000), (20, 0, 4000), (30, 0, 4000), (38, 0, 5)])
  expect app.featured_tree() is none
  app.finger = at(5, 7)
  app.bet()
  while app.finishers.kept.size < 3 { app.tick() }
  expect app.finishers.kept[0].picked == 1 and app.featured_tree() == 0
  app.bet()
  expect app.featured_tree() == 2
}
