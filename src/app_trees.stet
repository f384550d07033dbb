// Giving the finishers their trees, and choosing the one that's on show.
part of app

// **Every finisher gets a tree.** No drop is empty, so one that was left out would show here.
spec fn every_finisher_has_a_tree(finishers: Finishers, glass: Glass) -> Bool {
  finishers.water.volume == glass.ledger.run_off
}

fn keep_trees(edit finishers: Finishers, take drops: List<Drop>, picked: Int?) {
  claim finishers.water.volume
    == (old finishers).water.volume + (old drops).sum(each => each.volume)

  for drop in take drops { finishers.add(drop, picked) }
}

// Your favorite's tree is on show from its finish until your next bet, and otherwise the latest.
pub fn App.featured_tree(self) -> Size? {
  if @race is not none and @glass.find(:favorite) is none { return @finishers.last_favorite() }
  Size.of(@finishers.kept.size - 1)
}

pub fn App.open_trees(edit self) {
  @open_tree = @featured_tree()
  if @open_tree is none { @refusal = :no_tree }
}

pub fn App.close_trees(edit self) { @open_tree = none }

// Goes to an earlier or a later finisher, if there is one.
pub fn App.turn_tree(edit self, by: Int) {
  if @open_tree is some(at) and 0 <= at + by < @finishers.kept.size { @open_tree = at + by }
}
