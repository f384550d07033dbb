// What your latest strokes changed, so that they can be taken back.
import ./fingertip { Changes }
import ./glass { Glass }

const max_kept = 20

pub type Strokes {
  // The stroke that the finger is still making.
  pub readonly current: Changes = Map(),
  // Oldest first. They're frozen because the screen copies the whole ride for every event.
  pub readonly finished: List<Frozen<Changes>> = [],
}

pub fn Strokes.new() -> Strokes { Strokes {} }

// Adds to the current stroke. A cell that it has already changed keeps its first entry.
pub fn Strokes.extend(edit self, changes: Changes) {
  for spot, coating in changes {
    if not @current.has(spot) { @current[spot] = coating }
  }
}

// Ends the current stroke, which doesn't count if it changed no cell.
pub fn Strokes.finish(edit self) {
  if @current.is_empty() { return }

  @finished.push(Frozen.of(replace(edit @current, Map())))
  if @finished.size > max_kept { @finished.remove(0) }
}

// Takes back the latest finished stroke, even out of sight. Returns whether there was one.
pub fn Strokes.take_back(edit self, edit glass: Glass) -> Bool {
  latest = @finished.pop() else return false
  for spot, coating in latest.value { glass.smear(spot, coating) }
  true
}
