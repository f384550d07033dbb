// What your latest strokes changed, so that they can be taken back.
import ./fingertip { Changes }
import ./glass { Glass, Spot }

const max_kept = 20

pub type Strokes {
  // The stroke that the finger is still making.
  pub readonly current: Changes = Map(),
  // Oldest first. They're frozen because the screen copies the whole ride for every event.
  pub readonly finished: List<Frozen<Changes>> = [],
}
  // **Only the latest 20 are kept,** and each of them changed a cell.
  claim @finished.size <= 20
  claim every stroke in @finished { not stroke.value.is_empty() }

// The stroke comes last, unless it's empty, and only the oldest of 21 is forgotten.
pub spec fn is_added(before: [Frozen<Changes>], stroke: Changes, after: [Frozen<Changes>]) -> Bool {
  if stroke.is_empty() { return identical(after, before) }

  after.size == min(before.size + 1, 20)
    and identical(after[after.size - 1].value, stroke)
    and identical(after[..after.size - 1], before[before.size + 1 - after.size..])
}

// The current stroke is over, and none has been taken back.
pub spec fn has_ended(before: Strokes, after: Strokes) -> Bool {
  after.current.is_empty() and is_added(before.finished, before.current, after.finished)
}

pub spec fn latest(strokes: Strokes) -> Changes? {
  if strokes.current.is_empty() { strokes.finished.last()?.value } else { strokes.current }
}

// Each cell that the stroke changed has what it had before, and no other cell has changed.
pub spec fn is_taken_back(stroke: Changes, before: Glass, after: Glass) -> Bool {
  every spot: Spot {
    after.coating_at(spot) == (stroke.get(spot) else before.coating_at(spot))
  }
}

pub fn Strokes.new() -> Strokes { Strokes {} }

// Adds to the current stroke. A cell that it has already changed keeps its first entry.
pub fn Strokes.extend(edit self, changes: Changes) {
  claim every spot: Spot {
    @current.get(spot) == ((old @current).get(spot) else changes.get(spot))
  }

  for spot, coating in changes {
    if not @current.has(spot) { @current[spot] = coating }
  }
}

// Ends the current stroke.
pub fn Strokes.finish(edit self) {
  claim has_ended(old self, self)

  if not @current.is_empty() { @add(replace(edit @current, Map())) }
}

// Adds a whole stroke, which doesn't count if it changed no cell.
pub fn Strokes.add(edit self, take stroke: Changes) {
  proved require @current.is_empty()

  claim is_added(old @finished, old stroke, @finished) and identical(@current, old @current)

  if stroke.is_empty() { return }

  @finished.push(Frozen.of(stroke))
  if @finished.size > max_kept { @finished.remove(0) }
}

// Takes back the latest finished stroke, even out of sight. Returns whether there was one.
pub fn Strokes.take_back(edit self, edit glass: Glass) -> Bool {
  claim result == not (old @finished).is_empty()
  claim if (old @finished).last() is some(last) {
    is_taken_back(last.value, old glass, glass)
  } else {
    identical(glass, old glass)
  }

  stroke = @finished.pop() else return false
  for spot, coating in stroke.value { glass.smear(spot, coating) }
  true
}
