// The finger, and the strokes that it makes and takes back.
part of app

// The strokes are just as they were, except that lifting the finger ends the current one.
spec fn keeps_strokes(before: App, after: App) -> Bool {
  if after.smearing is none and before.smearing is not none {
    has_ended(before.strokes, after.strokes)
  } else {
    identical(after.strokes, before.strokes)
  }
}

// **No wax or soap changes without a stroke that can take it back.**
spec fn can_be_taken_back(before: App, after: App) -> Bool {
  every spot: Spot {
    after.glass.coating_at(spot) == before.glass.coating_at(spot)
      or (strokes.latest(after.strokes) is some(stroke) and stroke.has(spot))
  }
}

// The finger stops at the window's frame.
fn App.on_glass(self, spot: Spot) -> Spot {
  Spot {
    column: spot.column.clamp(0, max(@glass.columns - 1, 0)),
    row: spot.row.clamp(0, max(@glass.rows - 1, 0)),
  }
}

pub fn App.move_finger(edit self, across: Int, down: Int) {
  // **A stroke keeps what each cell had before the stroke first changed it,** and no other cell.
  claim every spot: Spot {
    @strokes.current.get(spot)
      == ((old @strokes).current.get(spot) else fingertip.replaced(old @glass, @glass, spot))
  }

  claim identical(@strokes.finished, (old @strokes).finished)

  @finger = @on_glass(Spot { column: @finger.column + across, row: @finger.row + down })
  @smear()
}

// Presses the finger to the glass with this coating, or lifts it if it's already smearing that. In
// a match it only dabs.
pub fn App.press_finger(edit self, coating: Coating) {
  // **Each press ends one stroke, and the next starts from the glass as it is.** A dab is a whole
  // one.
  claim if @game is none {
    is_added((old @strokes).finished, (old @strokes).current, @strokes.finished)
      and fingertip.records(@strokes.current, old @glass, @glass)
  } else {
    any dab: Changes {
      fingertip.records(dab, old @glass, @glass)
        and is_added((old @strokes).finished, dab, @strokes.finished)
    }
  }

  if @game is not none { return @dab(coating) }

  @strokes.finish()
  @smearing = if @smearing == coating { none } else { coating }
  @smear()
}

pub fn App.lift_finger(edit self) {
  @smearing = none
  @strokes.finish()
}

fn App.smear(edit self) {
  if @smearing is some(coating) {
    @strokes.extend(fingertip.press(edit @glass, @finger, coating))
  }
}

// Lifts the finger, and takes back the latest stroke. In a match only a paid dab may change wax or
// soap, so there's nothing that it can take back.
pub fn App.take_back(edit self) {
  // **Each cell that the latest stroke changed is as it was before, and no other cell changes.**
  claim if @game is none and strokes.latest(old @strokes) is some(stroke) {
    is_taken_back(stroke, old @glass, @glass) and @refusal == old @refusal
  } else {
    identical(@glass, old @glass) and identical(@strokes, old @strokes) and @refusal == :no_stroke
  }

  // The strokes before it are next, back to the oldest of the latest 20. One that the finger was
  // still making counts among those 20, so at most 19 are left after it.
  claim if @game is none and strokes.latest(old @strokes) is not none {
    before = (old @strokes).finished
    identical(
      @strokes.finished[..],
      if (old @strokes).current.is_empty() {
        before[..before.size - 1]
      } else {
        before[max(before.size - 19, 0)..]
      },
    )
  }

  // **It moves no water and no mark.** It lifts the finger, and leaves the rest of the ride alone.
  claim identical(@glass.drops, old @glass.drops) and identical(@glass.trails, old @glass.trails)
  claim identical(@glass.path, old @glass.path) and @glass.ledger == old @glass.ledger
  claim identical(self, App {
    ..old self,
    glass: @glass,
    strokes: @strokes,
    smearing: none,
    refusal: @refusal,
  })

  @lift_finger()
  if @game is not none or not @strokes.take_back(edit @glass) { @refusal = :no_stroke }
}
