// Dabs in a match, and their rules. Your sister's are made in a tick, by `Match.watch`.
part of app

// **In a match, wax and soap change only by a paid dab,** and no dab is given back.
spec fn dabs_are_paid(before: App, after: App) -> Bool {
  was = before.game else return true
  was.is_over()
    or (after.game is some(game)
      and pays_for_dabs(was, game, before.glass, after.glass, before.finger))
}

// Either no dab is used and no coating changes, or one of you pays one dab for one patch that did
// change: yours under your finger, and hers of wax on her drop.
spec fn pays_for_dabs(before: Match, after: Match, was: Glass, glass: Glass, finger: Spot) -> Bool {
  match (before.yours.dabs - after.yours.dabs, before.hers.dabs - after.hers.dabs) {
    (0, 0) => identical(glass.coatings, was.coatings)
    (1, 0) => fingertip.differs(was, glass)
      and any coating: Coating { fingertip.is_pressed(was, glass, finger, coating) }
    (0, 1) => fingertip.differs(was, glass) and every spot, drop in glass.drops {
      if drop.has(:rival) { fingertip.is_pressed(was, glass, spot, :wax) }
    }
    else => false
  }
}

// **Your sister tries to cheat the first time that your drop is two rows below hers,** and never
// again in that race. She needs no luck: if she has a dab, her patch is then all wax.
spec fn she_cheats_on_cue(before: App, after: App) -> Bool {
  was = before.game else return true
  game = after.game else return true
  is_racing = not stands_still(before) and is_on(after.race)
  if is_racing and not was.has_tried and has_lead(after.glass) {
    game.has_tried and (was.hers.dabs == 0 or is_hers_waxed(after.glass))
  } else {
    game.has_tried == was.has_tried and game.hers.dabs == was.hers.dabs
  }
}

spec fn is_hers_waxed(glass: Glass) -> Bool {
  every hers, drop in glass.drops {
    if drop.has(:rival) {
      every spot: Spot {
        if fingertip.covers(hers, spot) and glass.contains(spot) { glass.coating_at(spot) is :wax }
      }
    }
  }
}

fn App.dab(edit self, coating: Coating) {
  // If you have a dab, it does coat the patch under your finger.
  claim if old @game is some(game) and game.yours.dabs > 0 {
    fingertip.is_pressed(old @glass, @glass, @finger, coating)
  }

  edit game = @game else return
  if game.yours.dabs == 0 {
    @refusal = :no_dabs
    return
  }

  @strokes.add(game.dab(edit @glass, @finger, coating))
}
