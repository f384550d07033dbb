# Notes

## Rules that must always hold
1. A drop moves only when gravity and wind overcome the grip of the glass beneath it.
2. No water appears or vanishes unaccounted for. When drops merge, their whole-number volumes add up
   exactly, and a trail comes out of the drop that made it.
3. Your favorite stays marked through every merger, and no other drop takes its mark.
4. A finisher's tree has every drop that it absorbed, and its numbers add up.
5. A marked drop's finish decides a bet that's still on, however many other drops finish with it.
6. Resizing the terminal never wins, loses or stalls a bet.
7. Wax, soap and trails that are out of sight never steer a drop. It chooses its way as if that
   glass were bare and dry, until the glass is back in sight.
8. The ride stands still behind the help card, the trees, and a match's question or last card.
9. Taking back a stroke leaves each cell that it changed as it was before that stroke, in sight or
   not. It changes no other cell, and moves no water and no mark. So after a match, taking back
   strokes as far as its cleaning restores every cell that the cleaning changed.
10. In a match, your sweets, hers and the pot always add up to 20, and none is negative. Sweets
    leave the pot only for a race's winner, once.
11. In a match, wax and soap change only by a paid dab, and neither of you gets more than five.
12. In a match, both drops cling when the bet is made.

## Other rules

### Water
- Of two drops that touch and are the same size, the one that was lying there keeps its place and
  its number.
- A trail only tops the glass up, so a drop on a fully wet track loses nothing. A drop always keeps
  its last unit, and never takes water back from a trail.
- Trails dry, and faster at speed. Drops, wax and soap never wear away.
- A drop that slides off any edge of the glass is a finisher.

### Bets and trees
- Your sister backs the drop most like yours in height and weight, but favors one about 12 columns
  away over a closer match elsewhere. In free play, if there's no other drop, yours runs alone, and
  its finish is a win. The sidebar then says that hers is `not picked`, until a bet gives her one.
- An undecided bet is called off by a new bet in free play, by any change in the glass's size, even
  while paused, and by starting or giving up a match. It's off for good, and scores nothing. Until
  the next bet, both drops keep their marks, and yours still gets its starred tree.
- When a resize calls off a bet, the line under the window says so until the next bet. A decided bet
  keeps its result and its line.
- Your drop's track is gold from where you picked it, until your next bet.
- The latest 500 finishers' trees are kept, and your last favorite's is always among them.
- Scores and matches aren't saved.

### Keys
- Closing the help card, the trees or a match's question or card leaves the ride paused or running,
  as it was. While it's paused, you can smear, dab and bet.
- `u` does nothing behind the help card or the trees. Otherwise it lifts your finger, even if
  there's nothing to take back.
- When a bet, a dab, `u` or `t` is refused, a notice beside the list of keys says why, until the
  next key. `A bet's a bet.` also goes when the race ends, and `No drop has finished yet.` goes when
  one finishes. `u` says `Nothing to take back.` if there's no stroke, and also in a match, where it
  uses up no dab or stroke.

### The screen
- The glass is as large as the screen allows, and no key changes its size. It takes the screen's
  size at the next tick, or once the trees are closed, so a resize that's undone by then calls off
  nothing.
- When the screen shrinks, whatever is beyond the edge stays there, out of sight. No rain falls on
  it, though trails there still dry. Growing the screen back merges nothing, even if two drops then
  touch.
- While it's paused and your finger is smearing, the title says both, and the key that stops each.
  On a narrow screen it leaves out the speed to do so.
- The help card fits whole at 80 by 24, and every word of it can be read from 52 by 14 up. When it
  doesn't fit, its title says that Up and Down scroll it, and a match's figures stay in sight.
- When the sidebar is short of rows, both runners get them first, then Water, then Finishers.
- With 256 colors, wax is amber, soap is green, and the middle of a light has the light's own hue.
- Below 70 columns there's no sidebar. Above 25,000 cells of glass, the rain runs in slow motion.

### In a match
- Starting one lifts your finger and cleans the glass, even out of sight. That's so for a match
  started from the last card too.
- Each match starts at a stake of 1. If one of you has no sweets left, a bet puts in none.
- A bet is refused while a race is undecided, if no drop clings in the top third, or if no other
  drop in sight clings for your sister. Hers may be at any height. A refused bet moves no sweet or
  mark.
- Nobody takes the pot of a match that's given up.
- A match's races count on the sidebar's score too. The last card counts just that match's races,
  and none that was called off.
- A dab covers just the part of its patch that's in sight. With no dabs left, even a free one is
  refused. What dabs leave stays from race to race, and into free play.
- Each of your dabs is a stroke, which `u` can take back once you're in free play again. Your
  sister's aren't.
- Your sister's try at cheating is a dab of wax centered on her drop. A try that changes no cell is
  still her one try, and isn't announced.
- `Your sister waxed her drop!` stays under the window for three seconds of the ride, so a pause
  holds it. Only a result or a called-off bet replaces it sooner.
- The sweets, the pot and the stake are on the window's bottom edge, and the dabs are beside the
  list of keys. The help card and the trees show them too. In free play, that edge offers `m`.
- Each result says where the pot went, and the line under the window says nothing of a bet from
  before the match. No hint offers a bet during a race, or a dab when you have none.
