# Notes

## Rules that must always hold
1. A drop moves only when gravity and wind overcome the grip of the glass beneath it.
2. When drops merge, their whole-number volumes add up exactly.
3. A trail comes out of the drop that made it, so no water appears or vanishes unaccounted for.
4. My favorite stays marked through every merger, and no other drop takes its mark.
5. A finisher's tree has every drop that it absorbed, and its numbers add up.
6. Resizing the terminal never wins, loses or stalls a bet.
7. The ride stands still behind the help card, the trees, and a match's question or last card.
8. A marked drop's finish decides a bet that's still on, however many other drops finish with it.
9. In a match, my sweets, hers and the pot always add up to 20, and none is negative. Sweets leave
   the pot only for a race's winner, once.
10. In a match, wax and soap change only by a paid dab, and neither of us gets more than five.
11. Taking back a stroke leaves each cell that it changed as it was before that stroke, and changes
    no other cell.
12. Taking back a stroke moves no water and no mark.
13. After a match, taking back strokes as far as its cleaning restores every cell that the cleaning
    changed.
14. In a match, both drops cling when the bet is made.
15. Wax, soap and trails that are out of sight never steer a drop.

## Other rules
- Of two drops that touch, the larger keeps its place and its number. On a tie, the one that was
  lying there does.
- A trail only tops the glass up, so a drop on a fully wet track loses nothing. A drop always keeps
  its last unit, and never takes water back from a trail.
- Trails dry, and faster at speed. Drops, wax and soap never wear away.
- A drop that slides off any edge of the glass is a finisher.
- Your sister backs the drop most like yours in height and weight, but favors one about 12 columns
  away over a closer match elsewhere. In free play, if there's no other drop, yours runs alone, and
  its finish is a win. The sidebar then says that hers is `not picked`, until a bet gives her one.
- Drops that merge, or that finish in the same twentieth of a second, tie.
- In free play, a new bet calls off one that's undecided, and doesn't count as a loss. Scores and
  matches aren't saved.
- Any change in the glass's size calls off an undecided bet for good, even while paused, and the
  line under the window says so until the next bet. It scores nothing, both drops keep their marks,
  and yours still gets its starred tree. A decided bet keeps its result and its line.
- The glass takes the screen's size at the next tick, or once the trees are closed. A resize that's
  undone by then, or that leaves the glass the same size, calls off nothing.
- Your drop's track is gold from where you picked it, until your next bet.
- The latest 500 finishers' trees are kept, and your last favorite's is always among them.
- Closing the help card, the trees or a match's question or card leaves the ride paused or running,
  as it was. While it's paused, you can still smear, dab and bet.
- The glass is as large as the screen allows, and no key changes its size. When the screen shrinks,
  whatever is beyond the edge stays there, out of sight, and no rain falls on it. A drop there
  neither slides nor merges, though trails there still dry. Growing the screen back merges nothing,
  even if two drops then touch.
- A drop chooses its way as if all the glass out of sight were bare and dry. What's there counts
  again once it's back in sight.
- A stroke is all that one press of `w`, `s` or `e` does, until your finger lifts or you press
  another of them. One that changed no cell doesn't count, and pushes no other out of the latest 20.
- `u` restores cells that are out of sight too. It lifts your finger even if there's nothing to take
  back, and then says `Nothing to take back.` beside the list of keys, until the next key. It does
  nothing behind the help card or the trees.
- While it's paused and your finger is smearing, the title says both, and the key that stops each.
  On a narrow screen it leaves out the speed to do so.
- Before the first finisher, `t` says that no drop has finished, until the next key or a finish.
- The help card fits whole at 80 by 24, and every word of it can be read from 52 by 14 up. When it
  doesn't fit, its title says that Up and Down scroll it, and a match's figures stay in sight.
- When the sidebar is short of rows, both runners get them first, then Water, then Finishers.
- With 256 colors, wax is amber, soap is green, and the middle of a light has the light's own hue.
- Below 70 columns there's no sidebar. Above 25,000 cells of glass, the rain runs in slow motion.

### In a match
- Starting one clears all wax and soap, even out of sight, lifts your finger and moves no water.
  That cleaning is one stroke, after any that your finger was making and before the match's dabs,
  in a match started from the last card too. It counts among the latest 20 if it changed a cell.
- Starting one or giving up calls off an undecided bet without scoring it. Both drops keep their
  marks, and yours still gets its starred tree. Nobody takes the pot of a match that's given up.
- Each match starts at a stake of 1. If either of you has fewer sweets than the stake, you both put
  in that smaller number, even if it's none.
- A bet is refused while a race is undecided, if no drop clings in the top third, or if no other
  drop in sight clings for your sister. Among those that do, she chooses as in free play, at any
  height.
- Why a bet or a dab was refused is said beside the list of keys, until the next key.
  `A bet's a bet.` also goes when the race ends.
- Races count on the score as in free play. The last card counts just that match's races, and none
  that was called off.
- A dab covers just the part of its patch that's in sight, and is free if it would change no cell.
  With no dabs left, even that one is refused. Dabs are never given back, and what they leave stays
  from race to race, and into free play.
- `u` says `Nothing to take back.`, and uses up no dab or stroke. Each of your dabs is a stroke,
  which it can take back once you're in free play again. Your sister's aren't.
- Your sister tries to cheat once in each race: the first time that a twentieth of a second ends
  with it undecided and your drop two or more rows below hers. She dabs wax centered on her drop. A
  try that changes no cell is still her one try, and isn't announced.
- `Your sister waxed her drop!` stays under the window for three seconds of the ride, so a pause
  holds it. Only a result or a called-off bet replaces it sooner.
- The sweets, the pot and the stake are on the window's bottom edge, and the dabs are beside the
  list of keys. The help card and the trees show them too. In free play, that edge offers `m`.
- Each result says where the pot went, and the line under the window says nothing of a bet from
  before the match. No hint offers a bet during a race, or a dab when you have none.
