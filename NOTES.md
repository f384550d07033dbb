# Notes

## Open questions
None.

## Rules that must always hold
1. A drop moves only when gravity and wind overcome the grip of the glass beneath it.
2. When drops merge, their whole-number volumes add up exactly.
3. A trail comes out of the drop that made it, so no water appears or vanishes unaccounted for.
4. My favorite stays marked through every merger, and no other drop takes its mark.
5. A finisher's tree has every drop that it absorbed, and its numbers add up.
6. Resizing the terminal never wins, loses or stalls a bet.
7. The ride stands still while the help card or the trees are open.
8. A marked drop's finish decides a bet that's still on, however many other drops finish with it.

## Other rules
- Of two drops that touch, the larger keeps its place and its number. On a tie, the one that was
  lying there does.
- A trail only tops the glass up, so a drop on a fully wet track loses nothing. A drop always keeps
  its last unit, and never takes water back from a trail.
- Trails dry, and faster at speed. Drops, wax and soap never wear away.
- A drop that slides off any edge of the glass is a finisher.
- Your sister backs the drop most like yours in height and weight, but favors one about 12 columns
  away over a closer match elsewhere. If there's no other drop, yours runs alone, and its finish is
  a win.
- Drops that merge, or that finish in the same twentieth of a second, tie.
- A new bet calls off one that's undecided, and doesn't count as a loss. Scores aren't saved.
- Any change in the glass's size calls off an undecided bet for good, even while paused, and the
  line under the window says so until the next bet. It scores nothing, both drops keep their marks,
  and yours still gets its starred tree. A decided bet keeps its result and its line.
- The glass takes the screen's size at the next tick, or once the trees are closed. A resize that's
  undone by then, or that leaves the glass the same size, calls off nothing.
- Your drop's track is gold from where you picked it, until your next bet.
- The latest 500 finishers' trees are kept, and your last favorite's is always among them.
- Closing the help card or the trees leaves the ride paused or running, as it was. While it's
  paused, you can still smear and bet.
- The glass is as large as the screen allows, and no key changes its size. When the screen shrinks,
  whatever is beyond the edge stays there, out of sight, and no rain falls on it. A drop there
  neither slides nor merges, though trails there still dry. Growing the screen back merges nothing,
  even if two drops then touch.
- While it's paused and your finger is smearing, the title says both, and the key that stops each.
  On a narrow screen it leaves out the speed to do so.
- Before the first finisher, `t` says that no drop has finished, until the next key or a finish.
- When the sidebar is short of rows, both runners get them first, then Water, then Finishers.
- With 256 colors, wax is amber, soap is green, and the middle of a light has the light's own hue.
- Below 70 columns there's no sidebar. Above 25,000 cells of glass, the rain runs in slow motion.
