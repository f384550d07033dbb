# Reviews

## 2027-01-07, at 92ca3a2
**No bug found.**

### What was tried
- In the built program, on a terminal: `u` twice, at the limit of 20, straight after Esc, behind the
  help card, and in and after a match. Also pasted text, keys that aren't the game's, bad seeds, no
  terminal, Ctrl-Z with and without a resize, and the cards at 52 by 14.
- 150 quick resizes between 80 and 52 columns, which keep the glass's size. The bet stood.
- Bursts of random keys among resizes from 1 by 1 to 200 by 60, and a held key on huge screens.
- In tests that aren't committed: 20,000 random keys among resizes, with no panic and no key that
  changed the glass's size; 80 whole matches, which all ended; and an hour of rain, after which the
  water added up and the favorite's tree was still kept.

### For the owner to decide
None of these breaks a written rule, but each could hurt a player.

1. **A slip onto `m` wipes all your painting, and `u` can't bring it back.** `m` is next to `j` and
   `k`, and asks nothing. Afterwards `u` still goes through the old strokes, which is the second
   open question in NOTES.md. At 80 by 24, press `p`, then `sLL`, `wHH` and `JwLL`, each with Esc
   after it, and the glass has only wax. Press `m`, `m`, `y` and Esc: it's clean. The first `u` now
   changes nothing and says nothing, and the second puts the lane of soap on the clean glass. The
   wax never returns. Should `m` ask first, or its clearing count as a stroke, or `u` forget?
2. **Wax that's out of sight still steers drops, and can shorten a race.** In a test, column 50 of
   a glass 60 wide was waxed, and the glass was shrunk to 50 columns, which hid that wax. In a
   parked car, a drop of 200 µl high in the last column then left by the side with its first step,
   for all 200 seeds. Without the hidden wax it did so for 18, and took ten times as long to finish
   on average. Nothing on the screen shows why. Should hidden wax, soap and trails count as bare?
3. **A resize escapes any race that you're losing in a match.** Press `m`, `3`, Tab and Enter, and
   resize: the bet is off, and the pot of 6 stays to be raced for again. The ticket asked for that,
   but it also asked for a match that you can lose.
4. **On a huge screen the keys fall behind, despite the slow motion.** With wax on the finger and a
   key repeating 30 times a second for 3 seconds, the next key showed 3.6 seconds late at 500 by
   150. It was 0.2 seconds late at 320 by 90, and under 0.1 at 240 by 67 and below.

## 2027-01-07, at f630cc0
**No bug found.** This review looked where the one above didn't, and its four questions still stand.

### What was tried
- The trees, in the built program: scrolling, turning, a resize while they're open, in a match, and
  499 turns at once. In a test, the favorite's tree still opened after 1,200 later finishers.
- Other terminals: 16 and 256 colors, `NO_COLOR`, one that reports no size, and other encodings of
  the arrows and Enter. Also keys typed before the first frame, and wrong keys at `Give up?`.
- A slow terminal. At 12 KB a second, a key still showed in half a second, and one that read
  nothing for 20 seconds caught up at once. A hang-up and four signals each ended the program.
- Four and a half minutes at 160 by 48 and top speed. Memory stayed between 8 and 10 MB.
- In tests that aren't committed: 120 races on glass that's all wax or all soap, which all ended,
  the longest in 79 seconds. Wax and soap do what the hints say: in a parked car, 100 bets won 53
  times unaided, 92 with wax on your drop, 87 with soap on hers and 14 with soap on yours.

### For the owner to decide
None of these breaks a written rule.

1. **On a short screen, the help card hides the match's rules, and the arrows don't scroll it.** At
   80 by 16, press `?`: the card stops at the line on wax. Down, `j`, Space and End do nothing,
   though Down scrolls a tree. Page Down scrolls it, but neither the screen nor README.md says so.
   A match is meant to be playable at 52 by 14. Should the arrows scroll it?
2. **In a match, her drop may already be sliding, while yours has to cling.** NOTES.md allows it,
   but the stake is in the pot before you see which she took. With Tab and Enter at 40 km/h and no
   dabs of your own, hers was sliding in 7 of 200 races, and you lost all 7, against 128 of the
   other 193. At 120 km/h it was 21 of 200, and you lost 13. Should hers have to cling too?
3. **The back edge wins most matches without a dab.** At 120 km/h, betting on a drop of 25 µl or
   more in the last column won 26 of 30 matches, against 5 of 30 with Tab. Its finish line is one
   cell away, and hers is usually about 12 columns farther off. Is that a fair trick?

### Smaller things
- With 16 colors, about 6% of the trail cells were drawn black on black. With 256, none matched
  its background.
- If your drop runs alone in free play, the sidebar says that hers is `off the glass`, as if it had
  finished. That takes a glass with just one drop in sight.
- While the terminal takes no output, SIGTERM doesn't end the program: it was still running after
  12 seconds. It ended once the terminal read again, but without leaving the alternate screen.
