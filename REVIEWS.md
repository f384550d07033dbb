# Reviews

## 2027-01-07, at 92ca3a2
**No bug found.**

### What was tried
- In the built program, on a terminal: `u` twice, at the limit of 20, straight after Esc, behind the
  help card, and in and after a match. Also pasted text, keys that aren't the game's, bad seeds, no
  terminal, Ctrl-Z with and without a resize, and the cards at 52 by 14.
- 150 quick resizes between 80 and 52 columns, which keep the glass's size. The bet stood.
- Bursts of random keys among resizes from 1 by 1 to 200 by 60, and a held key on huge screens.
- In tests that aren't committed: 20,000 random keys among resizes, with no panic and no key that
  changed the glass's size; 80 whole matches, which all ended; and an hour of rain, after which the
  water added up and the favorite's tree was still kept.

### For the owner to decide
None of these breaks a written rule, but each could hurt a player.

1. **A slip onto `m` wipes all your painting, and `u` can't bring it back.** `m` is next to `j` and
   `k`, and asks nothing. Afterwards `u` still goes through the old strokes, which is the second
   open question in NOTES.md. At 80 by 24, press `p`, then `sLL`, `wHH` and `JwLL`, each with Esc
   after it, and the glass has only wax. Press `m`, `m`, `y` and Esc: it's clean. The first `u` now
   changes nothing and says nothing, and the second puts the lane of soap on the clean glass. The
   wax never returns. Should `m` ask first, or its clearing count as a stroke, or `u` forget?
2. **Wax that's out of sight still steers drops, and can shorten a race.** In a test, column 50 of
   a glass 60 wide was waxed, and the glass was shrunk to 50 columns, which hid that wax. In a
   parked car, a drop of 200 µl high in the last column then left by the side with its first step,
   for all 200 seeds. Without the hidden wax it did so for 18, and took ten times as long to finish
   on average. Nothing on the screen shows why. Should hidden wax, soap and trails count as bare?
3. **A resize escapes any race that you're losing in a match.** Press `m`, `3`, Tab and Enter, and
   resize: the bet is off, and the pot of 6 stays to be raced for again. The ticket asked for that,
   but it also asked for a match that you can lose.
4. **On a huge screen the keys fall behind, despite the slow motion.** With wax on the finger and a
   key repeating 30 times a second for 3 seconds, the next key showed 3.6 seconds late at 500 by
   150. It was 0.2 seconds late at 320 by 90, and under 0.1 at 240 by 67 and below.
