# Raindrops on the Back Window

This is a game for the terminal, about the back-seat pastime of betting on raindrops. Drizzle beads
on a car's window while the night goes by. Each bead clings until it's heavy enough to slide, then
swallows others and leaves a wet track for the next one. You back a drop against your sister's, and
cheat with wax and soap, or play her for sweets.

## Your first race
The game looks best at 80 by 24 or more, in a terminal with full color. Build it, and start it:

    stet build
    tmp/main --seed 7

The same seed starts from the same rain, at the same screen size. Leave it out for a new shower.

1. Press `p` to pause. The window's title becomes `40 km/h ─ Paused (p to go on)`.
2. Press Tab. Your finger, which is drawn as `[ ]`, jumps to a heavy drop near the top.
3. Press Enter to bet on it. Your drop becomes `★`, your sister's becomes `◆`, and the line under
   the window says:

       First off the glass wins. Wax speeds a drop up, and soap holds it back.

4. Press `p` again, and watch. The rain decides the race, so the result depends on just when you
   paused. That line soon becomes one of these, and the score at the top right counts it:

       Your drop won! t shows its tree, and Tab finds another.
       Your sister's drop got there first. Tab finds another.
       A dead heat! t shows the tree, and Tab finds another.

5. Press `t` to see a finisher's tree, which lists all the drops that it swallowed. Press `t` again
   to go back, or `q` to quit.

## How to play
| Key | What it does |
|-|-|
| arrows, or `h` `j` `k` `l` | Move your finger, five times as far with Shift. |
| `w`, `s`, `e` | Smear wax, smear soap or wipe, wherever the finger goes. The same key or Esc stops. |
| `u` | Lift your finger and take back its latest stroke, through the latest 20. |
| Tab | Point at a heavy drop near the top. |
| Enter, or `f` | Bet on the drop nearest your finger. |
| `+`, `-` | Drive faster or slower, from 0 to 120 km/h. The wind bends the races. |
| `t` | See the finishers' trees. Left and Right choose one, and Up and Down scroll it. |
| `m` | Start a match, or give one up. |
| `1`, `2`, `3` | Set the stake in a match. |
| `p` | Pause, or go on. |
| `?` | Show the help card. If it doesn't fit, Up and Down scroll it, as do Page Up and Page Down. |
| `q` | Quit. |

A sliding drop leaves a trail of water on each cell that it passes, and those make a wet track. Wax
is slick and takes no trail, so drops let go early and run along it. Soap clings and turns drops
aside, until a thick trail has wet it.

The first marked drop off the glass wins. Two that merge, or that finish in the same twentieth of a
second, tie. A resize that changes the size of the glass calls the bet off. The ride waits while the
help card or the trees are open.

A stroke is all that one press of `w`, `s` or `e` does to the glass, until your finger lifts or you
press another of them. One that changes no cell doesn't count. Taking a stroke back restores the wax
and soap, but the drops stay where they got to. There's no redo.

### A match for sweets
Until you press `m`, you're in free play. That key cleans the glass, and gives you and your sister
10 sweets and 5 dabs each. Whoever holds all 20 sweets wins.

- A bet takes the nearest drop that clings in the top third, and can't be taken back. Your sister's
  has to cling too. You both put the stake in the pot, or as much as the poorer of you has.
- The race's winner takes the pot. After a tie or a resize, it stays for the next race.
- `w`, `s` and `e` each wax, soap or wipe one patch, for a dab. One that changes nothing is free.
- Your sister cheats too. Once in a race, when your drop is two rows ahead, she waxes hers.
- `u` takes nothing back until you're in free play again. The cleaning is a stroke too, so `u` can
  then bring your painting back.

## What's proved
`stet prove --thorough` proves these rules about the state of the ride. The proofs say nothing about
the keys or the screen, and don't rule out a crash.

- **Moving.** A drop slides, a cell at a time, only when its weight and the car's wind beat the grip
  of its spot. It joins just the drops in sight that it touches, and the larger of two keeps its
  place and its number.
- **Water.** A merger adds the volumes exactly, and a trail comes out of its maker. All the rain
  that has fallen is in a drop, in a trail, run off or dried.
- **Marks.** Your ★ and her ◆ survive every merger, and otherwise pass to another drop only by a
  bet.
- **Trees.** Every finisher gets a tree of all the drops that it absorbed, and its numbers add up.
- **Bets.** The first marked drop off the glass decides a bet, once. A change in the glass's size
  calls off an undecided one, and scores nothing.
- **Out of sight.** A drop beyond the edge of a shrunken glass neither slides nor merges, and the
  glass there has the grip of bare, dry glass.
- **Waiting.** No drop slides and no trail dries while the ride is paused, or behind a card, a
  question or the trees.
- **Taking back.** Taking back a stroke restores just the cells that it changed, and moves no water
  or mark.
- **Matches.** A match starts even, on clean glass, and moves no water to do so. Its cleaning is one
  stroke, after any that your finger was making. Both drops cling when a bet is made. The sweets
  always add up to 20, and leave the pot only for a race's winner. You can leave an unfinished match
  only by giving up, which loses it.
- **Dabs.** In a match, wax and soap change only by a paid dab, and no dab is given back. Your
  sister tries to cheat just once in a race: the first time that a twentieth of a second ends with
  it undecided and your drop two or more rows below hers.

## What's only tested
The rest isn't proved. `stet test --thorough --scripts` tries it on examples and on generated play.

- Tests check the weather: where rain falls, how fast trails dry, which way a drop heads and how
  soon, and that hidden glass doesn't steer it. They check the figures for wind and grip, and that a
  seed repeats its rain.
- They check which two drops a bet picks, that a bet goes ahead whenever it can, and which tree is
  forgotten once there are 500.
- They check what each key does, and that the glass follows the size of the screen.
- They check what's drawn, including the sidebar's figures, the cards, the trees, the gold track,
  the passing lights and the colors.
