# Raindrops on the Back Window

The back-seat pastime of betting on raindrops, in a terminal. Drizzle beads on the glass while the
night goes by. Each bead clings until it's heavy enough to slide, then swallows others and leaves a
wet track for the next one. Back a drop against your sister's, and cheat with wax and soap.

    stet build
    tmp/main             # a new shower
    tmp/main --seed 7    # starts from the same rain each time, at the same screen size

It looks best at 80 by 24 or more, in a terminal with full color.

| Key | What it does |
|-|-|
| arrows, or `h` `j` `k` `l` | Move your finger, five times as far with Shift |
| `w`, `s`, `e` | Smear wax, smear soap or wipe, wherever the finger goes. The same key or Esc stops |
| Tab | Point at a heavy drop near the top |
| Enter, or `f` | Bet on the drop nearest your finger. Yours is ★, and your sister's is ◆ |
| `+`, `-` | Drive faster or slower, from 0 to 120 km/h. The wind bends the races |
| `t` | See the finishers' trees. Left and Right choose one, and Up and Down scroll it |
| `p`, `?`, `q` | Pause, help, quit |

Wax is slick and takes no trail, so drops let go early and run along it. Soap clings and turns drops
aside, until a thick trail has wet it. The first marked drop off the glass wins. A resize that
changes the size of the glass calls the bet off. The ride waits while the help or the trees are
open.

## What's proved
- **Moving.** A drop slides only when its weight and the wind together beat the grip of the spot
  that it's on. The wind is that of the car's own speed, and there's none when it's parked. A dry
  spot has its coating's full grip, and a soaked one its wet grip, plus some for dirt. The figures
  for wind and grip, and the grip of glass that's partly wet, are only tested.
- **Where it goes.** A sliding drop goes one cell, and a raindrop lands where it falls. There it
  joins the drops in sight that it touches, one after another until it touches no more, and each
  time the larger keeps its place and its number. No other drop changes. Which way a drop heads and
  how soon it goes is only tested.
- **Out of sight.** A drop that a smaller screen has left beyond the edge doesn't slide, swallow
  another or get swallowed. That the edges follow the screen's size, and that no key moves them, is
  only tested.
- **Volumes.** A merger adds the two volumes exactly. A trail comes out of the drop that made it,
  and only tops up the spot that it left. All the rain that has fallen is in a drop, in a trail, run
  off or dried.
- **Marks.** A merged drop is marked if either of its parts was, and only then, so a mark passes
  only between drops that touch. No two drops on the glass have the same mark. Apart from a new bet,
  every raindrop that was in a marked drop stays in it, on the glass or as a finisher.
- **Trees.** Every raindrop goes into just one tree, and stays in one until it leaves the glass in a
  finisher's. At every branch, a drop's volume is what it fell as, plus what it absorbed, minus its
  trail. All the water that has run off is in finishers that were given a tree, and none of those
  is forgotten until there are 500. Which one is forgotten then is only tested.
- **The bet.** The first marked drop off the glass decides a bet that's on, however many others
  finish with it. Two in one tick tie, and the result is counted once. Which two drops a bet picks
  is only tested.
- **Resizing.** Any change in the glass's size calls off a bet that's on, and leaves the score
  alone. Fitting the glass to the size that it has calls off nothing. A bet that's over keeps its
  result until the next, and never scores again. While one is on, your drop is on the glass and
  neither marked drop is out of sight. That a called-off bet still gets its starred tree is only
  tested.
- **Waiting.** A tick changes nothing while the ride is paused or the help card or the trees are
  open. Only a tick slides a drop or dries a trail, and no rain falls behind the card or the trees.
  That the keys open and close those, and leave the pause as it was, is only tested.
- **Your track.** Your drop's path starts where you picked it, and has just the spots where it has
  lain since. That the trails there are drawn in gold is only tested.

The proofs stop at the state of the ride, and say nothing about the screen. They don't rule out a
panic: overflow, indexes and a few lookups are checked at run time.

## What's only tested
- The weather: where rain falls, how fast trails dry, how a drop steers, and that it's quicker on
  wax and wet tracks.
- The keys, the seed and the passing lights.
- All that's drawn. Tests compare each cell of the glass, the sidebar's figures, the headline and
  each row of a tree with the state behind them. Others check what a short or narrow screen keeps,
  and the hues that a terminal with 256 colors is sent.
