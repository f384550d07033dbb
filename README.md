# Raindrops on the Back Window

The back-seat pastime of betting on raindrops, in a terminal. Drizzle beads on the glass while the
night goes by. Each bead clings until it's heavy enough to slide, then swallows others and leaves a
wet track for the next one. Back a drop against your sister's, and cheat with wax and soap.

    stet build
    tmp/main             # a new shower
    tmp/main --seed 7    # starts from the same rain each time, at the same screen size

It looks best at 80 by 24 or more, in a terminal with full color.

| Key | What it does |
|-|-|
| arrows, or `h` `j` `k` `l` | Move your finger, five times as far with Shift |
| `w`, `s`, `e` | Smear wax, smear soap or wipe, wherever the finger goes. The same key or Esc stops |
| Tab | Point at a heavy drop near the top |
| Enter, or `f` | Bet on the drop nearest your finger. Yours is ★, and your sister's is ◆ |
| `+`, `-` | Drive faster or slower, from 0 to 120 km/h. The wind bends the races |
| `t` | See the finishers' trees. Left and Right choose one, and Up and Down scroll it |
| `p`, `?`, `q` | Pause, help, quit |

Wax is slick and takes no trail, so drops let go early and run along it. Soap clings and turns drops
aside, until a thick trail has wet it. The first marked drop off the glass wins.

## What's proved
- A drop moves only when its weight and the wind together beat the grip of the spot that it's on.
  The figures for wind and grip are only tested.
- A merger adds the two volumes exactly, and puts the swallowed drop in the other's tree.
- What a trail adds to the glass is what the drops lose. All the rain that has fallen is in a drop,
  in a trail, run off or dried.
- At every branch of a tree, a drop's volume is what it fell as, plus what it absorbed, minus its
  trail.
- A merged drop is marked if either of its parts was, and only then. No two drops on the glass
  have the same mark, and a mark leaves the glass only on a finisher or by a new pick.

## What's only tested
Which drops touch, where and how fast they run, and that every raindrop ends up in just one tree.
Also who wins a bet, the lights, the keys and all that's drawn, including the trees and the star.
