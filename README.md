# Raindrops on the Back Window

The back-seat pastime of betting on raindrops, in a terminal. Drizzle beads on the glass while the
night goes by. Each bead clings until it's heavy enough to slide, then swallows others and leaves a
wet track for the next one. Back a drop against your sister's, and cheat with wax and soap, or
play her for sweets.

    stet build
    tmp/main             # a new shower
    tmp/main --seed 7    # starts from the same rain each time, at the same screen size

It looks best at 80 by 24 or more, in a terminal with full color.

| Key | What it does |
|-|-|
| arrows, or `h` `j` `k` `l` | Move your finger, five times as far with Shift |
| `w`, `s`, `e` | Smear wax, smear soap or wipe, wherever the finger goes. The same key or Esc stops |
| `u` | Lift your finger and take back its latest stroke, through the latest 20 |
| Tab | Point at a heavy drop near the top |
| Enter, or `f` | Bet on the drop nearest your finger. Yours is ★, and your sister's is ◆ |
| `+`, `-` | Drive faster or slower, from 0 to 120 km/h. The wind bends the races |
| `t` | See the finishers' trees. Left and Right choose one, and Up and Down scroll it |
| `m` | Start a match, or give one up |
| `1`, `2`, `3` | Set the stake in a match |
| `p`, `?`, `q` | Pause, help, quit. If the help doesn't fit, Up and Down scroll it, as do Page Up and Page Down |

Wax is slick and takes no trail, so drops let go early and run along it. Soap clings and turns drops
aside, until a thick trail has wet it. The first marked drop off the glass wins, and two that merge
or finish in the same twentieth of a second tie. A resize that changes the size of the glass calls
the bet off. The ride waits while the help or the trees are open.

A stroke is all that one press of `w`, `s` or `e` does to the glass, until your finger lifts or you
press another of them. Taking it back restores the wax and soap, but the drops stay where they got
to. There's no redo. The cleaning that starts a match is a stroke too, so once you're back in free
play, `u` can bring your painting back.

## A match for sweets
`m` cleans the glass, and gives you and your sister 10 sweets and 5 dabs each. Whoever holds all 20
sweets wins.

- A bet takes the nearest drop that clings in the top third, and can't be taken back. Your sister's
  has to cling too. You both put the stake in the pot, or as much as the poorer of you has.
- The race's winner takes the pot. After a tie or a resize, it stays for the next race.
- `w`, `s` and `e` each wax, soap or wipe one patch, for a dab. One that changes nothing is free.
  `u` takes nothing back until you're in free play again.
- Your sister cheats too. Once in a race, when your drop is two rows ahead, she waxes hers.

## What's proved
A tick is one step of the ride, a twentieth of a second. A mark is your ★ or your sister's ◆.

- **Moving.** A drop slides only when its weight and the wind together beat the grip of the spot
  that it's on. The wind is that of the car's own speed, and there's none when it's parked. Bare
  glass, wax and soap each have one grip when dry and one when soaked, and dirt adds some. The
  figures for wind and grip, and the grip of glass that's partly wet, are only tested.
- **Where it goes.** A sliding drop goes one cell, and a raindrop lands where it falls. There it
  joins the drops in sight that it touches, one after another until it touches no more, and each
  time the larger keeps its place and its number. No other drop changes. Which way a drop heads and
  how soon it goes is only tested.
- **Out of sight.** A drop that a smaller screen has left beyond the edge doesn't slide, swallow
  another or get swallowed. The glass there has the grip of bare, dry glass, whatever is on it. That
  drops then run just as they would with nothing there, that the edges follow the screen's size, and
  that no key moves them, are only tested.
- **Volumes.** A merger adds the two volumes exactly. A trail comes out of the drop that made it,
  and only tops up the spot that it left. All the rain that has fallen is in a drop, in a trail, run
  off or dried.
- **Marks.** A merged drop is marked if either of its parts was, and only then, so a mark passes
  only between drops that touch. No two drops on the glass have the same mark. Apart from a new bet,
  every raindrop that was in a marked drop stays in it, on the glass or as a finisher.
- **Trees.** Every raindrop goes into just one tree, and stays in one until it leaves the glass in a
  finisher's. At every branch, a drop's volume is what it fell as, plus what it absorbed, minus its
  trail. Every finisher gets a tree, and none is forgotten until there are 500. Which one is
  forgotten then is only tested.
- **The bet.** The first marked drop off the glass decides a bet that's on, however many others
  finish with it. Two in one tick tie, and the result is counted once. Which two drops a bet picks
  in free play is only tested.
- **Sweets.** In a match, yours, hers and the pot add up to 20, and none is negative. Sweets leave
  the pot only as a race is won, and all of them go to its winner, once. A bet takes the stake from
  you both, or as much as the poorer has. A refused bet moves no sweet or mark, and an undecided one
  can't be replaced. Your drop is one that clings in the top third, and she gets another that clings
  too. That yours is the nearest to your finger, which one she gets, and that a bet goes ahead
  whenever it can, are only tested.
- **Dabs.** You each start with five, and none is given back. In a match, wax and soap change only
  when one of you pays one dab for one patch, under your finger or on her drop, and a dab that
  changes no cell is free. Your sister tries to cheat just once in a race, the first time that a
  tick leaves it undecided with your drop two or more rows below hers. If she has a dab, the patch
  around her drop is then all wax.
- **A match's start and end.** It starts even, on clean glass, with no bet on, and moves no water.
  Its cleaning is one stroke, after any that your finger was making, and has just the cells that it
  changed, in sight or not. Whoever holds all 20 sweets has won. Until then it can't be left or
  restarted, but only given up, which loses it and scores nothing. The last card's count of races is
  only tested.
- **Resizing.** Any change in the glass's size calls off a bet that's on, and leaves the score
  alone. A bet that's over keeps its result until the next, and never scores again. While one is on,
  your drop is on the glass and neither marked drop is out of sight. That a bet survives a resize
  which keeps the glass's size, and that a called-off bet gets its starred tree, are only tested.
- **Waiting.** A tick changes nothing while the ride is paused, or behind the help card, the trees,
  or a match's question or last card. Only a tick slides a drop or dries a trail, and no rain falls
  behind a card, the question or the trees.
- **Taking back.** In free play, taking back a stroke gives each cell that it changed what it had
  before, in sight or not, and changes no other cell. The stroke before it is next, through the
  latest 20, and one that changed no cell doesn't count. Taking back lifts your finger without
  moving it, and leaves the water, the marks, the bet and the score alone. In a match it changes no
  cell.
- **Your track.** Your drop's path starts where you picked it, and has just the spots where it has
  lain since. That the trails there are drawn in gold is only tested.

The proofs stop at the state of the ride, and say nothing about the keys or the screen. They don't
rule out a panic: overflow, indexes and a few lookups are checked at run time.

## What's only tested
- The weather: where rain falls, how fast trails dry, how a drop steers, and that it's quicker on
  wax and wet tracks.
- What each key does. That includes which keys lift your finger, that `u` does nothing behind the
  help card or the trees, and that closing a card or the trees leaves the pause as it was.
- The seed and the passing lights.
- All that's drawn. Tests compare each cell of the glass, the sidebar's figures, the headline and
  each row of a tree with the state behind them. Others check what a short or narrow screen keeps,
  that every word of the help card can be scrolled to, and the hues that a terminal with 256 colors
  is sent. A match's figures on the screen are compared with a plain count, over generated play.
