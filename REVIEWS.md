# Reviews

## 2027-01-08, after releases were added
I found two bugs, both in the history's words for a command that accepts a release. I found no
wrong action, no lost press and no panic.

In the inputs, a digit is a direction on a keypad (5 is neutral, 2 is ↓, 3 is ↘, 6 is → and 4 is ←),
`P` means that punch is down, and `x9` is nine frames. The character faces right. A word that begins
with `*` is frozen, and one that begins with `!` permits nothing. Every other frame permits
everything. Jab is punch alone, fireball is a roll of 236 with punch, and uppercut is a roll of 623
with punch and priority 1. Fireball and uppercut accept a release, and all else is at its default.

### Bug 1: a release that lost to a jab is called "not permitted"
- **Input:** jab and fireball, with `5P *2P *3P *6 *5x9 5x20`. The player jabs, keeps punch down,
  and rolls and lets go during the hit-stop. The game permits fireball on every frame that it can.
- **Right answer:** "letting go of P was dropped for jab" and "no fireball: lost to jab". README.md
  promises those words to a player who jabs, keeps punch down and rolls, and NOTES.md says that near
  misses go by the buffer as freezes have stretched it. Fireball is permitted on frame 13, within
  the release's buffer. It comes out there if the jab didn't (`!5P *2P *3P *6 *5x9 5x20`).
- **What it did:** "letting go of P was dropped for jab" and "no fireball: not permitted". That
  tells the player that the jab can't be canceled, when they only had to press punch again.
- It also happens with no freeze, if they let go a frame before the jab's recovery ends:
  `5P !5Px9 !2P !3P !6 5x20`.

### Bug 2: a move that came out is also called a botched try at another
- **Input:** jab, fireball and uppercut, with `6x3 2x4 3x2 3Px10 3 5x20`. That's a clean uppercut,
  with punch held for ten frames.
- **Right answer:** "P gave uppercut" and no more, as when punch is held for eight. By NOTES.md, a
  missed step is named only if the player made more of that motion's steps than the motion for the
  action that came out has. They made three for the uppercut, and just two of the fireball's.
- **What it did:** it added "letting go of P was dropped for uppercut" and "no fireball: missed →".
- It also happens the other way around. With `!2x3 !3x2 !3Px4 6 !5x30`, a clean fireball comes out
  from the release, and the press gets "P was dropped for fireball" and "no uppercut: missed →".

### For the owner to decide
These follow README.md or NOTES.md, but could hurt a player. I saw each of them.
- **Letting go never cancels a move that the same press gave.** This is NOTES.md's open question.
  Bug 1's input gives only a jab, and a fireball can't be canceled into a super that way either.
- **The history can be silent about that.** `2 3 6P 5Px60 2P 3P 6 5x20` gives one fireball, and no
  line says why the second, correct roll gave nothing.
- **Or its advice can't help.** `5Px21 5x2 2 3 6 5x20` says "no fireball: pressed 2 frames too
  early", but letting go later gives no fireball either, since the press gave a jab.
- **Mashing in one freeze gives two moves if punch was already down.**
  `!5Px20 *2P *3P *6 *6P *6 *5x5 5x20` gives fireballs on 30 and 31, if the game permits the second.
  Letting go and pressing again also gives two charge moves from one charge: `!4Px45 6 6P 6 5x20`.
- **Turning around finishes a charge move.** Hold back for 45 frames, turn, and punch with the stick
  unmoved, and the charge move comes out.
- **A missed turning point isn't explained,** though rule 8 promises a missed step's name. For a
  roll of 2141236 with a window of 30, `2 1 1 2 3 6P` says only "P gave jab".

### What I tried
- About 25 scripted games, through a caller that isn't committed: releases with hit-stop, recovery,
  mashing, charges and overlapping motions, a turn, and a delay that holds a jab back.
- The project's random checks on more seeds, mostly with both freezes and releases: 20,000 games for
  the history, and 3,000 against the model. All passed, so they don't catch the two bugs.
- An hour of mashing with 120 commands, a ten-minute freeze, no commands, and an allowance, a history
  and a near-miss margin of 2^56. A short history gave the same actions and explanations as a long
  one. An hour's history took 2.4 s. The slowest `update` took 1.5 ms, or 20 ms after a minute of
  mashing in a freeze with a minute's allowance.
- The stick around a full circle both ways and at its corners, dead zones of 0 and 100 percent and
  one that's off center, and huge, tiny and infinite floats.
