# Reviews
Bugs 1 to 5 below have been fixed. The owner has decided to keep the other behaviors as they are.

## 2027-01-08, after releases were added
I found two bugs, both in the history's words for a command that accepts a release. I found no
wrong action, no lost press and no panic.

In the inputs, a digit is a direction on a keypad (5 is neutral, 2 is ↓, 3 is ↘, 6 is → and 4 is ←),
`P` means that punch is down, and `x9` is nine frames. The character faces right. A word that begins
with `*` is frozen, and one that begins with `!` permits nothing. Every other frame permits
everything. Jab is punch alone, fireball is a roll of 236 with punch, and uppercut is a roll of 623
with punch and priority 1. Fireball and uppercut accept a release, and all else is at its default.

### Bug 1: a release that lost to a jab is called "not permitted"
- **Input:** jab and fireball, with `5P *2P *3P *6 *5x9 5x20`. The player jabs, keeps punch down,
  and rolls and lets go during the hit-stop. The game permits fireball on every frame that it can.
- **Right answer:** "letting go of P was dropped for jab" and "no fireball: lost to jab". README.md
  promises those words to a player who jabs, keeps punch down and rolls, and NOTES.md says that near
  misses go by the buffer as freezes have stretched it. Fireball is permitted on frame 13, within
  the release's buffer. It comes out there if the jab didn't (`!5P *2P *3P *6 *5x9 5x20`).
- **What it did:** "letting go of P was dropped for jab" and "no fireball: not permitted". That
  tells the player that the jab can't be canceled, when they only had to press punch again.
- It also happens with no freeze, if they let go a frame before the jab's recovery ends:
  `5P !5Px9 !2P !3P !6 5x20`.

### Bug 2: a move that came out is also called a botched try at another
- **Input:** jab, fireball and uppercut, with `6x3 2x4 3x2 3Px10 3 5x20`. That's a clean uppercut,
  with punch held for ten frames.
- **Right answer:** "P gave uppercut" and no more, as when punch is held for eight. By NOTES.md, a
  missed step is named only if the player made more of that motion's steps than the motion for the
  action that came out has. They made three for the uppercut, and just two of the fireball's.
- **What it did:** it added "letting go of P was dropped for uppercut" and "no fireball: missed →".
- It also happens the other way around. With `!2x3 !3x2 !3Px4 6 !5x30`, a clean fireball comes out
  from the release, and the press gets "P was dropped for fireball" and "no uppercut: missed →".

### For the owner to decide
These follow README.md or NOTES.md, but could hurt a player. I saw each of them.
- **Letting go never cancels a move that the same press gave.** This is NOTES.md's open question.
  Bug 1's input gives only a jab, and a fireball can't be canceled into a super that way either.
- **The history can be silent about that.** `2 3 6P 5Px60 2P 3P 6 5x20` gives one fireball, and no
  line says why the second, correct roll gave nothing.
- **Or its advice can't help.** `5Px21 5x2 2 3 6 5x20` says "no fireball: pressed 2 frames too
  early", but letting go later gives no fireball either, since the press gave a jab.
- **Mashing in one freeze gives two moves if punch was already down.**
  `!5Px20 *2P *3P *6 *6P *6 *5x5 5x20` gives fireballs on 30 and 31, if the game permits the second.
  Letting go and pressing again also gives two charge moves from one charge: `!4Px45 6 6P 6 5x20`.
- **Turning around finishes a charge move.** Hold back for 45 frames, turn, and punch with the stick
  unmoved, and the charge move comes out.
- **A missed turning point isn't explained,** though rule 8 promises a missed step's name. For a
  roll of 2141236 with a window of 30, `2 1 1 2 3 6P` says only "P gave jab".

### What I tried
- About 25 scripted games, through a caller that isn't committed: releases with hit-stop, recovery,
  mashing, charges and overlapping motions, a turn, and a delay that holds a jab back.
- The project's random checks on more seeds, mostly with both freezes and releases: 20,000 games for
  the history, and 3,000 against the model. All passed, so they don't catch the two bugs.
- An hour of mashing with 120 commands, a ten-minute freeze, no commands, and an allowance, a history
  and a near-miss margin of 2^56. A short history gave the same actions and explanations as a long
  one. An hour's history took 2.4 s. The slowest `update` took 1.5 ms, or 20 ms after a minute of
  mashing in a freeze with a minute's allowance.
- The stick around a full circle both ways and at its corners, dead zones of 0 and 100 percent and
  one that's off center, and huge, tiny and infinite floats.

## 2027-01-08, a second look, away from releases
I found three more bugs, all in the history's near misses, and none needs a release. I found no
wrong action, no lost press and no panic. Bugs 1 and 2 are still there, and aren't only about
releases: see below.

Inputs are written as above, and `K` means that kick is down. Jab, fireball and uppercut are as
above, but no command accepts a release. Throw is punch and kick.

### Bug 3: the history names a step that the player made, and not the one that they missed
- **Input:** jab, and a fireball that may end on a diagonal, whose steps are
  `[:at(:down), :at(:down_forward), :toward(:forward)]`. Play `2x3 3x3 3P 5x20`, which stops short.
- **Right answer:** "no fireball: missed →", by rule 8. The player made ↓ and ↘, and going on to →
  gives the fireball (`2x3 3x3 6P`). The plain roll of 236 says that for the same input.
- **What it did:** "no fireball: missed ↘", under an entry that shows the stick at ↘.
- A roll back (`2 1 1P`, "missed ↙") and a half circle (`4 1 2 3P`, "missed ↘") do the same if their
  last step is a `:toward`.

### Bug 4: "pressed n frames too early" is too few if a jab comes out just after the press
- **Input:** jab and fireball, with `!2 !3P 3x3 6 5x20`. The player presses on the last frame of a
  recovery, four frames before the roll ends, and gets a jab on the next frame.
- **Right answer:** "no fireball: pressed 4 frames too early". README.md says that the number is by
  how many frames they missed, and the first press that works is four later (`!2 !3 3x3 6P`). It
  says 4 for the same hands with no recovery. Counting from the `early` allowance would give 2.
- **What it did:** "no fireball: pressed 3 frames too early". A player who then presses three frames
  later (`!2 !3 3x2 3P 6 5x20`) gets a jab again, and "pressed 1 frame too early".
- It also happens at the end of hit-stop: `5P *5x8 *2x2 *3 *3P 3x3 6 5x20`. In random tries around a
  recovery or a freeze, following this advice was still too early about one time in ten.

### Bug 5: a clean input of a command with no button is also told that it missed a step
- **Input:** just a run, which has no button and is a roll of 65656 with a window of 20. Play three
  clean taps: `5x5 6x2 5x2 6x2 5x2 6x2 5x20`.
- **Right answer:** "the movement gave run" and no more. No step was missed. At the second tap, the
  motion is only under way, and by NOTES.md a command with no button never misses its last step.
- **What it did:** the run came out, but the second tap has "the movement expired" and
  "no run: missed →".
- Bug 3's motion with no button does it too. A clean `2x3 3x3 6x3 5x20` gives the action, and the ↘
  entry says "missed ↘".

### Bugs 1 and 2 in games with no releases
Mending these changes the history's text for such games, which the ticket on releases kept the same.
- **Bug 1:** jab and throw, with `5P *5PK *5x10 5x20`, says "no throw: not permitted", though the
  game permits a throw on every frame that it can. It should be "lost to jab", as it is for
  `5P 5PK 5x20`. The throw comes out if the jab didn't (`!5P *5PK *5x10 5x20`).
- **Bug 2:** jab, fireball and uppercut, with `*6x3 *2x4 *3x2 *3P *3x9 *3P 5x20`. A clean uppercut
  comes out, and the mashed second press gets "no fireball: missed →".

### For the owner to decide
These can be read as following README.md or NOTES.md, but could mislead a player. I saw each of them.
- **A jab's recovery hides why a throw failed.** With a delay of 2 on jab, `5Px3 5PK 5x20` says "no
  throw: buttons 1 frame too far apart". If the jab has a recovery, as in most games, nothing is
  said of the throw: `5Px3 !5PK !5x11 5x20`. The jab that the slip caused is why it isn't permitted.
- **A roll that's very slow is said to have missed its first step.** `2x5 3x24 6P 5x20` says "10
  frames too slow", and `2x5 3x25 6P 5x20` says "missed ↓", though the history shows the ↓. With
  `near_miss_frames: 0`, a roll that's one frame too slow gets that.
- **"Too early" can be said of a roll that's too slow for any press.** `2 3x14 3P 3x3 6 5x20` says
  "pressed 4 frames too early", but a press four frames later is outside the window.

### What I tried
All of it went through programs that aren't committed, and that got the package by `stet add`.
- About 60 scripted games: `:toward` steps, supers, charge supers, commands with no button, throws
  and other commands with two buttons, delays, recovery, hit-stop and a clear.
- 30,000 random tries at six motions. Wherever the history said too early or too late, I moved the
  press by that much and played again. The number for "too late" always made the motion.
- The ticket's promise that other games are unchanged: 600 random games of 1,500 frames gave the same
  actions and history text as the last commit before releases, reading the history every 37 frames.
- 300 such games with releases gave the same actions and recent entries with a history of 40 frames
  as with one of 400.
- README.md's three examples print what it shows. Text for buttons, actions that hold values, two
  players in a list, and going back to a saved copy while a button is held all worked.
