# motions
This is a Stet package for fighting games, and for any other game whose moves are entered with a stick and buttons. You list your moves, and on each frame you pass in what the player is holding and which actions you permit. It returns the action to perform, if there is one.

It forgives a player who presses a button slightly early, by keeping the press in a *buffer* until your game is ready for it. It also keeps a history that tells the player why a move didn't come out, which a training mode can show.

## Start
Make a project, and add this package to it:

```sh
stet new game tool empty
cd game
stet add PATH/TO/THIS/FOLDER games/motions
```

Keep one `Controller` for each player, and call its `update` once on every frame, even when nothing is permitted. In this program, the player rolls the stick from down to forward and punches, two frames before the character is free to act. Put it in src/main.stet, and run it with `stet run src/main.stet`.

```stet
import games/motions { Command, Controller, Motion, Pad, Reading }

type Button = punch | kick
type Action = jab | fireball

fn main() {
  quarter_circle = Motion.roll([:down, :down_forward, :forward])
  var controller = Controller<Button, Action>.new([
    Command { action: :jab, buttons: [:punch] },
    Command { action: :fireball, buttons: [:punch], motion: quarter_circle },
  ])

  readings: List<Reading<Button>> = [
    Reading { pad: Pad { down: true } },
    Reading { pad: Pad { down: true, left: true } },
    Reading { pad: Pad { left: true }, buttons: [:punch] },
    Reading {},
    Reading {},
  ]

  // The character faces left, and is busy until frame 4.
  for frame, reading in readings {
    permitted: List<Action> = if frame < 4 { [] } else { [:jab, :fireball] }
    if controller.update(reading, :left, permitted) is some(choice) {
      Console.print("frame {frame}: {choice.action}")
    }
  }

  for entry in controller.history() { Console.print("{entry}") }
}
```
```
frame 4: fireball
  1 ↓
  1 ↘
  1 → punch
      punch gave fireball
  2 ·
```
The first line shows that the early press gave a fireball. The rest is the history. Each entry has a number of frames, a direction and the buttons that were down, and what became of each press is below it. In the history, → is always forward and · is neutral.

This folder also has a small training mode, which you can run with `stet run demo/main.stet`.

## Words that this page uses
- An **action** is one of your game's moves, and a **command** is one way to ask for it, with some buttons, a motion or both.
- A **motion** is a series of stick positions, which are its **steps**.
- A **charge** is a direction that's held for a number of frames in a row. A charge move needs one first, as in holding back for 45 frames and then pressing forward and punch.
- **Hit-stop** is the short pause in which a game freezes both fighters when a blow lands. A **freeze** is any unbroken run of such frames.
- A move's **recovery** is the time after it in which your game permits nothing else.
- A **near miss** is the history's reason why a press didn't give a command that it came close to.

## The controller
A game uses these calls.

| Call | What it does |
|-|-|
| `Controller.new(commands, settings)` | Starts at frame 0. The settings are optional. |
| `update(reading, facing, permitted)` | Advances a frame, and returns at most one action, with its command and the presses that it used. Add `is_frozen: true` for a frame of hit-stop. |
| `direction()` | The held direction as the character sees it, such as `:down_back`. |
| `screen_direction()` | The held direction as left, right, down and up on the screen. |
| `charge(:back)` | For how many frames in a row that direction or its diagonals have been held. |
| `clear_buffer()` | Drops the buffered presses, as when the character is hit. |
| `history()` | Recent inputs, oldest first, with each press's outcome and near misses. |

A `Reading` has an analog `stick`, a directional `pad` and all the `buttons` that are down. A button that's listed twice counts once, in the history too. The stick's axes are 16-bit, and `Stick.from_floats(x, y)` converts ones that run from -1 to 1. **Up is positive,** so negate y if your device has it the other way. A Controller is an ordinary value that reads no clock, so rollback can save and restore a copy.

You can pass these `Settings` to `new`.

| Setting | Default | Meaning |
|-|-|-|
| `dead_zone` | `radius: 25`, `margin: 5` | The stick is neutral within `radius` percent of its `center`, and has to go `margin` further to leave neutral. |
| `opposites` | `:cancel` | What opposite directions mean. The others are `:up_wins`, `:last_wins` and `:first_wins`. |
| `history_frames` | 300 | How far back the history goes. |
| `near_miss_frames` | 10 | By how much a command can be missed and still be explained. |

## Commands
A `Command` has these fields. Times are in frames, and the defaults suit 60 a second.

| Field | Default | Meaning |
|-|-|-|
| `action` | | What to return. Several commands may share one. |
| `buttons` | none | The buttons to press together. With none, finishing the motion is the press. |
| `motion` | none | What the stick has to do, as below. |
| `priority` | 0 | The highest wins, and then the motion with the most steps. |
| `buffer` | 5 | A press on frame f can be used up to and including frame f + 5, or later if there are freezes. |
| `delay` | 0 | How long the press waits first. Give a punch a delay of 2, and a kick can still join it for a throw. Meanwhile, only a better command can come out. Lesser ones are held back, even on other buttons, and their buffers keep running. |
| `spread` | 2 | How far apart several buttons may go down. |
| `freeze_allowance` | 60 | How many frozen frames a press can wait through before they count against its buffer. With 0 they all count, so a parry can't be entered ahead of time. |
| `accepts_release` | false | Whether letting go of the button can take the place of pressing it. The command has to have exactly one button. |

Build a command's motion in one of these ways.

| Motion | For |
|-|-|
| `Motion.roll([:down, :down_forward, :forward])` | quarter circles, half circles and the like |
| `Motion.charge(:back, 45, :forward)` | charge moves |
| `Motion.double_tap(:forward)` | dashes |
| `Motion.holding(:down)` | a direction and a button together |
| `Motion { steps: [:charge(:back, 45), :toward(:forward), :at(:back)] }` | anything else. `:toward` and `:charge` take diagonals too |

A motion's allowances say how exact the player has to be.

| Allowance | Default | Meaning |
|-|-|-|
| `window` | 15, or 10 from `charge` and `double_tap` | The time from the last frame at the first step to the press. |
| `late`, `early` | 8 and 2, or 0 from `holding` | How long after the stick leaves the last step, or before it gets there, the press may come. |
| `skips` | 0 | How many steps may be missed, other than the first, the last and charges. |
| `is_strict` | false, or true from `double_tap` | Whether a direction that's in no step spoils the motion. |

Change one with `Motion { ..quarter_circle, late: 4 }`.

## Hit-stop
While your fighters are frozen, go on calling `update`, with `is_frozen: true`. Nothing comes out on those frames, whatever you permit, and presses wait for the freeze to end. In this program, a jab hits, and the player enters a fireball during the hit-stop.

```stet
import games/motions { Command, Controller, Motion, Pad, Reading }

type Button = punch | kick
type Action = jab | fireball

fn main() {
  quarter_circle = Motion.roll([:down, :down_forward, :forward])
  var controller = Controller<Button, Action>.new([
    Command { action: :jab, buttons: [:punch] },
    Command { action: :fireball, buttons: [:punch], motion: quarter_circle },
  ])

  readings: List<Reading<Button>> = [
    Reading { buttons: [:punch] },
    Reading { pad: Pad { down: true } },
    Reading { pad: Pad { down: true, right: true } },
    Reading { pad: Pad { right: true }, buttons: [:punch] },
    Reading {},
    Reading { buttons: [:punch] },
  ]

  // The jab hits, which freezes frames 1 to 12.
  for frame in 0..15 {
    reading = readings.get(frame) else Reading {}
    is_frozen = 1 <= frame <= 12
    if controller.update(reading, :right, [:jab, :fireball], is_frozen) is some(choice) {
      Console.print("frame {frame}: {choice.action}")
    }
  }

  for entry in controller.history() { Console.print("{entry}") }
}
```
```
frame 0: jab
frame 13: fireball
  1 · punch
      punch gave jab
      no fireball: pressed 3 frames too early
  1 ↓ (frozen)
  1 ↘ (frozen)
  1 → punch (frozen)
      punch gave fireball
  1 · (frozen)
  1 · punch (frozen)
      punch was dropped for fireball
  7 · (frozen)
  2 ·
```
- **Buffers wait.** A command can use a press while its *age* is at most the `buffer`. That's the frames since the press, minus the frozen ones or the command's `freeze_allowance`, whichever is less. The allowance covers all of the freezes that one press waits through.
- **The player's hands don't freeze.** Charges, delays, spreads and a motion's allowances count every frame, and so do frame numbers and `history_frames`. A motion that was good at its press lasts as long as the press does.
- **Mashing gives one move.** A player may press a button many times during a freeze. When an action uses a press from a freeze, that button's other waiting presses from the same freeze are dropped. All movements count as one button.
- **The history** has `is_frozen` on each entry, and a dropped press has the outcome `:dropped(action, frame)`. Each press is judged by itself, which is why the jab's punch above counts as early for the fireball.

## Letting go of a button
With `accepts_release: true`, letting go of a command's button can take the place of pressing it, which arcade players call negative edge. Pressing still works. In this program, the player holds punch while they're knocked down, rolls the stick as they get up, and lets go.

```stet
import games/motions { Command, Controller, Motion, Pad, Reading }

type Button = punch | kick
type Action = jab | fireball

fn main() {
  quarter_circle = Motion.roll([:down, :down_forward, :forward])
  var controller = Controller<Button, Action>.new([
    Command { action: :jab, buttons: [:punch] },
    Command { action: :fireball, buttons: [:punch], motion: quarter_circle, accepts_release: true },
  ])

  var readings = List.filled(30, Reading<Button> { buttons: [:punch] })
  readings.push(Reading { pad: Pad { down: true }, buttons: [:punch] })
  readings.push(Reading { pad: Pad { down: true, right: true }, buttons: [:punch] })
  readings.push(Reading { pad: Pad { right: true } })

  for frame, reading in readings {
    permitted: List<Action> = if frame < 20 { [] } else { [:jab, :fireball] }
    choice = controller.update(reading, :right, permitted) else continue
    press = choice.presses[0]
    if press.trigger is :release(button, _) {
      Console.print("{choice.action}, from letting go of {button} on frame {press.frame}")
    }
  }

  for entry in controller.history() { Console.print("{entry}") }
}
```
```
fireball, from letting go of punch on frame 32
 30 · punch
      punch expired
      no jab: not permitted
  1 ↓ punch
  1 ↘ punch
  1 →
      letting go of punch gave fireball
```
- **A release is a `Press`** whose `frame` is the first on which the button was up. Its trigger is `:release(button, since)`, where `since` is the frame on which the button went down. The motion's allowances, the delay, the buffer and the freeze allowance are measured from the release. It competes as a press does, and `clear_buffer` drops it.
- **One press still gives one action.** An action that uses a press or its release drops the other. So a tap throws one fireball, and a punch that gave a jab gives nothing when it's let go. Nor does one that was dropped for mashing. A press that expired or was cleared can still be let go.
- **The history** shows a release only if it gave an action or has a near miss. A player who jabs, keeps punch down and rolls sees "letting go of punch was dropped for jab" and "no fireball: lost to jab".

## What to allow for in your game
- **Each frame is mirrored by its own facing.** A finished motion that's in the buffer survives a turn. But turning around while holding back counts as moving to forward, so a punch then gives a charge move with no movement of the stick. And a roll through a turn can fail.
- **The longer motion is the one with more steps in its command,** whether or not the player skipped any. A charge is one step, however long it is, so a quarter circle beats a charge move. Use `priority` to have it otherwise.
- **An action uses up its presses, and not its motion or its charge.** So a fireball's roll can be the first half of a super. But a second press within the window repeats a move, three taps give two dashes, and one charge can give two moves.
- **To keep one charge from giving two moves,** leave every move that uses it out of `permitted` for that move's `window` plus its `buffer`, once one has come out, counting only frames that aren't frozen. That's 15 of them with the defaults, which a move's recovery often covers. The window alone isn't enough, since a press near its end is buffered. Nor is hit-stop, since a press waits through it. A player who never lets go of the charged direction still has the charge.
- **A delay holds back lesser commands for as long as its own is permitted.** Their presses can expire meanwhile, so give them a buffer that's longer than the delay if they should follow it.
- **Give a command with several buttons a `buffer` of at least its `delay` plus its `spread`.** With less, its first press can expire before its delay is over. It holds others back until then, and never comes out.
- **Set a `freeze_allowance` by your longest hit-stop.** The controller remembers one more frame for each recent frozen one, up to the longest allowance. After that, its memory stays the same however long a freeze lasts. But an allowance of an hour would keep an hour's presses.

## Near misses
Each entry of the history has its presses as `attempts`, and each of those has `near_misses`. You can print them, or match on each one's `reason` to use your own words.

| Reason | What it means |
|-|-|
| `:short_charge(n)` | The charge was held for n frames too few. |
| `:too_slow(n)` | The motion took n frames longer than its window. |
| `:pressed_early(n)` | The press came n frames too early, before the motion was finished. |
| `:pressed_late(n)` | The press came n frames too long after the motion. |
| `:missed(step)` | The motion lacked this step. |
| `:stray_direction` | The stick went somewhere that spoiled a strict motion. |
| `:buttons_apart(n)` | The buttons went down n frames too far apart. |
| `:buffer_ran_out(n)` | The input was right, and a buffer n frames longer would have lasted until the action was permitted. |
| `:not_permitted` | The input was right, but the game didn't permit the action in time. |
| `:lost_to(action)` | The input was right, but this other action took its press, came out in its place or held it back. |

The first seven are *slips*, in which the input itself was wrong. All of the reasons go by the buffer as freezes have stretched it.

- **A missed step.** Where one position of the stick fits two steps, it counts for the one that names it exactly. So if a fireball may end on any forward diagonal, ↓ ↘ has missed →. A command with no button has no missed step where the only push of the stick that's lacking could be its last, as after two taps of three.
- **A press that another action took.** If that was before a correct input was finished, the command is `:lost_to` that action once it's permitted on any frame from its last press or release until its buffer runs out. It has no near miss meanwhile, and it's `:not_permitted` if the buffer runs out first. So is a command that wasn't permitted when another action took its finished input.
- **A dropped press or release** has the near misses that it would have if the action had used it. But it has a missed step only if the player made more steps than the motion that gave the action has.
- **Too early** is counted from the last frame that the command's allowances left for finishing the motion. But where another action used or dropped a press before the motion was finished, it's counted as if that action had come out as soon as its own delay allowed, and not when a recovery or a freeze let it. A dropped release is always counted the first way. The history can't know what your game would have done after a different press, so pressing that much later may still fail, or a smaller change may be enough.

The history has two limits that can mislead a player.
- **A step that's too old is called missed.** If a step is older than the motion's `window` and `near_miss_frames` together, it's called missed, though the history shows it. With the defaults, a fireball whose ↓ ended 25 frames before the punch is "10 frames too slow", and one that's a frame slower has "missed ↓".
- **A slip isn't explained if the move isn't permitted during its buffer.** That's so even when the slip caused the jab whose recovery is the reason. A player who presses a throw's buttons too far apart gets a jab, and if the jab's recovery outlasts the buffer, nothing is said about the throw.

Near misses are worked out only when you call `history`. With 120 commands and a player who mashes, that takes about 2 ms, and `update` takes about 5 µs, as bench/main.stet measures.

## What's proved
`stet prove` checks that the rules below hold for every input. The proofs are checked with Int and with the demo's variants for the buttons and the actions, which the package only compares and copies. They don't cover a value that isn't equal to itself, and a NaN as a button panics.

**Presses**
- A button is pressed only on the frame that it goes down. Every action uses up a press, and no two actions in a game share one.
- An action is one that you permitted. Each of its presses has waited out its command's delay, and is still within its buffer.
- `update` keeps a press in the buffer until an action uses it, an action drops it, or it has expired for every command. An action drops only the other end of a press or release that it used, and that button's other presses from the same freeze, with their releases.

**Releases**
- Letting go of a button gives only a command that accepts a release, and never once its buffer has run out.
- A press and its release give at most one action between them, however long the button is held.
- A release that some command accepts enters the buffer on the first frame that its button is up, unless an action has used or dropped its press. The rules here for a press in the buffer then hold for the release too.

**Freezes**
- Nothing comes out on a frozen frame.
- Freezes within a command's allowance cost a press none of its buffer. A press that's too old for a command stays too old, whatever freezes follow.
- However often a button goes down during one freeze, those presses and their releases give at most one action. So do all of that freeze's movements. A button that was already down when the freeze began can give one more, by being let go.

**Commands**
- An action comes out only if the player entered its command with the presses that it uses. That means all of its buttons within their spread, and its motion's steps in order within their allowances. This is proved over the whole game, so forgetting old frames never changes what counts as entered. The exact rule is in src/command_rule.stet and src/motion_rule.stet.
- If the presses in the buffer have entered any permitted commands, you get the best of them: the highest priority, and then the longest motion. You get nothing only if the frame is frozen, or a best one is waiting out its delay. Which of two equal commands you get or wait for, and which of several presses it uses, is only tested.
- A charge move comes out only if its direction, or a diagonal of it, was held for the full number of frames in a row. The motion's next steps came after those frames, and the press came no more than its `window` after them. `charge` gives the exact count.

**Directions**
- Opposite directions are never reported together, and the one that wins follows your `opposites` setting.
- While the stick is in the dead zone that you set, only a direction that's held on the pad is reported, and one that's held without its opposite always is. With nothing on the pad, a stick beyond the margin always gives a direction, and one within the margin neither leaves neutral nor returns to it. The angles at which it changes direction are only tested.
- Each frame's direction is mirrored by that frame's facing. Mirrored readings give a character who faces the other way the same directions and the same presses, as long as any dead zone `center` is mirrored too. That the two then get exactly the same actions is only tested.

**Panics**
- None of the Controller's calls panics, and `update` and `history` always end. The exceptions are running out of memory, and `update` after 2^56 frames. This doesn't cover printing the history.

## What's only tested
`stet test` checks the rest on examples and on random games, which can miss a rare case.

- **The history.** Nothing that it says is proved, including its near misses, its text and its silence on releases that no command accepts. Random games check that it shows what really happened, that each near miss is true, and that each close try gets one. Other random inputs check that the right step is called missed, that none is when none should be, and that a punch gives the move if it's put off by as much as it was too early.
- **The finer points of a choice.** Tests cover which of two equal commands comes out, which of several presses it uses, and that a mirrored game has exactly the same actions. Random games compare every frame's action with a slow, plain model, with and without freezes, releases and clears.
- **The stick.** Tests cover the angles at which it changes direction, and the values from `Stick.from_floats`. The random games compare every frame's direction with a model too, under each rule for opposites.
- **The defaults.** Tests cover each default in the tables above, and the motions that `Motion.roll` and the like build.
- **Memory.** Tests check that a long game or a long freeze needs no more than a short one.

## What's checked at run time
Building a Command panics in these cases:
- Its delay is longer than its buffer.
- It lists a button twice.
- It accepts a release, and doesn't have exactly one button.
- It has neither a button nor a motion that ends with `:at` or `:toward`.

Giving a negative number of frames, or a percent outside 0 to 100, panics too.
