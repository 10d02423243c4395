# Notes

## Open questions about the spec
- **Whose buffer decides whether a throw lost to its punch's jab?** The ticket says "until its
  buffer runs out". I took that as the command's, which ends with its first press's, since it
  couldn't have come out any later. So a throw that's first permitted just after that, but within
  five frames of the kick, is still "not permitted".

## Rules that must always hold
1. One press of a button does at most one thing, however long I hold it. Letting go is part of that
   press, so a press that gave an action gives nothing when it's let go.
2. A press never comes out once its age is beyond its buffer, or before its delay is over, and a
   freeze never brings one back. Until its buffer runs out, it isn't lost, except to a clear or to
   rule 1 or 10.
3. I only get an action that the game permits. If my input fits several, I get the one with the
   highest priority, and among those the longest motion. I never get a lesser one just because the
   better one has a delay.
4. A charge counts only once I've held it for its full number of frames.
5. I'm never reported as holding left and right, or up and down, together.
6. A stick that rests inside its dead zone doesn't move my character.
7. My moves work the same whichever way I face.
8. If I miss just one step of a motion that I plainly tried, the history names that step, and not
   one that I made in its place.
9. Nothing comes out during a freeze, and freezes within a command's allowance cost my press none of
   its buffer.
10. However often I press a button during one freeze, those presses give at most one action.
11. Letting go of a button gives only a command that accepts a release, and never once its buffer
    has run out.
12. If none of a game's commands accepts a release, letting go adds nothing to its actions or to its
    history's text.
13. If a press was used before I finished a correct input, and the game permits that move within its
    buffer, I'm never told "not permitted".

## Other rules
- Each frame is mirrored by its own facing, even if the character turns in mid-motion.
- The longer motion is the one with more steps in its command. A charge is one step.
- An action uses up its presses, and not its motion or its charge, since a super has to be able to
  build on the special before it.
- A tie in priority and length goes to the command with more buttons, then to the older press, and
  then to the command that's listed first.
- An action leaves other presses in the buffer, and they can come out from the next frame on.
- The best command comes out as soon as its delay is over, without waiting for a better one that
  still lacks a button or a step. One that isn't permitted holds nothing back either.
- A command that can't outlast its own delay still holds others back, until its first press expires.
- A freeze is an unbroken run of frozen frames. Nothing is permitted on one, whatever the game lists.
- For a command, a press's age is the frames since the press, less the frozen ones or its freeze
  allowance, whichever is less. The press's own frame counts, and the present one doesn't. Charges,
  delays, spreads and a motion's allowances count every frame, and so does the history's length.
- An action that uses a press from a freeze drops that button's other waiting presses from the same
  freeze. All movements count as one button.
- Memory may grow during a freeze, until the longest freeze allowance is reached.
- A button that's down on frame 0 is pressed on that frame.
- A button is released on the first frame that it's up after being down. For a command that accepts
  it, a release is timed, ranked, cleared and explained as a press on that frame would be.
- An action that uses a press or its release drops the other, even a release that's still to come.
  A press that expired or was cleared did nothing, so its release still counts.
- For rule 10, a release belongs to the freeze in which its button went down, if any. So it's dropped
  along with its press, but letting go of an older press during a freeze isn't mashing.
- Each button of a command has to be within the buffer, but they needn't be down at the same time.
- The stick and the pad are combined before opposites are resolved. With `:up_wins`, left and right
  cancel. With `:last_wins` or `:first_wins`, opposites that go down on the same frame cancel.
- The stick enters a diagonal about 25 degrees from an axis, and leaves it at about 20.
- `Stick.from_floats` takes an axis beyond 1 as full tilt, and returns none for an infinity or a NaN.
- The direction has to change between two steps of a motion. One frame away starts a charge again.
- Turning around is never the press for a command that has no button.
- A near miss has just one thing wrong. A slip isn't reported if the action wasn't permitted during
  the buffer anyway, and a plain punch isn't reported when its press gave something else.
- A press is n frames too late if it would have made the motion n frames sooner. If only the window
  was overrun, the motion is too slow instead.
- For "too early", the other action's delay runs from the last of its own presses, and it's never
  counted as coming out before the press that's judged. `near_miss_frames` limits the number shown.
- A motion was plainly tried if the player made at least two of its steps, and more than the longest
  motion that they made for the action that came out. Neutral steps don't count, so walking isn't a
  missed dash, and skipping one counts against the try. A dropped press or release also needs more
  than the motion that gave the action has, however long before or after that one was made.
- A missed step is one beyond those that the motion forgives. If any of several would have done, the
  first is named. If the timing or a stray direction explains the miss too, that's given instead. A
  command with no button never misses its last step, since that's its press. In a strict motion, a
  step that's made out of order isn't called missed.
- A command with no button has no missed step if its whole motion was made, or if the only push
  that's lacking, beyond those that it forgives, could be its last. A push is a step that isn't
  neutral. That reading has to account for as many pushes as the other does, and a diagonal still
  counts for the step that names it. So a player who made every push can miss a neutral step.
- A position that fits two steps counts for the one that names it exactly, and the other is missed,
  unless the stick met that one elsewhere too. If only the other way of counting leaves just one
  step missed, the history goes by that.
- A missed turning point, such as the ← of ↓ ↙ ← ↙ ↓ ↘ →, counts as two steps, so it isn't explained.
- A dropped press counts as used by the action that it was dropped for, both in its own near misses
  and in those of another button that went with it. A dropped movement is shown only if it has one.
- A release is shown only if it gave an action or has a near miss. Being dropped takes no time from
  its motion, since letting go later wouldn't have helped.
- Each press is judged by itself, so the jab's punch in a clean cancel may be called too early for
  the fireball.
- Near misses go by the buffer as freezes have stretched it, even freezes after the press was used.
  It ran out n frames too soon if a buffer n frames longer would have lasted until the action was
  permitted.
- Buttons are n frames too far apart if the last had to come n frames sooner, to be within the spread
  and for the first to outlast the delay.
- If a command's buffer runs out while it's held back, it lost to the action that was holding it
  back, even if that never comes out. Otherwise it lost to the first action that came out in its
  place, or else to the last that held it back. It's never said to have lost to its own action.
- By rule 13, a correct input whose press was used early has no line until its action is permitted or
  its buffer runs out. That includes a release that's dropped just before its motion is finished.
- Clearing the buffer is never a near miss, even if it drops a correct input or one that's under
  way. If a command's buffer had already run out, that's still reported.
- A press's near misses can change over the next few frames. For example, "not permitted" becomes
  "the buffer ran out" once the action is permitted.
