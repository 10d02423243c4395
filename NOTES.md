# Notes

## Rules that must always hold
1. One press of a button gives at most one action, however long I hold it, and letting go is part of
   that press. All of my presses of one button during one freeze give at most one action too.
2. A press or a release never comes out before its delay is over, or once its age is beyond its
   buffer, and a freeze never brings one back. Until then, it's lost only to a clear or to rule 1.
3. I only get an action that the game permits. If my input fits several, I get the one with the
   highest priority, and among those the longest motion. I never get a lesser one just because the
   better one has a delay.
4. A charge counts only once I've held it for its full number of frames.
5. I'm never reported as holding left and right, or up and down, together.
6. A stick that rests inside its dead zone doesn't move my character.
7. My moves work the same whichever way I face.
8. If I miss just one step of a motion that I plainly tried, the history names that step, and not
   one that I made in its place.
9. Nothing comes out during a freeze, and freezes within a command's allowance cost my press none of
   its buffer.
10. Letting go of a button gives only a command that accepts a release. If none accepts it, the
    history doesn't mention it either.
11. If a press was used before I finished a correct input, and the game permits that move within its
    buffer, I'm never told "not permitted".

## Other rules
These are the ones that neither SPEC.md nor README.md gives.

### Reading the controller
- The stick and the pad are combined before opposites are resolved. With `:up_wins`, left and right
  cancel. With `:last_wins` or `:first_wins`, opposites that go down on the same frame cancel.
- The stick enters a diagonal about 25 degrees from an axis, and leaves it at about 20.
- `Stick.from_floats` takes an axis beyond 1 as full tilt, and returns none for an infinity or a NaN.
- A button that's down on frame 0 is pressed on that frame.
- Turning around is never the press for a command that has no button.

### Choosing an action
- The direction has to change between two steps of a motion.
- A command's buffer ends with that of its first press. Its buttons needn't be down at the same time.
- The frozen frames that are taken off a press's age include the press's own frame, and not the
  present one.
- A tie in priority and length goes to the command with more buttons, then to the older press, and
  then to the command that's listed first.
- The best command comes out as soon as its delay is over, without waiting for a better one that
  still lacks a button or a step.

### Explaining a near miss
- A near miss has just one thing wrong. A plain punch isn't reported when its press gave something
  else, and no command is reported when one of its presses gave that command's action.
- A release is explained as a press on its frame would be, except that being dropped takes no time
  from its motion. A dropped press also counts as used in the near misses of another button that
  went with it, and a dropped movement is shown only if it has a near miss.
- A press is n frames too late if it would have made the motion n frames sooner. If only the window
  was overrun, the motion is too slow instead.
- For "too early", the other action's delay runs from the last of its own presses, and it's never
  counted as coming out before the press that's judged. `near_miss_frames` limits the number shown.
- Buttons are n frames too far apart if the last had to come n frames sooner, to be within the spread
  and for the first to outlast the delay.
- A step is called missed if it's the only one lacking beyond those that the motion forgives, the
  motion was plainly tried, and neither the timing nor a stray direction explains the miss.
  - A plain try has at least two pushes, which are steps that aren't neutral, and more than the
    longest motion that the player made for the action that came out. Any skipped step counts against
    it. So walking isn't a missed dash.
  - If any of several steps would have done, the first is named. Where a position fits two steps,
    the one that doesn't name it isn't called missed if the stick met it elsewhere too, or if only
    the other way of counting leaves just one step missed.
  - A turning point, such as the ← of ↓ ↙ ← ↙ ↓ ↘ →, counts as two steps, so it isn't named. Nor is a
    step of a strict motion that's made out of order.
  - With no button, the last step is never named, and nothing is if the whole motion was made. The
    lacking push is taken for the last only if that accounts for as many pushes, with each diagonal
    counted as above. So a player who made every push can still miss a neutral step.
- If a command's buffer runs out while it's held back, it lost to the action that was holding it
  back, even if that never comes out. Otherwise it lost to the first action that came out in its
  place, or else to the last that held it back. It's never said to have lost to its own action.
- Rule 11 also covers a release that's dropped just before its motion is finished.
- Clearing the buffer is never a near miss, even if it drops a correct input or one that's under
  way. If a command's buffer had already run out, that's still reported.
- A press's near misses can change over the next few frames. For example, "not permitted" becomes
  "the buffer ran out" once the action is permitted. A freeze stretches the buffer that they go by
  even after the press was used.
