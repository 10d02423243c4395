// What a player is promised about charges, and why it follows from the rule for commands. Only
// claims use this.
import ./command { Command }
import ./command_rule { ends_with, is_entered, trial }
import ./direction { Direction }
import ./input { Press }
import ./motion { Motion }
import ./motion_rule { Trial, is_met, start_of, takes }
import ./trail { was_held }

// If the step at `index` is a charge, all of its frames had been held by some frame from `earliest`
// on, and the motion went on after that.
pub spec fn is_charged(motion: Motion, index: Int, all: [Direction], earliest: Int) -> Bool {
  some(:charge(direction, frames)) = motion.steps.get(index) else return true
  any frame in earliest..all.size {
    was_held(all, direction, frames, frame) and goes_on(motion, index, all, frame)
  }
}

// Unless this is the last step, the stick was later at the next one that wasn't skipped.
spec fn goes_on(motion: Motion, index: Int, all: [Direction], frame: Int) -> Bool {
  index == motion.steps.size - 1 or any next in index + 1..index + 2 + motion.skips {
    any later in frame + 1..all.size { is_at(motion, next, all, later) }
  }
}

spec fn is_at(motion: Motion, index: Int, all: [Direction], frame: Int) -> Bool {
  motion.steps.get(index) is some(step) and all.get(frame) is some(held) and takes(step, held)
}

pub proof fn entering_needs_charges<Button: Equal + Copy + Owned, Action: Equal + Copy + Owned>(
  command: Command<Button, Action>,
  presses: [Press<Button>],
  all: [Direction],
  frozen: [Bool],
  now: Size,
) {
  require is_entered(command, presses, all, frozen, now)

  spec motion = command.motion
  claim any press in presses {
    every index in 0..motion.steps.size {
      is_charged(motion, index, all, press.frame - motion.window)
    }
  }

  if presses.first_where(press => ends_with(command, press, presses, all, frozen, now))
      is some(last) {
    spec (late, early) = if command.buttons.size > 0 { (motion.late, motion.early) } else { (0, 0) }
    prove every index in 0..motion.steps.size {
      is_charged(motion, index, all, last.frame - motion.window)
    } by {
      making_needs_charge(trial(motion, all, last.frame, late, early), index)
    }
  }
}

proof fn making_needs_charge(made: Trial, index: Int) {
  require made.is_made() and 0 <= index < made.motion.steps.size
  claim is_charged(made.motion, index, made.all, made.timing.start_from)

  spec last = made.motion.steps.size - 1
  spec final = made.motion.steps[last]
  prove every frame in made.timing.finish_from..made.timing.finish_by + 1 {
    if is_met(final, made.all, frame)
        and made.is_in_time(frame)
        and made.leads_up(last, made.motion.skips, start_of(final, made.all, frame)) {
      is_charged(made.motion, index, made.all, made.timing.start_from)
    }
  } by {
    if index < last {
      leading_up_needs_charge(
        made,
        index,
        last,
        made.motion.skips,
        start_of(final, made.all, frame),
        last,
        frame,
      )
    }
  }
}

// `next` is the first step from `count` on that wasn't skipped, and it was met on the frame
// `later`.
proof fn leading_up_needs_charge(
  made: Trial,
  index: Int,
  count: Int,
  skips: Int,
  before: Int,
  next: Int,
  later: Int,
) {
  require 0 <= index < count <= next and made.leads_up(count, skips, before)
  require 0 <= skips <= made.motion.skips - (next - count)
  require is_at(made.motion, next, made.all, later) and before <= later
  decreases count
  claim is_charged(made.motion, index, made.all, made.timing.start_from)

  spec step = made.motion.steps[count - 1]
  if index < count - 1 {
    if skips > 0 and made.leads_up(count - 1, skips - 1, before) {
      leading_up_needs_charge(made, index, count - 1, skips - 1, before, next, later)
    }

    prove every frame in 0..before {
      if is_met(step, made.all, frame)
          and made.leads_up(count - 1, skips, start_of(step, made.all, frame)) {
        is_charged(made.motion, index, made.all, made.timing.start_from)
      }
    } by {
      leading_up_needs_charge(
        made,
        index,
        count - 1,
        skips,
        start_of(step, made.all, frame),
        count - 1,
        frame,
      )
    }
  }
}
