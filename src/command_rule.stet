// When a command counts as entered, and which of two is better. Only claims use this, and it shares
// no code with command.stet. `all` has the direction on every frame of the game, and `frozen` says
// which of those frames were frozen.
import ./command { Command }
import ./direction { Direction }
import ./input { Press, Trigger }
import ./motion { Frames, Motion, Timing }
import ./motion_rule { Trial }
import ./trail { are_frozen, count_frozen }

// Whether some of these presses, and the directions around the last of them, make up the command.
// Its delay needn't be over.
pub spec fn is_entered<Button: Equal + Copy + Owned, Action: Equal + Copy + Owned>(
  command: Command<Button, Action>,
  presses: [Press<Button>],
  all: [Direction],
  frozen: [Bool],
  now: Size,
) -> Bool {
  any last in presses { ends_with(command, last, presses, all, frozen, now) }
}

// Whether the command was entered so recently that its delay isn't over.
pub spec fn is_in_delay<Button: Equal + Copy + Owned, Action: Equal + Copy + Owned>(
  command: Command<Button, Action>,
  presses: [Press<Button>],
  all: [Direction],
  frozen: [Bool],
  now: Size,
) -> Bool {
  any last in presses {
    ends_with(command, last, presses, all, frozen, now) and now < last.frame + command.delay
  }
}

pub spec fn ends_with<Button: Equal + Copy + Owned, Action: Equal + Copy + Owned>(
  command: Command<Button, Action>,
  last: Press<Button>,
  presses: [Press<Button>],
  all: [Direction],
  frozen: [Bool],
  now: Size,
) -> Bool {
  is_pressed_for(command, last.trigger)
    and is_in_buffer(command, last, frozen, now)
    and (last.trigger is :release(_, _) or every button in command.buttons {
      any press in presses {
        press.trigger == :button(button)
          and last.frame - command.spread <= press.frame <= last.frame
          and is_in_buffer(command, press, frozen, now)
      }
    })
    and is_motion_made(command, all, last.frame)
}

pub spec fn is_in_buffer<Button: Equal + Copy + Owned, Action: Equal + Copy + Owned>(
  command: Command<Button, Action>,
  press: Press<Button>,
  frozen: [Bool],
  now: Int,
) -> Bool {
  age_of(press.frame, command.freeze_allowance, frozen, now) <= command.buffer
}

// The frames since a press, minus the frozen ones or the allowance, whichever is less.
pub spec fn age_of(pressed: Int, allowance: Int, frozen: [Bool], now: Int) -> Int {
  now - pressed - min(count_frozen(frozen, now) - count_frozen(frozen, pressed), allowance)
}

// A release is part of the press that put its button down.
pub spec fn origin_of<Button: Equal + Copy + Owned>(press: Press<Button>) -> Press<Button> {
  :release(button, since) = press.trigger else return press
  Press { trigger: :button(button), frame: since }
}

// Whether an action that uses one of two presses or releases drops the other, so that they give
// only one action between them.
pub spec fn is_dropped_with<Button: Equal + Copy + Owned>(
  a: Press<Button>,
  b: Press<Button>,
  frozen: [Bool],
) -> Bool {
  origin_of(a) == origin_of(b) or are_mashed(origin_of(a), origin_of(b), frozen)
}

// Whether two presses are of one button, or are both movements, and were made during one freeze.
pub spec fn are_mashed<Button: Equal + Copy + Owned>(
  a: Press<Button>,
  b: Press<Button>,
  frozen: [Bool],
) -> Bool {
  a.trigger == b.trigger and are_frozen(frozen, min(a.frame, b.frame), max(a.frame, b.frame) + 1)
}

pub spec fn is_pressed_for<Button: Equal + Copy + Owned, Action: Equal + Copy + Owned>(
  command: Command<Button, Action>,
  trigger: Trigger<Button>,
) -> Bool {
  match trigger {
    :button(button) => command.buttons.has(button)
    :movement => command.buttons == []
    :release(button, _) => command.accepts_release and command.buttons == [button]
  }
}

// Without a button, the motion has to end on the frame of the press, and not on the one before.
pub spec fn is_motion_made<Button: Equal + Copy + Owned, Action: Equal + Copy + Owned>(
  command: Command<Button, Action>,
  all: [Direction],
  press: Size,
) -> Bool {
  motion = command.motion
  if command.buttons.size > 0 {
    return trial(motion, all, press, motion.late, motion.early).is_made()
  }

  trial(motion, all, press, 0, 0).is_made() and not trial(motion, all, press - 1, 0, 0).is_made()
}

pub spec fn trial(
  motion: Motion,
  all: [Direction],
  press: Int,
  late: Frames,
  early: Frames,
) -> Trial {
  require -1 <= press <= 1 << 56

  timing = Timing {
    press,
    start_from: press - motion.window,
    finish_from: press - late,
    finish_by: press + early,
  }

  Trial { motion, timing, all }
}

// Priority decides, and then the longer motion.
pub spec fn beats<Button: Equal + Copy + Owned, Action: Equal + Copy + Owned>(
  a: Command<Button, Action>,
  b: Command<Button, Action>,
) -> Bool {
  a.priority > b.priority
    or (a.priority == b.priority and a.motion.steps.size > b.motion.steps.size)
}

// Each of the command's buttons has a press, or a release if it accepts that, and none has expired.
pub spec fn is_paid_for<Button: Equal + Copy + Owned, Action: Equal + Copy + Owned>(
  command: Command<Button, Action>,
  presses: [Press<Button>],
  frozen: [Bool],
  now: Size,
) -> Bool {
  presses.size == max(command.buttons.size, 1)
    and (every at, button in command.buttons { origin_of(presses[at]).trigger == :button(button) })
    and every press in presses {
      is_pressed_for(command, press.trigger) and is_in_buffer(command, press, frozen, now)
    }
}
