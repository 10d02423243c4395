// A game's commands, and the choice among those that the buffered presses complete.
import ./command_rule {
  age_of, beats, ends_with, is_entered, is_in_buffer, is_in_delay, is_paid_for, is_pressed_for,
}
import ./input { Press, Trigger }
import ./motion { Frames, Motion, Timing }
import ./trail { Trail, counts_between }

// One way to ask for an action. Several commands may share an action.
pub data Command<Button: Equal + Copy + Owned, Action: Equal + Copy + Owned> {
  action: Action,

  // The buttons to press together. With none, the movement that finishes the motion is the press.
  // They have to differ, or one press would count as two and outrank a command that lists it once.
  buttons: List<Button> = [],
  motion: Motion = Motion {},
  priority: Int = 0,

  // A press on frame f can trigger the action from frame f + delay to frame f + buffer. A delay
  // gives the player time to finish a better command, such as one with a second button. Lesser
  // commands are held back meanwhile.
  buffer: Frames = 5,
  delay: Frames = 0,

  // How far apart the first and the last of several buttons may go down.
  spread: Frames = 2,

  // How many frozen frames a press can wait through before they count against its buffer.
  freeze_allowance: Frames = 60,

  // Whether letting go of the button can take the place of pressing it.
  accepts_release: Bool = false,
}
  where delay <= buffer, "the delay can't outlast the buffer",
    not buttons.is_empty() or motion.steps.last() is some(:at(_) | :toward(_)),
    "a command needs a button, or a motion that ends with a movement",
    every at, button in buttons { not buttons[..at].has(button) },
    "a command can't list a button twice",
    not accepts_release or buttons.size == 1,
    "only a command with exactly one button can accept a release"

internal fn Command.needs(self, trigger: Trigger<Button>) -> Bool {
  match trigger {
    :button(button) => @buttons.has(button)
    :movement => @buttons.is_empty()
    :release(button, _) => @accepts_release and @buttons.has(button)
  }
}

// Whether a press is one that this command needs, and is still within its buffer. This runs for
// each pair of a press and a command, so it's inline, and only counts frozen frames when it has to.
internal inline fn Command.can_use(self, press: Press<Button>, trail: Trail, now: Size) -> Bool {
  require trail.start <= press.frame <= now
  claim result
    == (is_pressed_for(self, press.trigger) and is_in_buffer(self, press, trail.frozen, now))

  @needs(press.trigger)
    and (now - press.frame <= @buffer or @age(press.frame, trail, now) <= @buffer)
}

// How much of its buffer a press has used up by the frame `now`.
internal fn Command.age(self, pressed: Size, trail: Trail, now: Int) -> Int {
  require trail.start <= pressed <= now
  claim result == age_of(pressed, @freeze_allowance, trail.frozen, now)

  now - pressed - min(trail.frozen_in(pressed, now), @freeze_allowance)
}

// The last frame on which a press can be used, with a buffer that's `extra` frames longer. If that
// frame is still to come, another freeze may put it off.
internal fn Command.expiry(self, pressed: Size, trail: Trail, extra: Frames = 0) -> Int {
  require trail.start <= pressed
  claim 0 <= result - pressed - @buffer - extra <= @freeze_allowance
  claim every now in pressed..result + 2 {
    (age_of(pressed, @freeze_allowance, trail.frozen, now) <= @buffer + extra) == (now <= result)
  }

  buffer = @buffer + extra
  var last = pressed + buffer
  prove every now in pressed..last + 1 {
    age_of(pressed, @freeze_allowance, trail.frozen, now) <= buffer
  }

  while @age(pressed, trail, last + 1) <= buffer {
    decreases pressed + buffer + @freeze_allowance - last

    last += 1
  }

  last
}

// When the motion has to happen, if the last of the command's presses was on this frame.
internal fn Command.timing(self, press: Size) -> Timing {
  timing = @motion.timing(press)
  if @buttons.is_empty() {
    Timing { ..timing, finish_from: press, finish_by: press }
  } else {
    timing
  }
}

// Whether the motion is made in time. Without a button, moving within the last step doesn't make
// it again, or sliding from forward to its diagonal would repeat a dash.
internal fn Command.has_motion(self, trail: Trail, timing: Timing) -> Bool {
  @motion.is_made(trail, timing)
    and not (@buttons.is_empty() and @motion.is_made(trail, timing.earlier_by(1)))
}

// Whether the command has been entered, with `last` as the last of its presses. Its delay needn't
// be over.
internal fn Command.matches(
  self,
  last: Press<Button>,
  waiting: [Press<Button>],
  trail: Trail,
  now: Size,
) -> Bool {
  proved require waiting.has(last) and are_on_trail(waiting, trail, now)
  claim if @is_remembered(trail, now) {
    result == ends_with(self, last, waiting, trail.all, trail.frozen, now)
  }

  claim if result and last.trigger is not :release(_, _) {
    every button in @buttons {
      any press in waiting {
        press.trigger == :button(button) and @goes_with(press, last, trail, now)
      }
    }
  }

  // A plain press matches on every frame until the end of its buffer.
  claim if last.trigger is :button(button) and @buttons == [button] and @motion.steps.is_empty() {
    result == is_in_buffer(self, last, trail.frozen, now)
  }

  proof counts_between(trail.frozen, trail.start, last.frame)
  prove any press in waiting { press.trigger == last.trigger and press.frame == last.frame }
  @can_use(last, trail, now)
    and @buttons.all(
      button => last.origin().trigger == :button(button)
        or waiting.any(
          press => press.trigger == :button(button) and @goes_with(press, last, trail, now)
        )
    )
    and @has_motion(trail, @timing(last.frame))
}

fn Command.goes_with(
  self,
  press: Press<Button>,
  last: Press<Button>,
  trail: Trail,
  now: Size,
) -> Bool {
  @can_use(press, trail, now) and 0 <= last.frame - press.frame <= @spread
}

// How many frames back a match can look, apart from freezes. The extra one is for `has_motion`.
internal fn Command.reach(self) -> Int { @buffer + @motion.window + 1 }

// Higher is better. `index` is the command's position in the list.
fn Command.rank(self, index: Size, last: Press<Button>) -> (Int, Int, Int, Int, Int) {
  (@priority, @motion.steps.size, @buttons.size, -last.frame, -index)
}

// An action to perform, the position of its command in the list, and the presses that it used up.
pub data Choice<Button: Equal + Copy + Owned, Action: Equal + Copy + Owned> {
  action: Action,
  command: Size,
  presses: List<Press<Button>>,
}

// With `wait_for`, the best command's delay isn't over, so nothing comes out.
pub type Decision<Button: Equal + Copy + Owned, Action: Equal + Copy + Owned> =
  | perform(Choice<Button, Action>)
  | wait_for(Action)
  | nothing

// Picks the best permitted command that matches.
pub fn choose<Button: Equal + Copy + Owned, Action: Equal + Copy + Owned>(
  commands: [Command<Button, Action>],
  permitted: [Action],
  waiting: [Press<Button>],
  trail: Trail,
  now: Size,
) -> Decision<Button, Action> {
  proved require are_on_trail(waiting, trail, now)
  claim never panics
  spec is_exact = every command in commands { command.is_remembered(trail, now) }
  claim every command in commands {
    if is_exact
        and permitted.has(command.action)
        and is_entered(command, waiting, trail.all, trail.frozen, now) {
      if result is :perform(choice) {
        choice.command < commands.size and not beats(command, commands[choice.command])
      } else {
        any other in commands {
          permitted.has(other.action)
            and is_in_delay(other, waiting, trail.all, trail.frozen, now)
            and not beats(command, other)
        }
      }
    }
  }

  claim if result is :perform(choice) {
    commands.get(choice.command) is some(command)
      and command.action == choice.action
      and permitted.has(choice.action)
      and is_paid_for(command, choice.presses, trail.frozen, now)
      and every press in choice.presses {
        waiting.has(press) and press.frame + command.delay <= now
      }
  }

  claim if is_exact and is_oldest_first(waiting) and result is :perform(choice) {
    commands.get(choice.command) is some(command)
      and is_entered(command, choice.presses, trail.all, trail.frozen, now)
  }

  var best: (Size, Press<Button>)? = none
  for at, last in waiting {
    invariant if best is some((leader, press)) {
      leader < commands.size
        and waiting.has(press)
        and permitted.has(commands[leader].action)
        and commands[leader].matches(press, waiting, trail, now)
    }

    invariant every press in waiting[..at] {
      every command in commands {
        if is_exact
            and permitted.has(command.action)
            and ends_with(command, press, waiting, trail.all, trail.frozen, now) {
          best is some((leader, _))
            and leader < commands.size
            and not beats(command, commands[leader])
        }
      }
    }

    spec earlier = best
    for index, command in commands {
      invariant if earlier is some((former, _)) {
        best is some((leader, _))
          and leader < commands.size
          and not beats(commands[former], commands[leader])
      }

      invariant every other in commands[..index] {
        if is_exact
            and permitted.has(other.action)
            and ends_with(other, last, waiting, trail.all, trail.frozen, now) {
          best is some((leader, _))
            and leader < commands.size
            and not beats(other, commands[leader])
        }
      }

      if best is some((leader, press))
          and command.rank(index, last) <= commands[leader].rank(leader, press) {
        continue
      }

      if command.matches(last, waiting, trail, now) and permitted.has(command.action) {
        best = (index, last)
      }
    }
  }

  (index, last) = best else return :nothing
  command = commands[index]
  if now - last.frame < command.delay { return :wait_for(command.action) }
  presses = command.presses_with(last, waiting, trail, now)
  :perform(Choice { action: command.action, command: index, presses })
}

// The latest press of each of the command's buttons, up to `last`.
fn Command.presses_with(
  self,
  last: Press<Button>,
  waiting: [Press<Button>],
  trail: Trail,
  now: Size,
) -> List<Press<Button>> {
  proved require are_on_trail(waiting, trail, now)
  proved require waiting.has(last) and @can_use(last, trail, now)
  proved require last.trigger is :release(_, _) or every button in @buttons {
    any press in waiting {
      press.trigger == :button(button) and @goes_with(press, last, trail, now)
    }
  }

  claim never panics
  claim is_paid_for(self, result, trail.frozen, now)
  claim every press in result { waiting.has(press) and @goes_with(press, last, trail, now) }
  claim if is_oldest_first(waiting) { result.has(last) }

  if last.trigger is :movement | :release(_, _) { return [last] }
  var presses = List<Press<Button>>()
  for at, button in @buttons {
    invariant if is_oldest_first(waiting)
        and last.trigger is :button(own)
        and @buttons[..at].has(own) {
      presses.has(last)
    }

    found = waiting.last_where(
      press => press.trigger == :button(button) and @goes_with(press, last, trail, now)
    )
    prove if is_oldest_first(waiting) and last.trigger == :button(button) { found == last }
    presses.push(found else panic("a command that matches has a press of each button"))
  }

  presses
}

// Whether the trail goes back to the frame before the earliest that a match could start on.
internal spec fn Command.is_remembered(self, trail: Trail, now: Size) -> Bool {
  trail.start == 0
    or age_of(trail.start, @freeze_allowance, trail.frozen, now) > @buffer + @motion.window
}

pub spec fn are_on_trail<Button: Equal + Copy + Owned>(
  presses: [Press<Button>],
  trail: Trail,
  now: Size,
) -> Bool {
  every press in presses { trail.start <= press.frame <= now }
}

pub spec fn is_oldest_first<Button: Equal + Copy + Owned>(presses: [Press<Button>]) -> Bool {
  every at, press in presses {
    every earlier in 0..at { presses[earlier].frame <= press.frame }
  }
}
