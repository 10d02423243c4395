// A game's commands, and the choice among those that the buffered presses complete.
import ./input { Press, Trigger }
import ./motion { Frames, Motion, Timing }
import ./trail { Trail }

// One way to ask for an action. Several commands may share an action.
pub data Command<Button: Equal + Copy + Owned, Action: Equal + Copy + Owned> {
  action: Action,

  // The buttons to press together. With none, the movement that finishes the motion is the press.
  buttons: List<Button> = [],
  motion: Motion = Motion {},
  priority: Int = 0,

  // A press on frame f can trigger the action from frame f + delay to frame f + buffer. A delay
  // gives the player time to finish a better command, such as one with a second button.
  buffer: Frames = 5,
  delay: Frames = 0,

  // How far apart the first and the last of several buttons may go down.
  spread: Frames = 2,
}
  where delay <= buffer, "the delay can't outlast the buffer",
    not buttons.is_empty() or motion.steps.last() is some(:at(_) | :toward(_)),
    "a command needs a button, or a motion that ends with a movement"

internal fn Command.needs(self, trigger: Trigger<Button>) -> Bool {
  match trigger {
    :button(button) => @buttons.has(button)
    :movement => @buttons.is_empty()
  }
}

// Whether a press is one that this command needs, and is still within its buffer.
internal fn Command.can_use(self, press: Press<Button>, now: Size) -> Bool {
  @needs(press.trigger) and now - press.frame <= @buffer
}

// When the motion has to happen, if the last of the command's presses was on this frame.
internal fn Command.timing(self, press: Size) -> Timing {
  timing = @motion.timing(press)
  if @buttons.is_empty() {
    Timing { ..timing, finish_from: press, finish_by: press }
  } else {
    timing
  }
}

// Whether the motion is made in time. Without a button, moving within the last step doesn't make
// it again, or sliding from forward to its diagonal would repeat a dash.
internal fn Command.has_motion(self, trail: Trail, timing: Timing) -> Bool {
  @motion.is_made(trail, timing)
    and not (@buttons.is_empty() and @motion.is_made(trail, timing.a_frame_earlier()))
}

// Whether the command can be performed now, with `last` as the last of its presses.
internal fn Command.matches(
  self,
  last: Press<Button>,
  waiting: [Press<Button>],
  trail: Trail,
  now: Size,
) -> Bool {
  // A plain press matches on every frame from the end of its delay to the end of its buffer.
  claim if waiting.has(last)
      and last.trigger is :button(button)
      and @buttons == [button]
      and @motion.steps.is_empty() {
    result == (last.frame + @delay <= now <= last.frame + @buffer)
  }

  @can_use(last, now)
    and now - last.frame >= @delay
    and @buttons.all(
      button => waiting.any(
        press => press.trigger == :button(button) and @goes_with(press, last, now)
      )
    )
    and @has_motion(trail, @timing(last.frame))
}

fn Command.goes_with(self, press: Press<Button>, last: Press<Button>, now: Size) -> Bool {
  @can_use(press, now) and 0 <= last.frame - press.frame <= @spread
}

// How many frames back a match can look. The extra one is for `has_motion`.
internal fn Command.reach(self) -> Int { @buffer + @motion.window + 1 }

// Higher is better. `index` is the command's position in the list.
fn Command.rank(self, index: Size, last: Press<Button>) -> (Int, Int, Int, Int, Int) {
  (@priority, @motion.steps.size, @buttons.size, -last.frame, -index)
}

// An action to perform, the position of its command in the list, and the presses that it used up.
pub data Choice<Button: Equal + Copy + Owned, Action: Equal + Copy + Owned> {
  action: Action,
  command: Size,
  presses: List<Press<Button>>,
}

// Picks the best permitted command that matches.
pub fn choose<Button: Equal + Copy + Owned, Action: Equal + Copy + Owned>(
  commands: [Command<Button, Action>],
  permitted: [Action],
  waiting: [Press<Button>],
  trail: Trail,
  now: Size,
) -> Choice<Button, Action>? {
  claim every command in commands {
    if is_candidate(command, permitted, waiting, trail, now) {
      result is some(choice)
        and choice.command < commands.size
        and not beats(command, commands[choice.command])
    }
  }

  claim if result is some(choice) {
    commands.get(choice.command) is some(command)
      and command.action == choice.action
      and is_candidate(command, permitted, waiting, trail, now)
      and is_paid_for(command, choice.presses, now)
      and every press in choice.presses { waiting.has(press) }
  }

  var best: (Size, Press<Button>)? = none
  for at, last in waiting {
    invariant every press in waiting[..at] {
      every command in commands {
        if permitted.has(command.action) and command.matches(press, waiting, trail, now) {
          best is some((leader, _))
            and leader < commands.size
            and not beats(command, commands[leader])
        }
      }
    }

    spec earlier = best
    for index, command in commands {
      invariant if earlier is some((former, _)) {
        best is some((leader, _))
          and leader < commands.size
          and not beats(commands[former], commands[leader])
      }

      invariant every other in commands[..index] {
        if permitted.has(other.action) and other.matches(last, waiting, trail, now) {
          best is some((leader, _))
            and leader < commands.size
            and not beats(other, commands[leader])
        }
      }

      if best is some((leader, press))
          and command.rank(index, last) <= commands[leader].rank(leader, press) {
        continue
      }

      if command.matches(last, waiting, trail, now) and permitted.has(command.action) {
        best = (index, last)
      }
    }
  }

  (index, last) = try best
  command = commands[index]
  Choice {
    action: command.action,
    command: index,
    presses: command.presses_with(last, waiting, now),
  }
}

// The latest press of each of the command's buttons, up to `last`.
fn Command.presses_with(
  self,
  last: Press<Button>,
  waiting: [Press<Button>],
  now: Size,
) -> List<Press<Button>> {
  require waiting.has(last) and @can_use(last, now)
  claim is_paid_for(self, result, now)
  claim every press in result { waiting.has(press) }

  if @buttons.is_empty() { return [last] }
  var presses = List<Press<Button>>()
  for button in @buttons {
    found =
      waiting.last_where(press => press.trigger == :button(button) and @goes_with(press, last, now))
    presses.push(found else panic("a command that matches has a press of each button"))
  }

  presses
}

pub spec fn is_candidate<Button: Equal + Copy + Owned, Action: Equal + Copy + Owned>(
  command: Command<Button, Action>,
  permitted: [Action],
  waiting: [Press<Button>],
  trail: Trail,
  now: Size,
) -> Bool {
  permitted.has(command.action)
    and any last in waiting { command.matches(last, waiting, trail, now) }
}

// Priority decides, and then the longer motion.
pub spec fn beats<Button: Equal + Copy + Owned, Action: Equal + Copy + Owned>(
  a: Command<Button, Action>,
  b: Command<Button, Action>,
) -> Bool {
  a.priority > b.priority
    or (a.priority == b.priority and a.motion.steps.size > b.motion.steps.size)
}

// There's a press for each of the command's buttons, and none of them has expired.
pub spec fn is_paid_for<Button: Equal + Copy + Owned, Action: Equal + Copy + Owned>(
  command: Command<Button, Action>,
  presses: [Press<Button>],
  now: Size,
) -> Bool {
  presses.size == max(command.buttons.size, 1)
    and (every at, button in command.buttons { presses[at].trigger == :button(button) })
    and every press in presses { now <= press.frame + command.buffer }
}
