// Compares the controller with a plain model, which forgets nothing and has no buffer: it looks
// through the whole game on every frame.
import motions { Choice, Controller, Motion, Pad, Press, Settings, Trigger }
import ./plain_motion
import ./random_game { Frame, Game, Move }

fn is_pressed(frames: [Frame], trigger: Trigger<Int>, at: Int) -> Bool {
  before = frames.get(at - 1)
  match trigger {
    :button(button) =>
      frames[at].buttons.has(button) and not (before?.buttons.has(button) else false)
    :movement => frames[at].reading().pad != (before?.reading().pad else Pad {})
  }
}

// The presses that a command would use on the last frame, if the last of them is at `last`.
fn presses_for(command: Move, frames: [Frame], used: [Press<Int>], last: Int) -> List<Press<Int>>? {
  now = frames.size - 1
  if now < last + command.delay { return none }
  var triggers = command.buttons.map(button => Trigger<Int>.button(button))
  var presses = List<Press<Int>>()
  if triggers.is_empty() { triggers.push(:movement) }
  for trigger in triggers {
    var latest: Press<Int>? = none
    for frame in max(0, max(last - command.spread, now - command.buffer))..last + 1 {
      press = Press { trigger, frame }
      if is_pressed(frames, trigger, frame) and not used.has(press) { latest = press }
    }

    presses.push(try latest)
  }

  if presses.any(press => press.frame == last) and has_motion(command, frames, last) {
    presses
  } else {
    none
  }
}

fn has_motion(command: Move, frames: [Frame], press: Int) -> Bool {
  held = frames.map(frame => frame.direction)
  if not command.buttons.is_empty() { return plain_motion.is_made(command.motion, held, press) }
  exact = Motion { ..command.motion, early: 0, late: 0 }
  plain_motion.is_made(exact, held, press)
    and (press == 0 or not plain_motion.is_made(exact, held, press - 1))
}

fn expected_choice(commands: [Move], frames: [Frame], used: [Press<Int>]) -> Choice<Int, Int>? {
  var matches = List<(List<Int>, Choice<Int, Int>)>()
  for index, command in commands {
    if not frames[frames.size - 1].permitted.has(command.action) { continue }
    for last in 0..frames.size {
      presses = presses_for(command, frames, used, last) else continue
      score: List<Int> = [
        command.priority,
        command.motion.steps.size,
        command.buttons.size,
        -last,
        -index,
      ]
      matches.push((score, Choice { action: command.action, command: index, presses }))
    }
  }

  matches.max_by(each => each.0)?.1
}

test "every frame's action agrees with the model" (seed: u32) {
  game = Game(seed)

  // With no history, the controller remembers as little as it can.
  settings = Settings { history_frames: 0 }
  var player = Controller<Int, Int>.new(game.commands, settings), used = List<Press<Int>>()
  for now, frame in game.frames {
    expected = expected_choice(game.commands, game.frames[..now + 1], used)
    expect player.update(frame.reading(), frame.facing, frame.permitted) == expected
    if expected is some(choice) { used.extend(choice.presses) }
  }
}

test "a game in a mirror has the same actions" (seed: u32) {
  game = Game(seed)
  var player = Controller<Int, Int>.new(game.commands)
  var twin = Controller<Int, Int>.new(game.commands)
  for frame in game.frames {
    image = frame.turned()
    expect player.update(frame.reading(), frame.facing, frame.permitted)
      == twin.update(image.reading(), image.facing, image.permitted)
  }
}
