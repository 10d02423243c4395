// Checks the history of random games against what really happened in them.
import motions { Controller, Motion, NearMiss, Outcome, Press, Settings, Step }
import ./plain_motion
import ./random_game { Frame, Game, Move }

// The motion that would have been made if a miss by `frames` had been forgiven.
fn forgiving(motion: Motion, miss: NearMiss<Int>, frames: Int) -> Motion {
  match miss.reason {
    :too_slow(_) => Motion { ..motion, window: motion.window + frames }
    :pressed_late(_) => Motion { ..motion, late: motion.late + frames }
    :pressed_early(_) => Motion { ..motion, early: motion.early + frames }
    else => Motion { ..motion, steps: motion.steps.map(step => shortened(step, frames)) }
  }
}

fn shortened(step: Step, less: Int) -> Step {
  if step is :charge(direction, frames) { :charge(direction, max(frames - less, 0)) } else { step }
}

// Checks a near miss of a command that has one button.
fn check(
  miss: NearMiss<Int>,
  command: Move,
  frames: [Frame],
  actions: [Int?],
  press: Int,
  outcome: Outcome<Int>,
) {
  held = frames.map(frame => frame.direction)
  allowed = frames.map(frame => frame.permitted.has(command.action))
  expiry = press + command.buffer
  gone = if outcome is :performed(_, frame) { min(frame, expiry) } else { expiry }
  motion = Motion { ..command.motion, early: min(command.motion.early, gone - press) }
  was_right = miss.reason is :buffer_ran_out(_) | :not_permitted | :lost_to(_)
  expect plain_motion.is_made(motion, held, press) == was_right
  match miss.reason {
    :too_slow(by) | :pressed_late(by) | :pressed_early(by) | :short_charge(by) => {
      expect plain_motion.is_made(forgiving(motion, miss, by), held, press)
      expect not plain_motion.is_made(forgiving(motion, miss, by - 1), held, press)
    }
    :missed(step) => expect motion.steps.has(step)
    :stray_direction =>
      expect plain_motion.is_made(Motion { ..motion, is_strict: false }, held, press)
    :buffer_ran_out(by) => expect allowed[expiry + 1..].find(true) == by - 1
    :not_permitted => expect not allowed[gone]
    :lost_to(winner) => expect winner != command.action and actions[press..gone + 1].has(winner)
    :buttons_apart(_) => panic("one button can't be apart")
  }
}

test "the history tells the truth" (seed: u32) {
  game = Game(seed)
  var player = Controller<Int, Int>.new(game.commands)
  choices = game.frames.map(frame => player.update(frame.reading(), frame.facing, frame.permitted))
  actions = choices.map(choice => choice?.action)
  history = player.history()
  expect history.flat_map(entry => List.filled(entry.frames, (entry.direction, entry.buttons)))
    == game.frames.map(frame => (frame.direction, frame.buttons))

  for entry in history {
    for attempt in entry.attempts {
      press = Press { trigger: attempt.trigger, frame: entry.frame }
      used_on = choices.find_where(choice => choice?.presses.has(press) else false)
      if attempt.outcome is :performed(action, frame) {
        expect used_on == frame and actions[frame] == action
      } else {
        expect used_on is none
      }

      for miss in attempt.near_misses {
        command = game.commands[miss.command]
        expect command.action == miss.action
        if command.buttons.size == 1 {
          check(miss, command, game.frames, actions, entry.frame, attempt.outcome)
        }
      }
    }
  }
}

test "a short history explains its presses as a long one does" (seed: u32) {
  game = Game(seed)
  var short = Controller<Int, Int>.new(game.commands, Settings { history_frames: 8 })
  var long = Controller<Int, Int>.new(game.commands)
  for frame in game.frames {
    expect short.update(frame.reading(), frame.facing, frame.permitted)
      == long.update(frame.reading(), frame.facing, frame.permitted)
  }

  recent = long.history().filter(entry => entry.frame >= game.frames.size - 8)
  expect short.history().flat_map(entry => entry.attempts)
    == recent.flat_map(entry => entry.attempts)
}
