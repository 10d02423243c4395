// Checks the history of random games against what really happened in them.
import motions { Direction, Motion, NearMiss, Outcome, Press, Settings, Step }
import ./plain_input { held_in }
import ./plain_motion
import ./random_game { Frame, Game, Move, Player }

// The motion that would have been made if a miss by `frames` had been forgiven.
fn forgiving(motion: Motion, miss: NearMiss<Int>, frames: Int) -> Motion {
  match miss.reason {
    :too_slow(_) => Motion { ..motion, window: motion.window + frames }
    :pressed_late(_) => Motion { ..motion, late: motion.late + frames }
    :pressed_early(_) => Motion { ..motion, early: motion.early + frames }
    else => Motion { ..motion, steps: motion.steps.map(step => shortened(step, frames)) }
  }
}

fn shortened(step: Step, less: Int) -> Step {
  if step is :charge(direction, frames) { :charge(direction, max(frames - less, 0)) } else { step }
}

// Checks a near miss of a command that has one button.
fn check(
  miss: NearMiss<Int>,
  command: Move,
  frames: [Frame],
  held: [Direction],
  actions: [Int?],
  press: Int,
  outcome: Outcome<Int>,
) {
  allowed = frames.map(frame => frame.permitted.has(command.action))
  expiry = press + command.buffer
  gone = if outcome is :performed(_, frame) | :cleared(frame) { min(frame, expiry) } else { expiry }
  motion = Motion { ..command.motion, early: min(command.motion.early, gone - press) }
  was_right = miss.reason is :buffer_ran_out(_) | :not_permitted | :lost_to(_)
  expect plain_motion.is_made(motion, held, press) == was_right
  match miss.reason {
    :too_slow(by) | :pressed_late(by) | :pressed_early(by) | :short_charge(by) => {
      expect plain_motion.is_made(forgiving(motion, miss, by), held, press)
      expect not plain_motion.is_made(forgiving(motion, miss, by - 1), held, press)
    }
    :missed(step) => expect motion.steps.has(step)
    :stray_direction =>
      expect plain_motion.is_made(Motion { ..motion, is_strict: false }, held, press)
    :buffer_ran_out(by) => expect allowed[expiry + 1..].find(true) == by - 1
    :not_permitted => expect not allowed[gone]
    :lost_to(winner) => expect winner != command.action and actions[press..gone + 1].has(winner)
    :buttons_apart(_) => panic("one button can't be apart")
  }
}

test "the history tells the truth" (seed: u32) {
  game = Game(seed)
  held = held_in(game).map(each => each.direction)
  var player = game.new_player()
  choices = game.frames.map(frame => game.play(edit player, frame))
  actions = choices.map(choice => choice?.action)
  history = player.history()
  by_frame = history.flat_map(entry => List.filled(entry.frames, entry))
  expect by_frame.map(entry => entry.direction) == held
  expect by_frame.map(entry => (entry.facing, entry.buttons.sorted()))
    == game.frames.map(frame => (frame.facing, frame.buttons.sorted()))

  for entry in history {
    for attempt in entry.attempts {
      press = Press { trigger: attempt.trigger, frame: entry.frame }
      used_on = choices.find_where(choice => choice?.presses.has(press) else false)
      if attempt.outcome is :performed(action, frame) {
        expect used_on == frame and actions[frame] == action
      } else {
        expect used_on is none
      }

      for miss in attempt.near_misses {
        command = game.commands[miss.command]
        expect command.action == miss.action
        if command.buttons.size == 1 {
          check(miss, command, game.frames, held, actions, entry.frame, attempt.outcome)
        }
      }
    }
  }
}

test "a short history explains its presses as a long one does" (seed: u32) {
  game = Game(seed)
  var short = Player.new(game.commands, Settings { ..game.settings, history_frames: 8 })
  var long = game.new_player()
  for frame in game.frames {
    expect game.play(edit short, frame) == game.play(edit long, frame)
  }

  recent = long.history().filter(entry => entry.frame >= game.frames.size - 8)
  expect short.history().flat_map(entry => entry.attempts)
    == recent.flat_map(entry => entry.attempts)
}
