// Checks the history of random games against what really happened in them, which
// replay.tests works out, and against the slow model of near misses in plain_near_miss.tests.
import motions { Attempt, Reason, Settings }
import ./plain_near_miss { Try }
import ./random_game { Game, Player }
import ./replay { Replay, needs }

test "the history has what was held on each frame" (seed: u32) {
  replay = Replay(seed, has_freezes: each(false, true), has_releases: each(false, true))
  by_frame = replay.history.flat_map(entry => List.filled(entry.frames, entry))
  expect by_frame.map(entry => entry.direction) == replay.directions
  expect by_frame.map(entry => entry.is_frozen) == replay.game.frames.map(frame => frame.is_frozen)
  expect by_frame.map(entry => (entry.facing, entry.buttons.sorted()))
    == replay.game.frames.map(frame => (frame.facing, Set.of(frame.buttons).keys().sorted()))

  // An entry has each button once, in the order in which its reading first lists them.
  for entry in replay.history {
    listed = replay.game.frames[entry.frame].buttons
    expect entry.buttons.sorted_by(button => listed.find(button) else -1) == entry.buttons
  }
}

test "the history has each press once, with what became of it" (seed: u32) {
  replay = Replay(seed, has_freezes: each(false, true), has_releases: each(false, true))
  for entry in replay.history {
    expect entry.attempts.all(attempt => replay.is_pressed(attempt.trigger, entry.frame))
  }

  for press in replay.presses() {
    outcome = replay.outcome(press)
    listed = replay.attempts(press).map(attempt => attempt.outcome)
    is_shown = press.trigger is :button(_)
      or outcome is :performed(_, _)
      or replay.attempts(press).any(attempt => not attempt.near_misses.is_empty())
    expect listed == if is_shown { [outcome] } else { [] }
  }
}

test "each near miss is true" (seed: u32) {
  replay = Replay(seed, has_freezes: each(false, true), has_releases: each(false, true))
  for press in replay.presses() {
    for miss in replay.attempts(press).flat_map(attempt => attempt.near_misses) {
      command = replay.game.commands[miss.command]
      expect command.action == miss.action and needs(command, press)
      attempt = Try.of(replay, command, press) else panic("a near miss has all of its buttons")
      attempt.check(miss.reason)
    }
  }
}

test "one push, or the motion that came out, never counts as missing a step" (seed: u32) {
  replay = Replay(seed, has_freezes: each(false, true), has_releases: each(false, true))
  for press in replay.presses() {
    for miss in replay.attempts(press).flat_map(attempt => attempt.near_misses) {
      if miss.reason is not :missed(_) { continue }
      motion = replay.game.commands[miss.command].motion
      positions = replay.positions(press.frame - motion.window, press.frame + motion.early)
      came_out = replay.command_completed_by(press) else replay.command_that_dropped(press)
      expect positions > max(came_out?.motion.steps.size else 0, 1)
    }
  }
}

test "each close try has a near miss" (seed: u32) {
  replay = Replay(seed, has_freezes: each(false, true), has_releases: each(false, true))
  for press in replay.presses() {
    misses = replay.attempts(press).flat_map(attempt => attempt.near_misses)
    for index, command in replay.game.commands {
      if needs(command, press)
          and Try.of(replay, command, press) is some(attempt)
          and attempt.was_close() {
        expect misses.count(miss => miss.command == index) == 1
      }
    }
  }
}

// The tests above would pass on games that had no near misses.
test "the random games have every reason, for commands with no button, one and several" {
  has_freezes = each(false, true)
  var reasons = List.filled(4, List<Reason<Int>>())
  for seed in 0..1000 {
    replay = Replay(u32(seed), has_freezes, has_releases: false)
    for attempt in replay.history.flat_map(entry => entry.attempts) {
      for miss in attempt.near_misses {
        reasons[replay.game.commands[miss.command].buttons.size].push(miss.reason)
      }
    }
  }

  for buttons, found in reasons {
    expect found.has(:short_charge(1)) and found.has(:too_slow(1)) and found.has(:stray_direction)
    expect found.has(:buffer_ran_out(1)) and found.has(:not_permitted) and found.has(:lost_to(0))
    expect found.any(reason => reason is :missed(_))
    expect found.has(:pressed_early(1)) == (buttons > 0)
    expect found.has(:pressed_late(1)) == (buttons > 0)
    expect found.has(:buttons_apart(1)) == (buttons > 1)
  }
}

test "the random games have commands whose buffer ran out while they were held back" {
  has_freezes = each(false, true)
  var outlasted = 0
  for seed in 0..500 {
    replay = Replay(u32(seed), has_freezes, has_releases: false)
    for press in replay.presses() {
      for miss in replay.attempts(press).flat_map(attempt => attempt.near_misses) {
        attempt = Try.of(replay, replay.game.commands[miss.command], press) else continue
        if miss.reason is :lost_to(_) and attempt.outlasted_by() is not none { outlasted += 1 }
      }
    }
  }

  expect outlasted >= 10
}

test "the random games have presses that a freeze kept, and ones that were dropped" {
  var kept = 0, dropped = 0
  for seed in 0..100 {
    replay = Replay(u32(seed), has_freezes: true, has_releases: false)
    dropped += replay.presses().count(press => replay.outcome(press) is :dropped(_, _))
    for now, result in replay.choices {
      choice = result else continue
      buffer = replay.game.commands[choice.command].buffer
      kept += choice.presses.count(press => now > press.frame + buffer)
    }
  }

  expect kept >= 30 and dropped >= 30
}

test "the random games have releases with each outcome and each reason" {
  has_freezes = each(false, true)
  var shown = List<Attempt<Int, Int>>()
  for seed in 0..500 {
    attempts =
      Replay(u32(seed), has_freezes, has_releases: true).history.flat_map(entry => entry.attempts)
    shown.extend(attempts.filter(attempt => attempt.trigger is :release(_, _)))
  }

  expect shown.count(attempt => attempt.outcome is :performed(_, _)) >= 100
  expect shown.count(attempt => attempt.outcome is :dropped(_, _)) >= 100
  expect shown.count(attempt => attempt.outcome is :expired) >= 100
  expect shown.count(attempt => attempt.outcome is :cleared(_)) >= 10
  found = shown.flat_map(attempt => attempt.near_misses.map(miss => miss.reason))
  expect found.has(:short_charge(1)) and found.has(:too_slow(1)) and found.has(:stray_direction)
  expect found.has(:buffer_ran_out(1)) and found.has(:not_permitted) and found.has(:lost_to(0))
  expect found.has(:pressed_early(1)) and found.has(:pressed_late(1))
  expect found.any(reason => reason is :missed(_))
}

test "a short history explains its presses as a long one does" (seed: u32) {
  game = Game(seed, has_freezes: each(false, true), has_releases: each(false, true))
  history_frames = each(1, 8)
  var short = Player.new(game.commands, Settings { ..game.settings, history_frames })
  var long = game.new_player()
  for frame in game.frames {
    expect game.play(edit short, frame) == game.play(edit long, frame)
  }

  recent = long.history().filter(entry => entry.frame >= game.frames.size - history_frames)
  expect short.history().flat_map(entry => entry.attempts)
    == recent.flat_map(entry => entry.attempts)
}
