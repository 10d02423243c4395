// Compares the controller with a plain model, which forgets nothing and has no buffer: it looks
// through the whole game on every frame.
import motions { Choice, Direction, Press, Trigger }
import ./plain_input { Held, held_in, is_pressed }
import ./plain_motion
import ./random_game { Frame, Game, Move }

// A game up to and including the current frame, and the presses that its actions have used.
data Past { frames: [Frame], held: [Held], used: [Press<Int>] }

fn Past.is_unspent(self, press: Press<Int>) -> Bool {
  is_pressed(press.trigger, press.frame, @frames, @held)
    and not @used.has(press)
    and not @frames[press.frame + 1..].any(frame => frame.is_hit)
}

// The presses that a command would use on the last frame, if the last of them is at `last`.
fn Past.presses_for(self, command: Move, last: Int) -> List<Press<Int>>? {
  now = @frames.size - 1
  var triggers = command.buttons.map(button => Trigger<Int>.button(button))
  var presses = List<Press<Int>>()
  if triggers.is_empty() { triggers.push(:movement) }
  for trigger in triggers {
    var latest: Press<Int>? = none
    for frame in max(0, max(last - command.spread, now - command.buffer))..last + 1 {
      press = Press { trigger, frame }
      if @is_unspent(press) { latest = press }
    }

    presses.push(try latest)
  }

  if presses.any(press => press.frame == last) and @has_motion(command, last) {
    presses
  } else {
    none
  }
}

fn Past.has_motion(self, command: Move, press: Int) -> Bool {
  held = @held.map(each => each.direction)
  plain_motion.is_made_for(command.buttons, command.motion, held, press)
}

// The best permitted command that has been entered, whether or not its delay is over.
fn Past.best(self, commands: [Move]) -> Choice<Int, Int>? {
  var matches = List<(List<Int>, Choice<Int, Int>)>()
  for index, command in commands {
    if not @frames[@frames.size - 1].permitted.has(command.action) { continue }
    for last in 0..@frames.size {
      presses = @presses_for(command, last) else continue
      score: List<Int> = [
        command.priority,
        command.motion.steps.size,
        command.buttons.size,
        -last,
        -index,
      ]
      matches.push((score, Choice { action: command.action, command: index, presses }))
    }
  }

  matches.max_by(each => each.0)?.1
}

fn Past.expected_choice(self, commands: [Move]) -> Choice<Int, Int>? {
  best = try @best(commands)
  delay = commands[best.command].delay
  if best.presses.all(press => press.frame + delay < @frames.size) { best } else { none }
}

test "every frame's action agrees with the model" (seed: u32) {
  // With no history and no near misses, the controller remembers as little as it can.
  var game = Game(seed)
  game.settings.history_frames = 0
  game.settings.near_miss_frames = each(0, 10)

  held = held_in(game)
  var player = game.new_player(), used = List<Press<Int>>()
  for now, frame in game.frames {
    past = Past { frames: game.frames[..now + 1], held: held[..now + 1], used }
    expected = past.expected_choice(game.commands)
    expect game.play(edit player, frame) == expected
    if expected is some(choice) { used.extend(choice.presses) }
  }
}

test "every frame's direction and charges agree with the model" (seed: u32) {
  game = Game(seed)
  held = held_in(game)
  var player = game.new_player()
  for now, frame in game.frames {
    _ = game.play(edit player, frame)
    expect Held { screen: player.screen_direction(), direction: player.direction() } == held[now]
    for toward in Direction.all {
      away = held[..now + 1].find_last_where(each => not each.direction.name.contains(toward.name))
      expect player.charge(toward) == now - (away else -1)
    }
  }
}

test "a game in a mirror has the same actions" (seed: u32) {
  game = Game(seed)
  image = game.mirrored()
  var player = game.new_player(), twin = image.new_player()
  for now, frame in game.frames {
    expect game.play(edit player, frame) == image.play(edit twin, image.frames[now])
  }
}

// The tests above would pass on games in which nothing happens.
test "the random games bring out every kind of command" {
  var performed = List<Move>()
  for seed in 0..100 {
    game = Game(u32(seed))
    var player = game.new_player()
    for frame in game.frames {
      if game.play(edit player, frame) is some(choice) {
        performed.push(game.commands[choice.command])
      }
    }
  }

  for size in 0..=3 {
    expect performed.count(command => command.buttons.size == size) >= 10
    expect performed.count(command => command.motion.steps.size == size) >= 10
  }

  steps = performed.flat_map(command => command.motion.steps)
  expect steps.count(step => step is :charge(_, frames) and frames > 1) >= 10
  expect Direction.all.all(direction => steps.has(:at(direction)))
}
