// Compares the controller with a plain model.
import motions { Direction, Press }
import ./plain_choice { Past, spent_by }
import ./plain_input { Held, held_in }
import ./random_game { Game, Move }

test "every frame's action agrees with the model" (seed: u32) {
  // With no history and no near misses, the controller remembers as little as it can.
  var game = Game(seed, has_freezes: each(false, true), has_releases: each(false, true))
  game.settings.history_frames = 0
  game.settings.near_miss_frames = each(0, 10)

  held = held_in(game)
  var player = game.new_player(), used = List<Press<Int>>()
  for now, frame in game.frames {
    past = Past { frames: game.frames[..now + 1], held: held[..now + 1], used }
    expected = past.expected_choice(game.commands)
    expect game.play(edit player, frame) == expected
    if expected is some(choice) { used.extend(spent_by(choice.presses, game.frames)) }
  }
}

test "every frame's direction and charges agree with the model" (seed: u32) {
  game = Game(seed, has_freezes: each(false, true), has_releases: each(false, true))
  held = held_in(game)
  var player = game.new_player()
  for now, frame in game.frames {
    _ = game.play(edit player, frame)
    expect Held { screen: player.screen_direction(), direction: player.direction() } == held[now]
    for toward in Direction.all {
      away = held[..now + 1].find_last_where(each => not each.direction.name.contains(toward.name))
      expect player.charge(toward) == now - (away else -1)
    }
  }
}

test "a game in a mirror has the same actions" (seed: u32) {
  game = Game(seed, has_freezes: each(false, true), has_releases: each(false, true))
  image = game.mirrored()
  var player = game.new_player(), twin = image.new_player()
  for now, frame in game.frames {
    expect game.play(edit player, frame) == image.play(edit twin, image.frames[now])
  }
}

// The tests above would pass on games in which nothing happens.
test "the random games bring out every kind of command" {
  has_freezes = each(false, true)
  var performed = List<Move>()
  for seed in 0..100 {
    game = Game(u32(seed), has_freezes, has_releases: false)
    var player = game.new_player()
    for frame in game.frames {
      if game.play(edit player, frame) is some(choice) {
        performed.push(game.commands[choice.command])
      }
    }
  }

  for size in 0..=3 {
    expect performed.count(command => command.buttons.size == size) >= 10
    expect performed.count(command => command.motion.steps.size == size) >= 10
  }

  steps = performed.flat_map(command => command.motion.steps)
  expect steps.count(step => step is :charge(_, frames) and frames > 1) >= 10
  expect Direction.all.all(direction => steps.has(:at(direction)))
}
