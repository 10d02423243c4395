import motions { Command, Motion, Settings }
import ./fighter { Move, Player, jab, misses, moves, new_player, play, throw, whole_game }
import ./keypad { directions }

test "a clean input has nothing to explain" {
  expect whole_game(
    moves(),
    each("5P", "5K", "5PK", "2 3 6P", "6 2 3P", "4x45 6P", "6 5 6", "6"),
  ).misses == []
}

test "walking forward from rest isn't a try at a dash" {
  expect whole_game(moves(), each("5x30 6x20", "5x30 6x3 2x3 3P", "5x30 4x45 5 6P")).misses == []
}

test "a clean move isn't a try at a longer one that has a neutral step, or forgives some" {
  (motion, script) = each(
    (Motion.double_tap(:down), "5x30 2P"),
    (Motion.roll(directions("236236"), window: 30, skips: 2), "5x30 2 3 6P"),
  )

  var player = Player.new(moves() + [Command { action: :boom, buttons: ['P'], motion }])
  _ = play(edit player, script)
  expect misses(player) == []
}

test "a short charge says how short, if it was close" {
  expect whole_game(moves(), "4x44 6P").misses == [(:boom, :short_charge(1))]
  expect whole_game(moves(), "4x35 6P").misses == [(:boom, :short_charge(10))]
  expect whole_game(moves(), "4x34 6P").misses == []
}

test "the game decides how close is near" {
  var player = new_player(Settings { near_miss_frames: 1 << 56 })
  _ = play(edit player, "4x5 6P")
  expect misses(player) == [(:boom, :short_charge(40))]
}

test "a mistimed motion says which way, and by how much" {
  expect whole_game(moves(), "2 3x17 6P").misses == [(:fireball, :too_slow(3))]
  expect whole_game(moves(), "2 3P 3x2 6", permitted: [:fireball]).misses
    == [(:jab, :not_permitted), (:fireball, :pressed_early(1))]
  expect whole_game(moves(), "2 3 6 5x9 5P").misses == [(:fireball, :pressed_late(2))]
  expect whole_game(moves(), "6 5x11 6").misses == [(:dash, :too_slow(2))]
}

test "a late press is explained even if it also overran the window" {
  expect whole_game(moves(), "4x45 6x2 5x7 5P").misses == []
  expect whole_game(moves(), "4x45 6x2 5x8 5P").misses == [(:boom, :pressed_late(1))]
  expect whole_game(moves(), "4x45 6x3 5x8 5P").misses == [(:boom, :pressed_late(2))]
  expect whole_game(moves(), "2x4 3x4 6x4 5x8 5P").misses == [(:fireball, :pressed_late(2))]

  // No moment for the press would have saved a roll this slow.
  expect whole_game(moves(), "2 3x18 6 5x8 5P").misses == []
}

test "an input that was close to two commands is explained for both" {
  expect whole_game(moves(), "2 3P 3 6").misses
    == [(:fireball, :pressed_early(2)), (:uppercut, :missed(:at(:forward)))]
}

test "a missed or stray direction is pointed out" {
  expect whole_game(moves(), "2 6P").misses == [(:fireball, :missed(:at(:down_forward)))]
  expect whole_game(moves(), "6 5 2 6").misses == [(:dash, :stray_direction)]
}

test "a missed turning point counts as two steps, so it isn't explained" {
  motion = Motion.roll(directions("2141236"))
  (script, count) = each(("2 1 2 3 6P", 0), ("2 1 4 2 3 6P", 1))
  var player = Player.new([Command { action: :super, buttons: ['P'], motion }])
  expect play(edit player, "{script} 5x20") == []
  expect misses(player).size == count
}

test "two buttons can be too far apart, or one can be spent already" {
  expect whole_game(moves(), "5Kx4 5PK").misses == [(:throw, :buttons_apart(2))]
  expect whole_game(moves(), "5P 5PK").misses == [(:throw, :lost_to(:jab))]
}

test "a correct input can lose to another, or not be permitted" {
  expect whole_game(moves(), "6 2 3 6P").misses == [(:fireball, :lost_to(:uppercut))]
  expect whole_game(moves(), "2 3 6P", permitted: [:jab]).misses == [(:fireball, :not_permitted)]
}

test "a slip isn't blamed when the action wasn't permitted anyway" {
  expect whole_game(moves(), "2 6P", permitted: [:jab]).misses == []
}

test "nor is it when the slip caused the jab whose recovery is the reason" {
  commands = [throw, Move { ..jab, delay: 2 }]
  free = whole_game(commands, "5Px3 5PK")
  expect free.actions == ["jab on 2"]
  expect free.notes == ["P gave jab", "K expired", "no throw: buttons 1 frame too far apart"]

  recovering = whole_game(commands, "5Px3 !5PK !5x11")
  expect recovering.actions == ["jab on 2"]
  expect recovering.notes == ["P gave jab", "K expired"]
}

test "a press that was too early for the buffer says by how much" {
  var player = new_player()
  expect play(edit player, "!5P !5x7") == []
  expect misses(player) == [(:jab, :not_permitted)]
  expect play(edit player, "5") == []
  expect misses(player) == [(:jab, :buffer_ran_out(3))]
}

test "a spare press isn't a miss when another gave the same action" {
  var player = new_player()
  expect play(edit player, "!5P !5 !5P") == []
  expect play(edit player, "5") == [:jab]
  expect play(edit player, "!5x10") == []
  expect misses(player) == []
}

test "a correct input that the game cleared isn't blamed on the player" {
  (rest, expected) = each(("6", 0), ("3 6", 0), ("3x3 6", 2))
  var player = new_player()
  _ = play(edit player, "2 3P", permitted: [:fireball])
  player.clear_buffer()
  _ = play(edit player, "{rest} 5x20", permitted: [:fireball])
  expect misses(player) == if expected == 0 { [] } else { [(:fireball, :pressed_early(expected))] }
}

test "clearing the buffer doesn't hide that a command's own buffer had run out" {
  other = Command { ..jab, action: :boom, motion: Motion.holding(:up), buffer: each(5, 9) }
  var player = Player.new([jab, other])
  expect play(edit player, "!5P !5x5") == []
  player.clear_buffer()
  _ = play(edit player, "5x20")
  expect misses(player) == [(:jab, :buffer_ran_out(1))]
}
