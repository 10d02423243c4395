import motions {
  Choice, Command, DeadZone, Motion, Opposites, Pad, Press, Reading, Settings, Stick,
}
import ./fighter { Action, Player, moves, new_player, play, whole_game }
import ./keypad { directions }

test "one press is one action, however long it's held" {
  expect whole_game(moves(), "5Px100").actions == ["jab on 0"]
  expect whole_game(moves(), "2 3 6Px100").actions == ["fireball on 2"]
  expect whole_game(moves(), "5P 5 5P 5x10").actions == ["jab on 0", "jab on 2"]
}

test "an early press comes out on the last frame of its buffer, and not on the next" {
  (wait, expected) = each((4, 1), (5, 0))
  var player = new_player()
  expect play(edit player, "!5P !5x{wait}") == []
  expect play(edit player, "5x10").size == expected
}

test "a buffered motion is timed from its press" {
  var player = new_player()
  expect play(edit player, "!2 !3x14 !6P !5x4") == []
  expect play(edit player, "5x10") == [:fireball]
}

test "a press just before a motion ends counts, unless something else has used it" {
  var player = new_player()
  expect play(edit player, "2 3P 6", permitted: [:fireball]) == [:fireball]
  expect whole_game(moves(), "2 3P 6").actions == ["jab on 1"]
}

test "overlapping motions go to the higher priority" {
  expect whole_game(moves(), "6 2 3 6P").actions == ["uppercut on 3"]
}

test "a charge of 45 frames needs 45" {
  expect whole_game(moves(), "4x44 6P").actions == ["jab on 44"]
  (script, frame) = each(("4x45 6P", 45), ("1x20 4x25 5x3 6P", 48), ("4x5000 6P", 5000))
  expect whole_game(moves(), script).actions == ["boom on {frame}"]
  expect whole_game(moves(), "4x45 6x10 6P").actions == ["jab on 55"]
}

test "two buttons make one throw, and a delay leaves time for the second" {
  (script, frame) = each(("5PKx10", 0), ("5Kx2 5PKx10", 2))
  expect whole_game(moves(), script).actions == ["throw on {frame}"]
  expect whole_game(moves(), "5P 5PKx10").actions == ["jab on 0", "kick on 3"]
}

test "a dash needs no button, and happens once" {
  expect whole_game(moves(), "6x2 5x2 6x30").actions == ["dash on 4"]
}

test "motions are mirrored for a character who faces left" {
  var player = new_player()
  expect play(edit player, "2 1 4P 5x20 2 3 6P", facing: :left) == [:fireball, :jab]
  expect player.direction() == :back and player.screen_direction() == Pad { right: true }
}

test "turning around doesn't rewrite a motion or a charge" {
  var player = new_player()
  expect play(edit player, "!2 !3 !6P") == []
  expect play(edit player, "6", facing: :left) == [:fireball]
  expect play(edit player, "!6x60") == []
  expect play(edit player, "6 4P", facing: :left) == [:jab]
}

test "turning around while holding back is a move to forward" {
  var player = new_player()
  expect play(edit player, "!4x45") == []
  expect play(edit player, "4P", facing: :left) == [:boom]
}

test "a roll through a turn fails" {
  var player = new_player()
  expect play(edit player, "!2 !3") == []
  expect play(edit player, "6P", facing: :left) == [:jab]
}

test "a motion's length includes the steps that the player skipped" {
  var player = Player.new([
    Command { action: :fireball, buttons: ['P'], motion: Motion.roll(directions("4236")) },
    Command { action: :spin, buttons: ['P'], motion: Motion.roll(directions("41236"), skips: 1) },
  ])

  expect play(edit player, "4 2 3 6P") == [:spin]
}

test "an action doesn't use up its motion or its charge" {
  expect whole_game(moves(), "2 3 6P 6 6P").actions == ["fireball on 2", "fireball on 4"]
  expect whole_game(moves(), "4x45 6P 6 6P").actions == ["boom on 45", "boom on 47"]
  expect whole_game(moves(), "6 5 6 5 6").actions == ["dash on 2", "dash on 4"]
}

test "a charge gives one move if that's then not permitted for its window and its buffer" {
  var player = new_player()
  expect play(edit player, "4x45 6P") == [:boom]
  wait = each(1..15)
  expect play(edit player, "!6x{wait} !6P !6x{14 - wait}") == []
  expect not play(edit player, "6 6P 6x20").has(:boom)
}

test "the window alone isn't long enough for that" {
  var player = new_player()
  expect play(edit player, "4x45 6P") == [:boom]
  expect play(edit player, "!6x8 !6P !6") == []
  expect play(edit player, "6") == [:boom]
}

test "that still works if the move freezes the game, as long as frozen frames aren't counted" {
  var player = new_player()
  expect play(edit player, "4x45 6P") == [:boom]
  (freeze, press) = (each(0..15), each(1..15))
  for frame in 0..15 + 12 {
    mark = if freeze <= frame < freeze + 12 { "*" } else { "!" }
    expect play(edit player, if frame == press { "{mark}6P" } else { "{mark}6" }) == []
  }

  expect not play(edit player, "6 6P 6x20").has(:boom)
}

test "a freeze alone isn't enough for that" {
  var player = new_player()
  expect play(edit player, "4x45 6P *6 *6P *6x48 6") == [:boom, :boom]
}

test "a charge can be read while it's held" {
  var player = new_player()
  expect player.direction() == :neutral and player.charge(:back) == 0
  expect play(edit player, "!4x1000 !1x7") == []
  expect player.charge(:back) == 1007 and player.charge(:down) == 7 and player.charge(:up) == 0
}

test "the settings decide how opposites are resolved" {
  var player = new_player(Settings { opposites: :up_wins })
  reading = Reading<Char> {
    stick: Stick { y: -32_768 },
    pad: Pad { left: true, right: true, up: true },
  }

  _ = player.update(reading, :right, [])
  expect player.screen_direction() == Pad { up: true }
}

test "the order of two opposites is remembered from frame to frame" {
  (opposites, expected) = each(
    (Opposites.last_wins, Pad { right: true, up: true }),
    (Opposites.first_wins, Pad { left: true, down: true }),
  )

  var player = new_player(Settings { opposites })
  _ = player.update(Reading { pad: Pad { left: true, down: true } }, :right, [])
  for _ in 0..3 {
    everything = Pad { left: true, right: true, down: true, up: true }
    _ = player.update(Reading { pad: everything }, :right, [])
    expect player.screen_direction() == expected
  }
}

test "the settings decide where the stick rests" {
  dead_zone = DeadZone { center: Stick { x: 12_000 }, radius: 40 }
  var player = new_player(Settings { dead_zone })
  _ = player.update(Reading { stick: Stick { x: 24_000 } }, :right, [])
  expect player.direction() == :neutral
  _ = player.update(Reading { stick: Stick { x: -4000 } }, :right, [])
  expect player.direction() == :back
}

test "a stick that trembles on the dead zone's edge doesn't dash" {
  var player = new_player()
  for percent in [31, 29, 31, 26, 31] {
    reading = Reading<Char> { stick: Stick { x: i16(percent * 328) } }
    expect player.update(reading, :right, Action.all) is none
    expect player.direction() == :forward
  }
}

test "with no history, sliding within a motion's last step still doesn't repeat it" {
  motion = Motion { steps: [:toward(:forward)], window: 0 }
  commands = [Command<Char, Action> { action: :dash, motion, buffer: 2 }]
  var player = Player.new(commands, Settings { history_frames: 0, near_miss_frames: 0 })
  expect play(edit player, "6") == [:dash]
  expect play(edit player, "!3x2") == []
  expect play(edit player, "3") == []
}

test "clearing the buffer drops presses, and keeps charges" {
  var player = new_player()
  player.clear_buffer()
  expect play(edit player, "!4x45 !4P") == []
  player.clear_buffer()
  expect play(edit player, "4Px3 4 6P") == [:boom]
}

test "a choice names its command and its presses" {
  var player = new_player()
  expect play(edit player, "!5 !5K") == []
  presses = [Press { trigger: :button('P'), frame: 2 }, Press { trigger: :button('K'), frame: 1 }]
  expected = Choice<Char, Action> { action: :throw, command: 2, presses: presses.list() }
  expect player.update(Reading { buttons: ['P'] }, :right, Action.all) == expected
}

test "a saved copy can be played again differently" {
  var player = new_player()
  expect play(edit player, "!2 !3") == []
  saved = player
  expect play(edit player, "5P") == [:jab]
  player = copy saved
  expect play(edit player, "6P") == [:fireball]
}
