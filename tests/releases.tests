// Moves that come out on letting go of a button. fighter.tests says how to read a script.
import motions { Choice, Press, Settings }
import ./fighter {
  Action, Move, Player, boom, choices, fireball, jab, kick, notes, play, released_fireball, throw,
  whole_game,
}

const released_boom = Move { ..boom, accepts_release: true }

test "letting go gives the move, and the choice and the history say so" {
  var player = Player.new([jab, released_fireball])
  expect play(edit player, "!5Px20") == []
  expect play(edit player, "5Px10 2P 3P") == []
  presses: List<Press<Char>> = [Press { trigger: :release('P', 0), frame: 32 }]
  expect choices(edit player, "6")
    == [some(Choice { action: Action.fireball, command: 1, presses })]
  expect player.history().map(entry => "{entry}") == [
    " 30 · P\n      P expired\n      no jab: not permitted",
    "  1 ↓ P",
    "  1 ↘ P",
    "  1 →\n      letting go of P gave fireball",
  ]
  expect play(edit player, "5x20") == []
}

test "letting go does nothing without the option, or without the motion" {
  (move, script) = each((fireball, "!5Px20 5Px10 2P 3P 6"), (released_fireball, "!5Px20 5Px12"))
  played = whole_game([jab, move], script)
  expect played.actions == [] and played.notes == ["P expired", "no jab: not permitted"]
}

test "pressing still works" {
  played = whole_game([jab, released_fireball], "!5x20 5x10 2 3 6P 5Px20")
  expect played.actions == ["fireball on 32"]
  expect played.notes == ["P gave fireball"]
}

test "the buffer is measured from the release" {
  expect whole_game([jab, released_fireball], "!5Px30 !2P !3P !6 !5x4").actions
    == ["fireball on 37"]
  late = whole_game([jab, released_fireball], "!5Px30 !2P !3P !6 !5x5")
  expect late.actions == []
  expect late.notes[2..]
    == ["letting go of P expired", "no fireball: the buffer ran out 1 frame too soon"]
}

test "the delay is measured from the release" {
  delayed = Move { ..released_fireball, delay: 2 }
  expect whole_game([jab, delayed], "!5Px20 5Px10 2P 3P 6").actions == ["fireball on 34"]
}

test "clearing the buffer drops a release" {
  var player = Player.new([jab, released_fireball])
  expect play(edit player, "!5Px30 !2P !3P !6 !5") == []
  player.clear_buffer()
  expect play(edit player, "!5x3") == []
  expect play(edit player, "5x20") == []
  expect notes(player) == ["P expired", "no jab: not permitted"]
}

test "a button that's held through a clear can still be let go" {
  var player = Player.new([jab, released_fireball])
  expect play(edit player, "!5Px2") == []
  player.clear_buffer()
  expect play(edit player, "2P 3P 6 5x20") == [:fireball]
}

test "the motion's allowances are measured from the release" {
  expect whole_game([jab, released_fireball], "!5Px20 5Px10 2 3 6").actions == ["fireball on 32"]
  expect whole_game([jab, released_fireball], "!5Px20 5Px10 2P 3P 6P 5Px7").actions
    == ["fireball on 40"]
  late = whole_game([jab, released_fireball], "!5Px20 5Px10 2P 3P 6P 5Px8")
  expect late.actions == []
  expect late.notes[2..] == ["letting go of P expired", "no fireball: pressed 1 frame too late"]
}

test "a release waits through a freeze, for as long as the allowance" {
  script = "!5Px20 5Px8 *5Px2 *2P *3P *6 *5x7"
  expect whole_game([jab, released_fireball], script).actions == ["fireball on 40"]
  expect whole_game([jab, Move { ..released_fireball, freeze_allowance: 0 }], script).actions == []
}

test "a release competes with presses by the usual order" {
  script = "!5Px20 5Px10 2P 3P 6K"
  expect whole_game([jab, released_fireball, kick], script).actions
    == ["fireball on 32", "kick on 33"]
  expect whole_game([jab, released_fireball, Move { ..kick, priority: 1 }], script).actions
    == ["kick on 32", "fireball on 33"]
}

test "a release gives a charge move only after the full charge" {
  expect whole_game([jab, released_boom], "!4Px20 4Px25 6").actions == ["boom on 45"]
  short = whole_game([jab, released_boom], "!5P !4Px19 4Px25 6")
  expect short.actions == []
  expect short.notes[2..] == ["letting go of P expired", "no boom: charged 1 frame too little"]
}

test "a release's missed step is named" {
  expect whole_game([jab, released_fireball], "!5Px20 5Px10 2P 6").notes[2..]
    == ["letting go of P expired", "no fireball: missed ↘"]
}

test "a release is never one of a throw's buttons" {
  expect whole_game([throw, released_fireball], "!5Px20 5K").actions == []
}

test "a button can be held for longer than the controller remembers" {
  var player = Player.new([jab, released_fireball], Settings { history_frames: each(0, 300) })
  expect play(edit player, "!5x7 !5Px1000 !2P !3P") == []
  [some(choice)] = choices(edit player, "6") else panic("nothing came out")
  expect choice.presses == [Press { trigger: :release('P', 7), frame: 1009 }]
}

test "a press that gave a move doesn't give it again on letting go" {
  played = whole_game([jab, released_fireball], "2 3 6Px{each(1..10)} 6")
  expect played.actions == ["fireball on 2"]
  expect played.notes == ["P gave fireball"]
}

test "a press that gave a jab gives nothing on letting go, and the history says why" {
  played = whole_game([jab, released_fireball], "5Px{each(30, 1000)} {each("2P 3P 6", "2 3 6")}")
  expect played.actions == ["jab on 0"]
  expect played.notes.last_items(2)
    == ["letting go of P was dropped for jab", "no fireball: lost to jab"]
}

test "the next press can be let go again" {
  var player = Player.new([jab, released_fireball])
  expect play(edit player, "5P 5") == [:jab]
  expect play(edit player, "!5Px20") == []
  expect play(edit player, "2P 3P 6 5x20") == [:fireball]
}

test "a press and its release give one move if both are waiting" {
  pressed = whole_game([jab, released_fireball], "!2 !3 !6P !6")
  expect pressed.actions == ["fireball on 4"]
  expect pressed.notes == ["P gave fireball"]

  // Only the release is near enough to the roll, and the press would have been a jab.
  released = whole_game([jab, released_fireball], "!5P !2P !3P 6")
  expect released.actions == ["fireball on 3"]
  expect released.notes == ["P was dropped for fireball", "letting go of P gave fireball"]
}

test "a button that was part of a throw gives nothing on letting go" {
  expect whole_game([throw, released_fireball], "5PK 2P 3P 6").actions == ["throw on 0"]
}

test "mashing in a freeze gives one move, even if the last press is let go after it" {
  script = "*2 *3 *6P *6 *6P *6 *6P {each("*6 6", "*6P 6", "*6P 6Px3")}"
  expect whole_game([jab, released_fireball], script).actions == ["fireball on 8"]
}

test "that holds if the freeze's first press is older than the controller remembers" {
  script = "*5Px1000 *2P *3P *6 *6P {each("*6 6", "*6P 6Px3")}"
  expect whole_game([jab, released_fireball], script).actions == ["fireball on 1005"]
}

test "letting go of a press from before a freeze isn't mashing" {
  expect whole_game([jab, released_fireball], "!5Px20 *2P *3P *6 *5x20 *5P").actions
    == ["fireball on 44", "jab on 45"]
}
