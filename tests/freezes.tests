// Presses through hit-stop. fighter.tests says how to read a script.
import motions { Motion, Settings }
import ./fighter {
  Move, Player, boom, choices, dash, fireball, jab, kick, notes, play, throw, timeline, whole_game,
}

const parry = Move { action: :parry, buttons: ['P'], priority: 1, buffer: 2, freeze_allowance: 0 }

test "a new entry begins where a freeze begins or ends" {
  var player = Player.new([jab])
  expect timeline(edit player, "6 *6 *6Px2 6Px2") == ["jab on 4"]
  expect player.history().map(entry => entry.is_frozen) == [false, true, true, false]
  expect player.history().map(entry => "{entry}")
    == ["  1 →", "  1 → (frozen)", "  2 → P (frozen)\n      P gave jab", "  2 → P"]
}

test "nothing is permitted on a frozen frame, whatever the game lists" {
  var player = Player.new([jab])
  expect play(edit player, "*5P *5x99", permitted: [:jab]) == []
  expect notes(player) == ["P expired", "no jab: not permitted"]
}

test "directions and charges are read during a freeze" {
  var player = Player.new([jab])
  expect play(edit player, "6x3 *3x4", facing: :left) == []
  expect player.direction() == :down_back and player.charge(:back) == 7
}

test "a move that's entered during a freeze comes out after it" {
  var player = Player.new([jab, fireball])
  expect play(edit player, "*2 *3 *6P *5x9") == []
  [some(choice)] = choices(edit player, "5") else panic("nothing came out on frame 12")
  expect choice.action == :fireball and choice.presses.map(press => press.frame) == [2]
  expect play(edit player, "5x20") == []
}

test "a press has all of its buffer left after a freeze, and no more" {
  (busy, is_in_time) = each((5, true), (6, false))
  var player = Player.new([jab, fireball])
  expect play(edit player, "*2 *3 *6P *5x9 !5x{busy}") == []
  expect timeline(edit player, "5x20") == if is_in_time { ["fireball on 0"] } else { [] }
  expect notes(player).has("no fireball: the buffer ran out 1 frame too soon") == not is_in_time
}

test "the buffer can be cleared during a freeze" {
  var player = Player.new([jab, fireball])
  expect play(edit player, "*2 *3 *6P *5x3") == []
  player.clear_buffer()
  expect play(edit player, "*5x6 5x20") == []
  expect notes(player) == ["P was cleared"]
}

test "a press waits through several freezes, and ages between them" {
  (busy, is_in_time) = each((2, true), (3, false))
  var player = Player.new([jab])
  expect play(edit player, "!5P !5 *5x10 !5 *5x10 !5x{busy}") == []
  expect timeline(edit player, "5x20") == if is_in_time { ["jab on 0"] } else { [] }
}

test "a freeze doesn't bring back a press" {
  var player = Player.new([jab])
  expect play(edit player, "!5P !5x5 *5x20") == []
  expect play(edit player, "5x20") == []
  expect notes(player) == ["P expired", "no jab: the buffer ran out 1 frame too soon"]
}

fn after_long_freeze(pressed: Int) -> List<Text> {
  whole_game([jab, parry], "*5x{pressed} *5P *5x{99 - pressed}").actions
}

test "each command waits for as long as its own allowance" {
  expect after_long_freeze(98) == ["parry on 100"]
  expect after_long_freeze(each(97, 35)) == ["jab on 100"]
  expect after_long_freeze(34) == []
}

const grappler = [Move { ..jab, delay: 2 }, Move { ..kick, delay: 2 }, throw]

test "delays and spreads count frozen frames" {
  expect whole_game(grappler, "*5x3 *5P *5 *5K *5x6").actions == ["throw on 12"]
  expect whole_game(grappler, "*5x3 *5P *5x2 *5K *5x5").actions == ["jab on 12", "kick on 13"]
  expect whole_game(grappler, "*5x11 *5P").actions == ["jab on 13"]
}

test "a charge counts frozen frames, and lasts as long as its press, even with no history" {
  settings = each(Settings {}, Settings { history_frames: 0, near_miss_frames: 0 })
  (start, expected) = each(("4", "boom on 60"), ("5", "jab on 60"))
  var player = Player.new([jab, boom], settings)
  expect timeline(edit player, "{start} 4x29 *4x15 *6P *5x14 5x20") == [expected]
}

test "a slip in a freeze is explained, since the buffer lasts until the move is permitted" {
  expect whole_game(grappler, "*5x3 *5P *5x2 *5K *5x5").notes
    == ["P gave jab", "K gave kick", "no throw: buttons 1 frame too far apart"]
  expect whole_game([jab, boom], "5 4x29 *4x15 *6P *5x14").notes
    == ["P gave jab", "no boom: charged 1 frame too little"]
}

test "a motion's window counts frozen frames" {
  var player = Player.new([jab, fireball])
  expect timeline(edit player, "*2 *3x15 *6P *5x13 5x20") == ["jab on 30"]
  expect notes(player) == ["P gave jab", "no fireball: 1 frame too slow"]
}

test "a motion's early and late allowances count frozen frames" {
  expect whole_game([fireball], each("*2 *3P *3 *6 *5x20", "*2 *3 *6 *5x7 *5P *5x20")).notes
    == ["P gave fireball"]
  expect whole_game([fireball], "*2 *3P *3x2 *6 *5x20").notes
    == ["P expired", "no fireball: pressed 1 frame too early"]
  expect whole_game([fireball], "*2 *3 *6 *5x8 *5P *5x20").notes
    == ["P expired", "no fireball: pressed 1 frame too late"]
}

test "the setting for near misses limits how much longer the buffer had to be" {
  expect whole_game([jab], "*5P *5x74").notes
    == ["P expired", "no jab: the buffer ran out 10 frames too soon"]
  expect whole_game([jab], "*5P *5x75").notes == ["P expired", "no jab: not permitted"]
}

test "buttons aren't too far apart if a freeze lets the first outlast the delay" {
  slow_throw = Move { ..throw, buffer: 3, delay: 2 }
  commands = [slow_throw, Move { ..kick, priority: 1 }]
  expect whole_game(commands, "5P 5 5K").notes.last() == "no throw: buttons 1 frame too far apart"
  expect whole_game(commands, "*5P *5 5K").notes.last() == "no throw: lost to kick"
  expect whole_game([slow_throw], "*5P *5 5K").notes == ["P gave throw", "K gave throw"]
}

// Punches on 0, 4 and 6, a roll that ends on 4, and a kick on 8, in a freeze of 12 frames.
const mashing = "*5P *5 *2 *3 *6P *5 *5P *5 *5K *5x3"

test "mashing gives one move, and leaves other buttons alone" {
  var player = Player.new([jab, kick, fireball])
  expect timeline(edit player, "{mashing} 5x20") == ["fireball on 12", "kick on 13"]
  expect notes(player) == [
    "P was dropped for fireball",
    "P gave fireball",
    "P was dropped for fireball",
    "K gave kick",
  ]
  expect player.history()[0].attempts[0].outcome == :dropped(:fireball, 12)
}

test "a press from outside the freeze isn't dropped" {
  (script, expected) = each(
    ("{mashing} 5 5P", "fireball on 12, kick on 13, jab on 14"),
    ("*5P *5 5P", "jab on 2, jab on 3"),
    ("*5K *5P 5 *5P *5 *5P", "kick on 2, jab on 6, jab on 7"),
  )

  var player = Player.new([jab, kick, fireball])
  expect timeline(edit player, "{script} 5x20").join(", ") == expected
}

test "a press from just before a freeze drops nothing" {
  var player = Player.new([jab])
  expect play(edit player, "!5P") == []
  expect play(edit player, "*5 *5P *5 *5P 5x20") == [:jab, :jab]
}

test "all movements count as one button" {
  var player = Player.new([dash])
  expect timeline(edit player, "*6 *5 *6 *5 *6 *5x7 5x20") == ["dash on 12"]
  expect notes(player) == ["the movement gave dash"]
}

test "a move with two buttons drops the other presses of both" {
  expect whole_game(grappler, "*5PK *5x3 *5P *5x3 *5K *5x3").actions == ["throw on 12"]
}

test "a dropped press has its near misses" {
  var player = Player.new([jab, fireball])
  expect timeline(edit player, "*5P *5 *2 *6P *5x26 5x20") == ["jab on 30"]
  expect notes(player) == ["P gave jab", "P was dropped for jab", "no fireball: missed ↘"]
}

test "a dropped movement is shown if it has a near miss" {
  spin = Move { action: :spin, motion: Motion.double_tap(:back) }
  expect whole_game([dash, spin], "*6 *5 *6 *4 *5 *4 *5").notes
    == ["the movement gave dash", "the movement was dropped for dash", "no spin: lost to dash"]
}
