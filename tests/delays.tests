// What happens to other commands while a better one waits out its delay.
import ./fighter { Move, Player, fireball, jab, kick, notes, play, throw, timeline, whole_game }

const delayed_fireball = Move { ..fireball, priority: 1, delay: 2 }

test "a delay doesn't cost a move its priority" {
  var player = Player.new([jab, kick, delayed_fireball])
  expect timeline(edit player, "2 3 6P 5 5") == ["fireball on 4"]
  expect play(edit player, "5x20") == []
}

test "a delayed move that lacks a step holds nothing back" {
  var player = Player.new([jab, kick, delayed_fireball])
  expect timeline(edit player, "5P") == ["jab on 0"]
}

test "a lesser move on another button waits its turn" {
  var player = Player.new([jab, kick, delayed_fireball])
  expect timeline(edit player, "2 3 6P 5K 5 5") == ["fireball on 4", "kick on 5"]
  expect play(edit player, "5x20") == []
}

test "a move whose buffer runs out while it's held back has lost" {
  var player = Player.new([jab, Move { ..kick, buffer: 0 }, delayed_fireball])
  expect timeline(edit player, "2 3 6P 5K 5") == ["fireball on 4"]
  expect play(edit player, "5x20") == []
  expect notes(player) == ["P gave fireball", "K expired", "no kick: lost to fireball"]
}

test "a delayed move holds nothing back once it isn't permitted" {
  var player = Player.new([jab, kick, delayed_fireball])
  expect timeline(edit player, "2 3 6P") == []
  expect timeline(edit player, "5 5 5", permitted: [:jab, :kick]) == ["jab on 0"]
}

test "a better move can take a press during a lesser one's delay" {
  var player = Player.new([Move { ..jab, delay: 2 }, Move { ..kick, delay: 2 }, throw])
  expect timeline(edit player, "5P 5K") == ["throw on 1"]
  expect play(edit player, "5x20") == []
}

test "a move loses to what held it back, even if that never comes out" {
  var player = Player.new([Move { ..kick, buffer: each(0, 5) }, delayed_fireball])
  expect timeline(edit player, "2 3 6P 5K") == []
  expect play(edit player, "!5x20") == []
  expect notes(player)
    == ["P expired", "no fireball: not permitted", "K expired", "no kick: lost to fireball"]
}

test "a move loses to what held it back at the end, and not to an earlier action" {
  var player = Player.new([jab, Move { ..kick, buffer: 3 }, delayed_fireball])
  expect timeline(edit player, "5PK", permitted: [:jab, :kick]) == ["jab on 0"]
  expect play(edit player, "!2 !3") == []
  expect timeline(edit player, "6P 5 5") == ["fireball on 2"]
  expect notes(player).has("no kick: lost to fireball")
}

test "a move that two others held back in turn lost to the last" {
  slow_jab = Move { ..jab, priority: 1, delay: 3 }
  slow_fireball = Move { ..fireball, priority: 2, delay: 3 }
  played = whole_game([kick, slow_jab, slow_fireball], "2 3PK 6 !5x20")
  expect played.actions == []
  expect played.notes == [
    "P expired",
    "no jab: not permitted",
    "no fireball: not permitted",
    "K expired",
    "no kick: lost to fireball",
  ]
}

test "a move that's held back and then cleared isn't a near miss" {
  var player = Player.new([kick, delayed_fireball])
  expect timeline(edit player, "2 3 6P 5K") == []
  player.clear_buffer()
  expect play(edit player, "5x20") == []
  expect notes(player) == ["P was cleared", "K was cleared"]
}

test "a tie goes to the older press, even if that's the one with a delay" {
  var player = Player.new([jab, Move { ..kick, delay: 2 }])
  expect timeline(edit player, "5K 5P 5 5") == ["kick on 2", "jab on 3"]
}

test "pressing again doesn't start a delay again" {
  var player = Player.new([Move { ..jab, delay: 3 }])
  expect timeline(edit player, "5P 5 5P 5 5 5") == ["jab on 3", "jab on 5"]
}

test "a buffer of the delay plus the spread is enough for the first button" {
  var player = Player.new([kick, Move { ..throw, buffer: 4, delay: 2 }])
  expect timeline(edit player, "5P 5 5K 5 5 5") == ["throw on 4"]
}

test "a move whose first button won't outlast its delay holds others back until then" {
  var player = Player.new([kick, Move { ..throw, buffer: 3, delay: 2 }])
  expect timeline(edit player, "5P 5 5K 5 5 5") == ["kick on 4"]
}
