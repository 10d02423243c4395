// What the history says of a command when another action took its press. fighter.tests says how to
// read a script.
import motions { Motion }
import random
import ./fighter { Move, Player, fireball, jab, notes, play, released_fireball, throw, whole_game }

test "a release lost to its press's jab, if its move is permitted within its buffer" {
  (script, reason) = each(
    ("5P *2P *3P *6 *5x9", "lost to jab"),
    ("5P !5Px9 !2P !3P !6 !5x4", "lost to jab"),
    ("5P !5Px9 !2P !3P !6 !5x5", "not permitted"),
  )

  played = whole_game([jab, released_fireball], script)
  expect played.actions == ["jab on 0"]
  expect played.notes.last_items(2)
    == ["letting go of P was dropped for jab", "no fireball: {reason}"]
}

test "so did one that was dropped before its roll was finished" {
  var player = Player.new([jab, released_fireball])
  expect play(edit player, "!2P !3P 3", permitted: [:jab]) == [:jab]
  expect play(edit player, "6 5x20") == []
  expect notes(player).last() == "no fireball: lost to jab"
}

test "a throw lost to its punch's jab, if it's permitted within its buffer" {
  (script, reason) = each(
    ("5P *5PK *5x10", "lost to jab"),
    ("5P !5PK !5x3", "lost to jab"),
    ("5P !5PK !5x4", "not permitted"),
    ("5P !5PK !5x11", "not permitted"),
  )

  played = whole_game([jab, throw], script)
  expect played.actions == ["jab on 0"]
  expect played.notes == ["P gave jab", "K expired", "no throw: {reason}"]
}

test "a move that wasn't permitted when a jab took its finished input wasn't permitted" {
  var player = Player.new([jab, fireball])
  expect play(edit player, "2 3") == []
  expect play(edit player, "6P", permitted: [:jab]) == [:jab]
  expect play(edit player, "5x20") == []
  expect notes(player) == ["P gave jab", "no fireball: not permitted"]
}

test "a player who watches the history during the hit-stop isn't told that it's not permitted" {
  var player = Player.new([jab, released_fireball])
  expect play(edit player, "5P *2P *3P *6 *5x{each(0..=9)}") == [:jab]
  expect notes(player) == ["P gave jab", "no fireball: pressed 3 frames too early"]
}

test "too early is counted as if the jab had come out as soon as its delay allowed" {
  (delay, script, actions, frames) = each(
    (0, "!2 !3P 3x3 6", "jab on 2", 4),
    (0, "!2 !3P !3x2 3 6", "jab on 4", 4),
    (0, "5P *5x8 *2x2 *3 *3P 3x3 6", "jab on 0, jab on 13", 4),
    (1, "2 3P 3x3 6", "jab on 2", 3),
    (1, "!2 !3P !3x2 3 6", "jab on 4", 3),
  )

  played = whole_game([Move { ..jab, delay }, fireball], script)
  expect played.actions.join(", ") == actions
  expect played.notes.last() == "no fireball: pressed {frames} frames too early"
}

test "the other action's delay runs from the last of its own presses" {
  line = "no fireball: pressed 3 frames too early"
  commands = [fireball, Move { ..throw, delay: 1 }]
  kick_first = whole_game(commands, "2 3K 3PK 3x3 6")
  expect kick_first.actions == ["throw on 3"]
  expect kick_first.notes == ["K gave throw", "P gave throw", line]

  punch_first = whole_game(commands, "2 3P 3PK 3x3 6")
  expect punch_first.actions == ["throw on 3"]
  expect punch_first.notes == ["P gave throw", line, "K gave throw"]
}

test "it's counted from the motion's allowance if nothing took the press before the motion's end" {
  line = "no fireball: pressed 2 frames too early"
  with_jab = whole_game([jab, fireball], "!2 !3P !3x3 6")
  expect with_jab.actions == ["jab on 5"]
  expect with_jab.notes == ["P gave jab", line]

  alone = whole_game([fireball], "2 3P 3x3 6")
  expect alone.actions == []
  expect alone.notes == ["P expired", line]
}

test "a dropped release is counted from the motion's allowance too" {
  expect whole_game([jab, released_fireball], each("5Px21 5x2 2 3 6", "!5Px2 5x2 2 3 6")).notes
      .last()
    == "no fireball: pressed 2 frames too early"
}

test "a press that's too early by more than the game explains isn't called so" {
  expect whole_game([jab, fireball], "!2 !3P 3x9 6").notes.last()
    == "no fireball: pressed 10 frames too early"
  expect whole_game([jab, fireball], "!2 !3P 3x10 6").notes
    == whole_game([jab, fireball], "2 3P 3x10 6").notes
}

// A fireball's roll that ends on frame `finish`, with one punch. Its first `busy` words get a mark.
fn roll_script(finish: Size, press: Int, busy: Size, mark: Str) -> Text {
  words = List.filled_by(finish + 1, frame => {
    digit = if frame == 0 { 2 } else if frame < finish { 3 } else { 6 }
    "{if frame < busy { mark } else { "" }}{digit}{if frame == press { "P" } else { "" }}"
  })

  words.join(" ")
}

test "pressing as much later as the history says gives the move, whenever a recovery ends" (
  seed: u32,
) {
  var rng = random.new(seed)
  (delay, early, mark) = (rng.below(4), rng.below(5), each("!", "*"))
  commands = [
    Move { ..jab, delay },
    Move { ..fireball, motion: Motion { ..fireball.motion, early } },
  ]

  // The jab comes out before the roll is finished.
  press = 1 + rng.below(4)
  finish = press + delay + 1 + rng.below(10 - delay)
  busy = rng.below(min(finish, press + jab.buffer + 1))
  played = whole_game(commands, roll_script(finish, press, busy, mark))
  expect played.actions == ["jab on {max(press + delay, busy)}"]

  advice = played.notes[1].strip_prefix("no fireball: pressed ") else panic("it was too early")
  frames = advice.cut(' ').0.to_int() else panic("it says by how much")
  expect whole_game(commands, roll_script(finish, press + frames, busy, mark)).actions
    == ["fireball on {finish}"]

  // Any less wouldn't do for a player who's free.
  expect whole_game(commands, roll_script(finish, press + frames - 1, 0, mark)).notes[0]
    == "P gave jab"
}
