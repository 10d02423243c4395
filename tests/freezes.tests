// Presses through hit-stop. In a script, a word that begins with * is frozen.
import motions { Command }
import ./fighter { Action, Player, choices, notes, play }

type Move = Command<Char, Action>

const jab = Move { action: :jab, buttons: ['P'] }

// Plays a script, and lists its actions as in "jab on 4".
fn timeline(edit player: Player, script: Str) -> List<Text> {
  var actions = List<Text>()
  for frame, result in choices(edit player, script) {
    if result is some(choice) { actions.push("{choice.action} on {frame}") }
  }

  actions
}

test "a new entry begins where a freeze begins or ends" {
  var player = Player.new([jab])
  expect timeline(edit player, "6 *6 *6Px2 6Px2") == ["jab on 4"]
  expect player.history().map(entry => entry.is_frozen) == [false, true, true, false]
  expect player.history().map(entry => "{entry}")
    == ["  1 →", "  1 → (frozen)", "  2 → P (frozen)\n      P gave jab", "  2 → P"]
}

test "nothing is permitted on a frozen frame, whatever the game lists" {
  var player = Player.new([jab])
  expect play(edit player, "*5P *5x99", permitted: [:jab]) == []
  expect notes(player) == ["P expired", "no jab: not permitted"]
}

test "directions and charges are read during a freeze" {
  var player = Player.new([jab])
  expect play(edit player, "6x3 *3x4", facing: :left) == []
  expect player.direction() == :down_back and player.charge(:back) == 7
}
