import motions { Outcome, Reason, Settings }
import ./fighter { Action, Player, jab, new_player, play }

fn outcomes(player: Player) -> List<Outcome<Action>> {
  player.history().flat_map(entry => entry.attempts.map(attempt => attempt.outcome))
}

test "each entry is a run of frames on which nothing changed" {
  var player = new_player()
  expect player.history().is_empty()
  expect play(edit player, "!5x3 !2x2 !2PK !2KP !6") == []
  history = player.history()
  expect history.map(entry => (entry.frame, entry.frames)) == [(0, 3), (3, 2), (5, 2), (7, 1)]
  expect history.map(entry => entry.direction) == [:neutral, :down, :down, :forward]
  expect history[2].buttons == ['P', 'K']
  expect history[2].attempts.map(attempt => attempt.trigger) == [:button('P'), :button('K')]
}

test "a button that a reading lists twice is shown once" {
  var player = Player.new([jab])
  expect play(edit player, "5PKP") == [:jab]
  expect player.history()[0].buttons == ['P', 'K']
  expect "{player.history()[0]}" == "  1 · P K\n      P gave jab\n      K expired"
  expect play(edit player, "5x10") == []
}

test "turning around starts a new entry, even if the direction is the same" {
  var player = new_player()
  _ = play(edit player, "2x3")
  _ = play(edit player, "2x2", facing: :left)
  expect player.history().map(entry => (entry.frames, entry.facing)) == [(3, :right), (2, :left)]
}

test "a press waits, and then is performed or expires" {
  var player = new_player()
  expect play(edit player, "!5P !5x3 !5P") == []
  expect outcomes(player) == [:waiting, :waiting]
  expect play(edit player, "!5") == []
  expect outcomes(player) == [:expired, :waiting]
  _ = play(edit player, "5")
  expect outcomes(player) == [:expired, :performed(:jab, 6)]
}

test "a press that the game cleared says so, and isn't a near miss" {
  var player = new_player()
  expect play(edit player, "!5P !5") == []
  player.clear_buffer()
  _ = play(edit player, "5x10")
  expect outcomes(player) == [:cleared(1)]
  expect player.history()[0].attempts[0].near_misses == []
}

test "a movement is listed only if it did something" {
  var player = new_player()
  _ = play(edit player, "6 5 6 2")
  expect outcomes(player) == [:performed(:dash, 2)]
}

test "old frames drop out, but a long hold keeps its whole length" {
  var player = new_player(Settings { history_frames: 3 })
  _ = play(edit player, "5P 4x1000 6P 6")
  expect player.history().map(entry => entry.frames) == [1000, 1, 1]
  _ = play(edit player, "6")
  expect player.history().map(entry => entry.frames) == [1, 2]
  expect outcomes(player) == [:performed(:boom, 1001)]
}

test "an entry prints with its presses and near misses" {
  var player = new_player()
  _ = play(edit player, "4x44 6Px2")
  expect player.history().map(entry => "{entry}")
    == [" 44 ←", "  2 → P\n      P gave jab\n      no boom: charged 1 frame too little"]
}

test "each outcome prints" {
  var player = new_player()
  _ = play(edit player, "6 5 6")
  expect play(edit player, "!6P") == []
  player.clear_buffer()
  expect play(edit player, "!6K") == []
  expect player.history()[2..].map(entry => "{entry}") == [
    "  1 →\n      the movement gave dash",
    "  1 → P\n      P was cleared",
    "  1 → K\n      K is waiting",
  ]
}

fn words_for(reason: Reason<Action>) -> Text { "{reason}" }

test words_for {
  :too_slow(2)                => "2 frames too slow"
  :pressed_early(1)           => "pressed 1 frame too early"
  :pressed_late(3)            => "pressed 3 frames too late"
  :missed(:charge(:back, 45)) => "missed the ← charge"
  :stray_direction            => "the stick strayed"
  :buttons_apart(2)           => "buttons 2 frames too far apart"
  :not_permitted              => "not permitted"
}
