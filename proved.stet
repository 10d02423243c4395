// Laws about several calls. This file is only here for their proofs, and users can't import it.
import ./motions { Controller, Direction, Facing, Press, Reading, Stick }
import ./src/stick { is_on_edge, is_within }

pub data Frame { reading: Reading<Int>, facing: Facing, permitted: List<Int>, is_hit: Bool }

// Returns the presses behind each action. Every action has one, and no two actions share one.
pub fn play(edit player: Controller<Int, Int>, frames: [Frame]) -> List<List<Press<Int>>> {
  claim never_share_a_press(result)

  var actions = List<List<Press<Int>>>()
  for frame in frames {
    invariant never_share_a_press(actions)
    invariant every presses in actions {
      every press in presses { player.is_done_with(press) }
    }

    if frame.is_hit { player.clear_buffer() }
    if player.update(frame.reading, frame.facing, frame.permitted) is some(choice) {
      actions.push(choice.presses)
    }
  }

  actions
}

spec fn never_share_a_press(actions: [List<Press<Int>>]) -> Bool {
  every at, presses in actions {
    not presses.is_empty() and every earlier in 0..at {
      every press in presses { not actions[earlier].has(press) }
    }
  }
}

// Returns the character's direction on two frames on which only the stick is used.
pub fn steer(
  edit player: Controller<Int, Int>,
  first: Stick,
  second: Stick,
  facing: Facing,
) -> (Direction, Direction) {
  spec zone = (old player).game_settings().dead_zone

  // A resting stick doesn't move the character, and one that's pushed well out does.
  claim if is_within(first, zone.center, zone.radius) { result.0 is :neutral }
  claim if not is_within(first, zone.center, zone.radius + zone.margin) { result.0 is not :neutral }

  // Trembling between those is neither a tap nor letting go.
  claim if is_on_edge(second, zone) { (result.1 is :neutral) == (result.0 is :neutral) }

  _ = player.update(Reading { stick: first }, facing, [])
  before = player.direction()
  _ = player.update(Reading { stick: second }, facing, [])
  (before, player.direction())
}
