// A law about a whole game. This file is only here for its proof, and users can't import it.
import ./motions { Controller, Facing, Press, Reading }

pub data Frame { reading: Reading<Int>, facing: Facing, permitted: List<Int>, is_hit: Bool }

// Returns the presses behind each action. Every action has one, and no two actions share one.
pub fn play(edit player: Controller<Int, Int>, frames: [Frame]) -> List<List<Press<Int>>> {
  claim never_share_a_press(result)

  var actions = List<List<Press<Int>>>()
  for frame in frames {
    invariant never_share_a_press(actions)
    invariant every presses in actions {
      every press in presses { player.is_done_with(press) }
    }

    if frame.is_hit { player.clear_buffer() }
    if player.update(frame.reading, frame.facing, frame.permitted) is some(choice) {
      actions.push(choice.presses)
    }
  }

  actions
}

spec fn never_share_a_press(actions: [List<Press<Int>>]) -> Bool {
  every at, presses in actions {
    not presses.is_empty() and every earlier in 0..at {
      every press in presses { not actions[earlier].has(press) }
    }
  }
}
