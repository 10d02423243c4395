// Laws about several calls. This file is only here for their proofs, and users can't import it.
import ./motions {
  Choice, Command, Controller, DeadZone, Direction, Facing, Opposites, Pad, Press, Reading, Stick,
}
import ./src/command_rule { are_mashed, is_in_buffer, origin_of }
import ./src/direction { seen_by }
import ./src/input { Input }
import ./src/pad { HeldFor }
import ./src/stick { is_on_edge, is_within }

pub data Frame {
  reading: Reading<Int>,
  facing: Facing,
  permitted: List<Int>,
  is_frozen: Bool,
  is_hit: Bool,
}

// Returns the presses behind each action. Every action has one, and no two actions share one. Nor
// do two of them come from pressing one button during one freeze. A release counts as the press
// that put its button down.
pub fn play(edit player: Controller<Int, Int>, frames: [Frame]) -> List<List<Press<Int>>> {
  claim never_share_a_press(result)
  claim never_share_a_mash(result, player.frozen_frames())

  var actions = List<List<Press<Int>>>()
  for frame in frames {
    // A later action can't come from the same press, since both of its ends are done with.
    invariant never_share_a_press(actions)
    invariant every presses in actions {
      every press in presses { player.is_done_with(press) }
    }

    // A later action can't come from the same mashing, since the buffer has none of it left.
    invariant never_share_a_mash(actions, player.frozen_frames())
    invariant every presses in actions {
      every press in presses { player.is_done_with_freeze_of(press) }
    }

    if frame.is_hit { player.clear_buffer() }
    proof past_freezes_stay(player.frozen_frames(), frame.is_frozen)
    if play_frame(edit player, frame) is some(choice) { actions.push(choice.presses) }
  }

  actions
}

// An action finishes with its presses, their releases and the freezes that they were made in, and
// no later frame reopens one.
fn play_frame(edit player: Controller<Int, Int>, frame: Frame) -> Choice<Int, Int>? {
  spec used = if result is some(choice) { choice.presses } else { [] }
  claim player.frozen_frames() == (old player).frozen_frames() + [frame.is_frozen]
  claim every press in used { player.is_done_with(press) }
  claim every other: Press<Int> {
    if (old player).is_done_with(other) {
      player.is_done_with(other) and every press in used { origin_of(press) != origin_of(other) }
    }
  }

  claim every press in used { player.is_done_with_freeze_of(press) }
  claim every other: Press<Int> {
    if (old player).is_done_with_freeze_of(other) {
      player.is_done_with_freeze_of(other) and every press in used {
        not are_mashed(origin_of(press), origin_of(other), player.frozen_frames())
      }
    }
  }

  proof past_freezes_stay(player.frozen_frames(), frame.is_frozen)
  player.update(frame.reading, frame.facing, frame.permitted, frame.is_frozen)
}

proof fn past_freezes_stay(frozen: [Bool], is_frozen: Bool) {
  claim every other: Press<Int> {
    every press: Press<Int> {
      if are_mashed(press, other, frozen + [is_frozen])
          and any frame in other.frame..frozen.size { not frozen[frame] } {
        are_mashed(press, other, frozen)
      }
    }
  }
}

spec fn never_share_a_press(actions: [List<Press<Int>>]) -> Bool {
  every at, presses in actions {
    not presses.is_empty() and every earlier in 0..at {
      every press in presses {
        every other in actions[earlier] { origin_of(press) != origin_of(other) }
      }
    }
  }
}

spec fn never_share_a_mash(actions: [List<Press<Int>>], frozen: [Bool]) -> Bool {
  every at, presses in actions {
    every earlier in 0..at {
      every press in presses {
        every other in actions[earlier] {
          not are_mashed(origin_of(press), origin_of(other), frozen)
        }
      }
    }
  }
}

// Freezes within the allowance cost a press none of its buffer. Nor does any freeze add to the
// ordinary frames that it lasts for, or keep it for longer than the allowance.
pub proof fn freezes_cost_no_buffer(
  command: Command<Int, Int>,
  press: Press<Int>,
  frozen: [Bool],
  now: Size,
) {
  require press.frame <= now <= frozen.size

  spec stopped = frozen[press.frame..now].count(is_frozen => is_frozen)
  spec running = now - press.frame - stopped
  spec lasts = is_in_buffer(command, press, frozen, now)
  claim if stopped <= command.freeze_allowance and running <= command.buffer { lasts }
  claim if lasts { running <= command.buffer }
  claim if lasts {
    now - press.frame <= command.buffer + command.freeze_allowance
  }
}

// Once a press is too old for a command, it stays so, even if it's still waiting for another.
pub proof fn no_freeze_brings_a_press_back(
  command: Command<Int, Int>,
  press: Press<Int>,
  frozen: [Bool],
  now: Size,
  later: Size,
) {
  require now <= later and not is_in_buffer(command, press, frozen, now)
  claim not is_in_buffer(command, press, frozen, later)
}

// Returns the character's direction on two frames on which only the stick is used.
pub fn steer(
  edit player: Controller<Int, Int>,
  first: Stick,
  second: Stick,
  facing: Facing,
) -> (Direction, Direction) {
  spec zone = (old player).game_settings().dead_zone

  // A resting stick doesn't move the character, and one that's pushed well out does.
  claim if is_within(first, zone.center, zone.radius) { result.0 is :neutral }
  claim if not is_within(first, zone.center, zone.radius + zone.margin) { result.0 is not :neutral }

  // Trembling between those is neither a tap nor letting go.
  claim if is_on_edge(second, zone) { (result.1 is :neutral) == (result.0 is :neutral) }

  _ = player.update(Reading { stick: first }, facing, [])
  before = player.direction()
  _ = player.update(Reading { stick: second }, facing, [])
  (before, player.direction())
}

// Two games start as mirror images, if their sticks rest at mirrored positions.
pub proof fn mirrors_at_first(zone: DeadZone, image: DeadZone, opposites: Opposites) {
  require are_mirrored_zones(zone, image)
  claim are_mirrored(Input<Int>.new(zone, opposites), Input<Int>.new(image, opposites))
}

// They stay so for as long as their readings are mirrored. Characters who face opposite ways then
// have the same directions and the same presses. Releases follow from those and the buttons, and a
// command goes by nothing else.
pub proof fn mirrors_on_each_frame(
  a: Input<Int>,
  b: Input<Int>,
  reading: Reading<Int>,
  image: Reading<Int>,
  frame: Size,
) {
  require are_mirrored(a, b) and are_mirrored_sticks(reading.stick, image.stick)
  require image.pad == flipped(reading.pad) and image.buttons == reading.buttons

  spec (next_a, next_b) = (a.after(reading), b.after(image))
  claim are_mirrored(next_a, next_b)
  claim seen_by(:right, next_a.right, next_a.up) == seen_by(:left, next_b.right, next_b.up)
  claim seen_by(:left, next_a.right, next_a.up) == seen_by(:right, next_b.right, next_b.up)
  claim every press: Press<Int> {
    next_a.presses_since(a, frame).has(press) == next_b.presses_since(b, frame).has(press)
  }
}

spec fn are_mirrored(a: Input<Int>, b: Input<Int>) -> Bool {
  held: HeldFor = a.resolver.held_for
  are_mirrored_zones(a.dead_zone, b.dead_zone)
    and b.stick == flipped(a.stick)
    and b.buttons == a.buttons
    and b.resolver.rule == a.resolver.rule
    and b.resolver.held_for == HeldFor { ..held, left: held.right, right: held.left }
}

spec fn are_mirrored_zones(a: DeadZone, b: DeadZone) -> Bool {
  are_mirrored_sticks(a.center, b.center) and a.radius == b.radius and a.margin == b.margin
}

spec fn are_mirrored_sticks(a: Stick, b: Stick) -> Bool { Int(a.x) == -Int(b.x) and a.y == b.y }

spec fn flipped(pad: Pad) -> Pad { Pad { ..pad, left: pad.right, right: pad.left } }
