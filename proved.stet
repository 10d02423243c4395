// Laws about several calls. This file is only here for their proofs, and users can't import it.
import ./motions { Controller, DeadZone, Direction, Facing, Opposites, Pad, Press, Reading, Stick }
import ./src/direction { seen_by }
import ./src/input { Input }
import ./src/pad { HeldFor }
import ./src/stick { is_on_edge, is_within }

pub data Frame { reading: Reading<Int>, facing: Facing, permitted: List<Int>, is_hit: Bool }

// Returns the presses behind each action. Every action has one, and no two actions share one.
pub fn play(edit player: Controller<Int, Int>, frames: [Frame]) -> List<List<Press<Int>>> {
  claim never_share_a_press(result)

  var actions = List<List<Press<Int>>>()
  for frame in frames {
    invariant never_share_a_press(actions)
    invariant every presses in actions {
      every press in presses { player.is_done_with(press) }
    }

    if frame.is_hit { player.clear_buffer() }
    if player.update(frame.reading, frame.facing, frame.permitted) is some(choice) {
      actions.push(choice.presses)
    }
  }

  actions
}

spec fn never_share_a_press(actions: [List<Press<Int>>]) -> Bool {
  every at, presses in actions {
    not presses.is_empty() and every earlier in 0..at {
      every press in presses { not actions[earlier].has(press) }
    }
  }
}

// Returns the character's direction on two frames on which only the stick is used.
pub fn steer(
  edit player: Controller<Int, Int>,
  first: Stick,
  second: Stick,
  facing: Facing,
) -> (Direction, Direction) {
  spec zone = (old player).game_settings().dead_zone

  // A resting stick doesn't move the character, and one that's pushed well out does.
  claim if is_within(first, zone.center, zone.radius) { result.0 is :neutral }
  claim if not is_within(first, zone.center, zone.radius + zone.margin) { result.0 is not :neutral }

  // Trembling between those is neither a tap nor letting go.
  claim if is_on_edge(second, zone) { (result.1 is :neutral) == (result.0 is :neutral) }

  _ = player.update(Reading { stick: first }, facing, [])
  before = player.direction()
  _ = player.update(Reading { stick: second }, facing, [])
  (before, player.direction())
}

// Two games start as mirror images, if their sticks rest at mirrored positions.
pub proof fn mirrors_at_first(zone: DeadZone, image: DeadZone, opposites: Opposites) {
  require are_mirrored_zones(zone, image)
  claim are_mirrored(Input<Int>.new(zone, opposites), Input<Int>.new(image, opposites))
}

// They stay so for as long as their readings are mirrored. Characters who face opposite ways then
// have the same directions and the same presses, and those are all that a command goes by.
pub proof fn mirrors_on_each_frame(
  a: Input<Int>,
  b: Input<Int>,
  reading: Reading<Int>,
  image: Reading<Int>,
  frame: Size,
) {
  require are_mirrored(a, b) and are_mirrored_sticks(reading.stick, image.stick)
  require image.pad == flipped(reading.pad) and image.buttons == reading.buttons

  spec (next_a, next_b) = (a.after(reading), b.after(image))
  claim are_mirrored(next_a, next_b)
  claim seen_by(:right, next_a.right, next_a.up) == seen_by(:left, next_b.right, next_b.up)
  claim seen_by(:left, next_a.right, next_a.up) == seen_by(:right, next_b.right, next_b.up)
  claim every press: Press<Int> {
    next_a.presses_since(a, frame).has(press) == next_b.presses_since(b, frame).has(press)
  }
}

spec fn are_mirrored(a: Input<Int>, b: Input<Int>) -> Bool {
  held: HeldFor = a.resolver.held_for
  are_mirrored_zones(a.dead_zone, b.dead_zone)
    and b.stick == flipped(a.stick)
    and b.buttons == a.buttons
    and b.resolver.rule == a.resolver.rule
    and b.resolver.held_for == HeldFor { ..held, left: held.right, right: held.left }
}

spec fn are_mirrored_zones(a: DeadZone, b: DeadZone) -> Bool {
  are_mirrored_sticks(a.center, b.center) and a.radius == b.radius and a.margin == b.margin
}

spec fn are_mirrored_sticks(a: Stick, b: Stick) -> Bool { Int(a.x) == -Int(b.x) and a.y == b.y }

spec fn flipped(pad: Pad) -> Pad { Pad { ..pad, left: pad.right, right: pad.left } }
