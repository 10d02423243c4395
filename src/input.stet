// Cleans up each frame's reading, and finds what was newly pressed in it.
import ./direction { Lean }
import ./pad { Opposites, Pad, Resolver, is_faithful }
import ./stick { DeadZone, Stick, is_within, switches }

// A controller's state on one frame. `buttons` has every button that's down, not just new ones.
pub data Reading<Button: Equal + Copy + Owned> {
  stick: Stick = Stick {},
  pad: Pad = Pad {},
  buttons: List<Button> = [],
}

// Moving the stick or the pad counts as a press too, for commands that have no button. So does
// letting go of a button, for those that accept it. `release` has the frame on which the button had
// gone down.
pub type Trigger<Button: Equal + Copy + Owned> = button(Button) | movement | release(Button, Size)

pub data Press<Button: Equal + Copy + Owned> { trigger: Trigger<Button>, frame: Size }

// The press that a release is the end of. Any other is its own origin.
pub fn Press.origin(self) -> Press<Button> {
  if @trigger is :release(button, frame) { Press { trigger: :button(button), frame } } else { self }
}

// What the player is holding, without drift or opposites.
pub type Input<Button: Equal + Copy + Owned> {
  pub readonly dead_zone: DeadZone,
  pub readonly stick: Pad,
  pub readonly resolver: Resolver,
  pub readonly right: Lean,
  pub readonly up: Lean,
  pub readonly buttons: List<Button>,
}
  claim @resolver.gives(@right, @up)

pub fn Input.new(dead_zone: DeadZone, opposites: Opposites) -> Input<Button> {
  claim result.dead_zone == dead_zone and result.resolver.rule == opposites
  claim result.stick == Pad {} and result.right == 0 and result.up == 0 and result.buttons == []

  Input { dead_zone, stick: Pad {}, resolver: Resolver(opposites), right: 0, up: 0, buttons: [] }
}

// What's held after the next frame's reading.
pub fn Input.after(self, reading: Reading<Button>) -> Input<Button> {
  claim result.buttons == reading.buttons and result.dead_zone == @dead_zone
  claim result.stick == switches(reading.stick, @dead_zone, @stick)
  claim result.resolver.rule == @resolver.rule
  claim result.resolver.held_for == @resolver.held_for.after(result.stick.union(reading.pad))
  claim result.ignores_resting_stick(reading)

  var resolver = @resolver
  tilt = switches(reading.stick, @dead_zone, @stick)
  (right, up) = resolver.resolve(tilt.union(reading.pad))
  Input { dead_zone: @dead_zone, stick: tilt, resolver, right, up, buttons: reading.buttons }
}

// The presses of a frame, given what was held on the one before. grip.stet finds its releases.
pub fn Input.presses_since(self, before: Input<Button>, frame: Size) -> List<Press<Button>> {
  claim every press: Press<Button> {
    result.has(press) == (press.frame == frame and is_new(press.trigger, before, self))
  }

  var presses = List<Press<Button>>()
  for button in @buttons {
    if not before.buttons.has(button) {
      presses.push_unique(Press { trigger: :button(button), frame })
    }
  }

  if (@right, @up) != (before.right, before.up) {
    presses.push(Press { trigger: :movement, frame })
  }

  presses
}

// A button is pressed only on the frame that it goes down.
spec fn is_new<Button: Equal + Copy + Owned>(
  trigger: Trigger<Button>,
  before: Input<Button>,
  after: Input<Button>,
) -> Bool {
  match trigger {
    :button(button) => after.buttons.has(button) and not before.buttons.has(button)
    :movement => after.right != before.right or after.up != before.up
    :release(_, _) => false
  }
}

// While the stick is in its dead zone, the pad alone gives the direction.
pub spec fn Input.ignores_resting_stick(self, reading: Reading<Button>) -> Bool {
  not is_within(reading.stick, @dead_zone.center, @dead_zone.radius)
    or (is_faithful(@right, reading.pad.left, reading.pad.right)
      and is_faithful(@up, reading.pad.down, reading.pad.up))
}
