// A slow, plain statement of what a player holds and presses. It goes by the stick's angle, and
// settles opposites by looking back through the game.
import motions { DeadZone, Direction, Opposites, Pad, Press, Trigger }
import ./random_game { Frame, Game, Tilt }

// What's held on one frame, on the screen and as the character sees it.
pub data Held { screen: Pad, direction: Direction }

pub fn held_in(game: Game) -> List<Held> {
  var stick = Pad {}, pads = List<Pad>()
  game.frames.map(frame => {
    stick = stick_after(stick, frame.tilt, game.settings.dead_zone)
    pads.push(Pad {
      left: stick.left or frame.pad.left,
      right: stick.right or frame.pad.right,
      down: stick.down or frame.pad.down,
      up: stick.up or frame.pad.up,
    })

    screen = without_opposites(pads, game.settings.opposites)
    Held { screen, direction: seen(screen, faces_right: frame.facing is :right) }
  })
}

pub fn is_pressed(trigger: Trigger<Int>, at: Int, frames: [Frame], held: [Held]) -> Bool {
  match trigger {
    :button(button) =>
      frames[at].buttons.has(button) and not (frames.get(at - 1)?.buttons.has(button) else false)
    :movement => held[at].screen != (held.get(at - 1)?.screen else Pad {})
    :release(button, _) => release_on(button, at, frames)?.trigger == trigger
  }
}

// A button's release, if this is the first frame on which it's up after being down.
pub fn release_on(button: Int, at: Int, frames: [Frame]) -> Press<Int>? {
  if frames[at].buttons.has(button) { return none }
  since = 1 + (frames[..at].find_last_where(frame => not frame.buttons.has(button)) else -1)
  if since < at { Press { trigger: :release(button, since), frame: at } } else { none }
}

fn stick_after(before: Pad, tilt: Tilt, zone: DeadZone) -> Pad {
  if tilt.percent <= zone.radius { return Pad {} }
  if tilt.percent <= zone.radius + zone.margin and before == Pad {} { return Pad {} }
  Pad {
    right: points(tilt, 0, before.right),
    up: points(tilt, 90, before.up),
    left: points(tilt, 180, before.left),
    down: points(tilt, 270, before.down),
  }
}

// A switch closes once the stick is more than 25 degrees from the other axis, and opens below 20.
fn points(tilt: Tilt, degrees: Int, was_closed: Bool) -> Bool {
  away = ((tilt.degrees - degrees + 180).floor_mod(360) - 180).abs()
  if was_closed { 90 - away >= 20 } else { 90 - away > 25 }
}

fn without_opposites(pads: [Pad], rule: Opposites) -> Pad {
  left = held_for(pads, pad => pad.left)
  right = held_for(pads, pad => pad.right)
  down = held_for(pads, pad => pad.down)
  up = held_for(pads, pad => pad.up)
  Pad {
    left: wins(rule, left, right),
    right: wins(rule, right, left),
    down: wins(rule, down, up),
    up: wins(rule, up, down) or (rule is :up_wins and up > 0),
  }
}

fn held_for(pads: [Pad], is_down: fn(Pad) -> Bool) -> Int {
  pads.reversed().find_where(pad => not is_down(pad)) else pads.size
}

fn wins(rule: Opposites, frames: Int, opposite_frames: Int) -> Bool {
  if frames == 0 or opposite_frames == 0 { return frames > 0 }
  (rule is :first_wins and frames > opposite_frames)
    or (rule is :last_wins and frames < opposite_frames)
}

fn seen(screen: Pad, faces_right: Bool) -> Direction {
  var parts = List<Text>()
  if screen.down { parts.push("down") }
  if screen.up { parts.push("up") }
  if screen.left or screen.right {
    parts.push(if screen.right == faces_right { "forward" } else { "back" })
  }

  if parts.is_empty() { return :neutral }
  Direction.from_name(parts.join("_")) else panic("opposites were settled")
}
