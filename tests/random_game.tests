// Random games with short allowances, each of which keeps to a few directions, so that commands
// often match, overlap and just miss.
import motions {
  Command, Controller, Choice, DeadZone, Direction, Facing, Motion, Opposites, Pad, Reading,
  Settings, Step, Stick,
}
import random { Rng }

pub type Move = Command<Int, Int>
pub type Player = Controller<Int, Int>

// A stick's position from where it rests. The angle is counterclockwise from the right.
pub data Tilt { degrees: Int = 0, percent: Int = 0 }

pub data Frame {
  tilt: Tilt = Tilt {},
  pad: Pad = Pad {},
  buttons: List<Int> = [],
  facing: Facing = :right,
  permitted: List<Int> = [],
  is_frozen: Bool = false,

  // Whether the game clears the buffer just before this frame.
  is_hit: Bool = false,
}

pub fn Frame.permits(self, action: Int) -> Bool { not @is_frozen and @permitted.has(action) }

pub data Game { commands: List<Move>, settings: Settings, frames: List<Frame> }

const actions = [0, 1, 2, 3]

pub fn Game.new(seed: u32, has_freezes: Bool, has_releases: Bool) -> Game {
  var rng = random.new(seed)
  directions = List.filled_by(3 + rng.below(4), _ => one_of(edit rng, Direction.all))
  buttons = [0, 1, 2].first_items(2 + rng.below(2))
  commands = List.filled_by(rng.below(7), _ => any_command(edit rng, directions, buttons))
  settings = any_settings(edit rng)
  var frame = Frame {}
  frames = List.filled_by(80, _ => {
    if rng.below(20) == 0 { frame.facing = opposite(frame.facing) }
    if rng.below(3) > 0 {
      frame.aim(edit rng, one_of(edit rng, directions), settings.dead_zone)
    }

    if rng.below(2) == 0 { frame.buttons = buttons.filter(_ => rng.below(3) == 0) }

    // Three buttons seldom go down together by chance.
    if rng.below(8) == 0 { frame.buttons = buttons.list() }
    if rng.below(3) == 0 { frame.permitted = actions.filter(_ => rng.below(2) == 0) }

    // A game may map two keys to one button.
    if rng.below(8) == 0 {
      frame.buttons += frame.buttons.filter(_ => rng.below(2) == 0)
    }

    rng.shuffle(edit frame.buttons)
    frame.is_hit = rng.below(25) == 0
    frame
  })

  var game = Game { commands, settings, frames }
  if has_freezes { game.add_freezes(edit rng) }
  if has_releases { game.add_releases(edit rng) }
  game
}

// About half of the commands that have buttons keep one of them, and accept its release.
fn Game.add_releases(edit self, edit rng: Rng) {
  for edit command in @commands {
    if command.buttons.is_empty() or rng.below(2) == 0 { continue }
    command = Command { ..command, buttons: command.buttons[..1], accepts_release: true }
  }
}

// Some freezes are within an allowance and some outlast it, and a press can wait through several.
fn Game.add_freezes(edit self, edit rng: Rng) {
  for edit command in @commands {
    command.freeze_allowance = one_of(edit rng, [0, 1, 2, 4, 8, 60])
  }

  typical_length = one_of(edit rng, [2, 5, 12])
  var is_frozen = false
  for edit frame in @frames {
    if rng.below(if is_frozen { typical_length } else { 5 }) == 0 { is_frozen = not is_frozen }
    frame.is_frozen = is_frozen
  }
}

fn one_of<Item: Copy + Owned>(edit rng: Rng, items: [Item]) -> Item { items[rng.below(items.size)] }

// The dead zone's edges are at odd percents and the stick is at even ones, so that rounding never
// decides which side of an edge it's on.
fn any_settings(edit rng: Rng) -> Settings {
  center = Stick { x: i16(rng.below(12_001) - 6000), y: i16(rng.below(12_001) - 6000) }
  dead_zone = DeadZone { center, radius: 11 + 2 * rng.below(15), margin: 2 * rng.below(6) }
  opposites = one_of(edit rng, Opposites.all)
  Settings { dead_zone, opposites, near_miss_frames: one_of(edit rng, [0, 1, 3, 10, 10]) }
}

fn any_command(edit rng: Rng, directions: [Direction], choices: [Int]) -> Move {
  var buttons = choices.list()
  rng.shuffle(edit buttons)
  buttons.truncate(rng.below(choices.size + 1))
  var steps = List.filled_by(rng.below(4), _ => any_step(edit rng, directions, may_charge: true))
  if buttons.is_empty() {
    steps.push(any_step(edit rng, directions, may_charge: false))
  }

  motion = Motion {
    steps,
    window: rng.below(10),
    late: rng.below(4),
    early: rng.below(3),
    skips: rng.below(3),
    is_strict: rng.below(5) == 0,
  }

  buffer = rng.below(5)
  delay = if rng.below(2) == 0 { rng.below(buffer + 1) } else { 0 }
  Command {
    action: rng.below(actions.size),
    buttons,
    motion,
    priority: rng.below(2),
    buffer,
    delay,
    spread: rng.below(3),
  }
}

fn any_step(edit rng: Rng, directions: [Direction], may_charge: Bool) -> Step {
  direction = one_of(edit rng, directions)
  match rng.below(3) {
    0 if may_charge => :charge(direction, rng.below(5))
    1 => :at(direction)
    else => :toward(direction)
  }
}

// Tries for a direction with the stick or the pad. Sometimes the stick is near an edge of the dead
// zone or of its slice, and sometimes the pad has other switches down.
fn Frame.aim(edit self, edit rng: Rng, direction: Direction, zone: DeadZone) {
  right = if @facing is :right { direction.x } else { -direction.x }
  @pad = Pad {}
  @tilt = Tilt { degrees: rng.below(360), percent: 2 * rng.below(zone.radius / 2 + 1) }
  if direction is :neutral or rng.below(2) == 0 {
    @pad = Pad { left: right < 0, right: right > 0, down: direction.y < 0, up: direction.y > 0 }
  } else {
    angle = F64(direction.y).atan2(F64(right)).to_degrees().round().to_int_clamped(-180, 180)
    @tilt = Tilt { degrees: angle + rng.below(55) - 27, percent: 80 }
  }

  if rng.below(5) == 0 {
    @tilt.percent = zone.radius - 1 + 2 * rng.below(zone.margin / 2 + 2)
  }

  if rng.below(5) == 0 {
    @pad.left = @pad.left or rng.below(2) == 0
    @pad.right = @pad.right or rng.below(2) == 0
    @pad.down = @pad.down or rng.below(2) == 0
    @pad.up = @pad.up or rng.below(2) == 0
  }
}

fn opposite(facing: Facing) -> Facing {
  if facing is :left { :right } else { :left }
}

// The same game, with left and right swapped throughout.
pub fn Game.mirrored(self) -> Game {
  var image = copy self
  image.settings.dead_zone.center.x = -@settings.dead_zone.center.x
  for edit frame in image.frames {
    frame.tilt.degrees = 180 - frame.tilt.degrees
    frame.pad = Pad { ..frame.pad, left: frame.pad.right, right: frame.pad.left }
    frame.facing = opposite(frame.facing)
  }

  image
}

pub fn Game.new_player(self) -> Player { Player.new(@commands, @settings) }

// Gives the player one of the game's frames.
pub fn Game.play(self, edit player: Player, frame: Frame) -> Choice<Int, Int>? {
  center = @settings.dead_zone.center
  angle = F64(frame.tilt.degrees).to_radians()
  stick = Stick {
    x: center.x + share_of_full_tilt(frame.tilt.percent, angle.cos()),
    y: center.y + share_of_full_tilt(frame.tilt.percent, angle.sin()),
  }

  if frame.is_hit { player.clear_buffer() }
  reading = Reading { stick, pad: frame.pad, buttons: frame.buttons }
  player.update(reading, frame.facing, frame.permitted, frame.is_frozen)
}

fn share_of_full_tilt(percent: Int, part: F64) -> i16 {
  i16((327.67 * F64(percent) * part).round().to_int_clamped(-32_767, 32_767))
}
