// Random games with few directions, few buttons and short allowances, so that commands often
// match, overlap and just miss.
import motions { Command, Direction, Facing, Motion, Pad, Reading, Step }
import random { Rng }

pub type Move = Command<Int, Int>
pub data Frame { direction: Direction, facing: Facing, buttons: List<Int>, permitted: List<Int> }
pub data Game { commands: List<Move>, frames: List<Frame> }

const directions: [Direction; 5] = [:neutral, :back, :down, :down_forward, :forward]
const actions = [0, 1, 2, 3]

pub fn Game.new(seed: u32) -> Game {
  var rng = random.new(seed)
  commands = List.filled_by(rng.below(7), _ => any_command(edit rng))
  var frame = Frame { direction: :neutral, facing: :right, buttons: [], permitted: [] }
  frames = List.filled_by(80, _ => {
    if rng.below(3) > 0 { frame.direction = directions[rng.below(directions.size)] }
    if rng.below(20) == 0 { frame = frame.turned() }
    if rng.below(2) == 0 { frame.buttons = [0, 1].filter(_ => rng.below(3) == 0) }
    if rng.below(3) == 0 { frame.permitted = actions.filter(_ => rng.below(2) == 0) }
    frame
  })

  Game { commands, frames }
}

fn any_command(edit rng: Rng) -> Move {
  buttons = [0, 1].filter(_ => rng.below(2) == 0)
  var steps = List.filled_by(rng.below(4), _ => any_step(edit rng, may_charge: true))
  if buttons.is_empty() { steps.push(any_step(edit rng, may_charge: false)) }
  motion = Motion {
    steps,
    window: rng.below(10),
    late: rng.below(4),
    early: rng.below(3),
    skips: rng.below(2),
    is_strict: rng.below(5) == 0,
  }

  buffer = rng.below(5)
  delay = if rng.below(4) == 0 { rng.below(buffer + 1) } else { 0 }
  Command {
    action: rng.below(actions.size),
    buttons,
    motion,
    priority: rng.below(2),
    buffer,
    delay,
    spread: rng.below(3),
  }
}

fn any_step(edit rng: Rng, may_charge: Bool) -> Step {
  direction = directions[rng.below(directions.size)]
  match rng.below(3) {
    0 if may_charge => :charge(direction, rng.below(5))
    1 => :at(direction)
    else => :toward(direction)
  }
}

// The same input, by a character who faces the other way.
pub fn Frame.turned(self) -> Frame {
  Frame { ..self, facing: if @facing is :left { :right } else { :left } }
}

pub fn Frame.reading(self) -> Reading<Int> {
  right = if @facing is :right { @direction.x } else { -@direction.x }
  pad = Pad { left: right < 0, right: right > 0, down: @direction.y < 0, up: @direction.y > 0 }
  Reading { pad, buttons: @buttons }
}
