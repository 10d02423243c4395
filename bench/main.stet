// Times an hour of play at 60 frames a second, by a player who mashes and has 120 commands.
import motions { Command, Controller, Direction, Motion, Reading, Stick }
import random { Rng }

const frame_count = 60 * 60 * 60
const command_count = 120
const buttons = [0, 1, 2, 3, 4, 5]

fn any_command(edit rng: Rng, action: Int) -> Command<Int, Int> {
  path = List.filled_by(rng.below(7), _ => Direction.all[rng.below(Direction.all.size)])
  motion = Motion.roll(path, window: 30, skips: rng.below(3))
  Command { action, buttons: [rng.below(buttons.size)], motion, priority: rng.below(3) }
}

fn any_reading(edit rng: Rng) -> Reading<Int> {
  stick = Stick { x: i16(rng.below(65_536) - 32_768), y: i16(rng.below(65_536) - 32_768) }
  Reading { stick, buttons: buttons.filter(_ => rng.below(4) == 0) }
}

fn main() {
  var rng = random.new(1)
  commands = List.filled_by(command_count, action => any_command(edit rng, action))
  everything = commands.map(command => command.action)
  var controller = Controller.new(commands), reading = Reading<Int> {}, actions = 0

  started = Clock.monotonic()
  for frame in 0..frame_count {
    if frame % 3 == 0 { reading = any_reading(edit rng) }
    permitted = everything.first_items(if frame % 20 == 0 { command_count } else { 10 })
    if controller.update(reading, :right, permitted) is not none { actions += 1 }
  }

  played = Clock.monotonic()
  entries = controller.history().size
  Console.print("history: {Clock.monotonic() - played} for {entries} entries")
  Console.print("update: {(played - started) / frame_count} a frame, for {actions} actions")
}
