// A training mode. It plays some recorded tries at a fighter's moves, and prints each one's
// history.
import motions { Command, Controller, Facing, Motion, Reading, Stick }

type Button = punch | kick

// After an action, the fighter can't act for its number of frames.
table Action | recovery: Int {
  jab        | 12
  sweep      | 25
  fireball   | 40
  uppercut   | 45
  boom       | 30
  dash       | 16
}

const specials: List<Action> = [:fireball, :uppercut, :boom]

fn commands() -> List<Command<Button, Action>> {
  quarter_circle = Motion.roll([:down, :down_forward, :forward])
  zigzag = Motion.roll([:forward, :down, :down_forward])
  [
    Command { action: :jab, buttons: [:punch] },
    Command { action: :sweep, buttons: [:kick], motion: Motion.holding(:down) },
    Command { action: :fireball, buttons: [:punch], motion: quarter_circle },
    Command { action: :uppercut, buttons: [:punch], motion: zigzag, priority: 1 },
    Command { action: :boom, buttons: [:punch], motion: Motion.charge(:back, 45, :forward) },
    Command { action: :dash, motion: Motion.double_tap(:forward) },
  ]
}

// The game's loop. A real one would get each reading from the device. With `jabs_hit`, a jab
// freezes the game, and its recovery can be canceled into a special move.
fn practice(
  title: Str,
  facing: Facing,
  recording: [List<Reading<Button>>],
  jabs_hit: Bool = false,
) {
  var controller = Controller.new(commands()), recovery = 0, hit_stop = 0, has_hit = false
  for reading in recording.flat_map(part => part) {
    permitted = Action.all.filter(action => recovery == 0 or (has_hit and specials.has(action)))
    if controller.update(reading, facing, permitted, is_frozen: hit_stop > 0) is some(choice) {
      recovery = choice.action.recovery
      has_hit = jabs_hit and choice.action is :jab
      hit_stop = if has_hit { 12 } else { 0 }
    } else if hit_stop > 0 {
      hit_stop -= 1
    } else if recovery > 0 {
      recovery -= 1
    }
  }

  Console.print(title)
  for entry in controller.history() { Console.print("{entry}") }
  Console.print("")
}

// Some frames with the stick at x and y.
fn hold(frames: Size, x: F64, y: F64, buttons: [Button] = []) -> List<Reading<Button>> {
  stick = Stick.from_floats(x, y) else panic("the recordings have finite positions")
  List.filled(frames, Reading { stick, buttons })
}

fn main() {
  practice("A fireball to the left, on a stick that drifts", :left, [
    hold(9, 0.15, 0.1),
    hold(3, 0.1, -1.0),
    hold(2, -0.6, -0.8),
    hold(2, -1.0, 0.1, [:punch]),
  ])
  practice("A roll that cuts the corner", :right, [hold(3, 0.0, -1.0), hold(2, 1.0, 0.0, [:punch])])
  practice("A fireball straight out of a walk", :right, [
    hold(20, 1.0, 0.0),
    hold(3, 0.0, -1.0),
    hold(3, 0.7, -0.7),
    hold(2, 1.0, 0.0, [:punch]),
  ])
  practice("An impatient charge", :right, [
    hold(30, -1.0, 0.0),
    hold(12, -0.7, -0.7),
    hold(2, 1.0, 0.0, [:punch]),
  ])

  jab = hold(2, 0.0, 0.0, [:punch])
  sweep = hold(10, 0.0, -1.0, [:kick])
  practice("A sweep that's a little early", :right, [jab, hold(7, 0.0, -1.0), sweep])
  practice("A sweep that's too early", :right, [jab, hold(4, 0.0, -1.0), sweep])

  fireball = hold(1, 0.0, -1.0) + hold(1, 0.7, -0.7) + hold(12, 1.0, 0.0, [:punch])
  practice(
    "A jab canceled into a fireball through hit-stop",
    :right,
    [jab, fireball],
    jabs_hit: true,
  )
}
