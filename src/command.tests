import sim
import tasks
import /tests/keypad { directions }

type Move = Command<Char, Int>

fn pressed(button: Char, frame: Size) -> Press<Char> { Press { trigger: :button(button), frame } }

// What's chosen on the last of these frames.
fn chosen(
  commands: [Move],
  frames: Str,
  waiting: [Press<Char>],
  permitted: [Int] = [1, 2],
) -> Int? {
  require every press in waiting { press.frame < frames.size }

  var recent = Trail()
  for direction in directions(frames) { recent.record(direction) }
  :perform(choice) = choose(commands, permitted, waiting, recent, frames.size - 1) else return none
  choice.action
}

const short = Move { action: 1, buttons: ['P'], motion: Motion.roll(directions("236")) }
const long = Move { action: 2, buttons: ['P'], motion: Motion.roll(directions("41236")) }
const punch = Move { action: 1, buttons: ['P'] }

test "priority decides, and then the longer motion" {
  waiting = [pressed('P', 4)]
  expect chosen(each([short, long], [long, short]), "41236", waiting) == 2
  expect chosen([long, Move { ..short, priority: 1 }], "41236", waiting) == 1
}

test "a command that isn't permitted doesn't block a lesser one" {
  expect chosen([short, long], "41236", [pressed('P', 4)], permitted: [1]) == 1
  expect chosen([short, long], "41236", [pressed('P', 4)], permitted: []) is none
}

test "a tie goes to more buttons, then the older press, then the first command" {
  waiting = [pressed('K', 0), pressed('P', 1)]
  expect chosen([punch, Move { action: 2, buttons: ['P', 'K'] }], "55", waiting) == 2
  expect chosen([punch, Move { action: 2, buttons: ['K'] }], "55", waiting) == 2
  expect chosen([punch, Move { ..punch, action: 2 }], "55", waiting) == 1
}

test "the order of two presses on one frame doesn't matter" {
  waiting = [pressed('K', 0), pressed('P', 0)]
  expect chosen([punch, Move { action: 2, buttons: ['K'] }], "5", waiting) == 1
}

test "a press counts from the end of its delay to the end of its buffer" {
  commands = [Move { ..punch, delay: 1, buffer: 2 }]
  results = ["5", "55", "555", "5555"].map(frames => chosen(commands, frames, [pressed('P', 0)]))
  expect results == [none, 1, 1, none]
}

test "several buttons have to be close together, and each within the buffer" {
  commands = [Move { action: 1, buttons: ['P', 'K'], spread: 2, buffer: 3 }]
  expect chosen(commands, "5555", [pressed('P', 0), pressed('K', 2)]) == 1
  expect chosen(commands, "5555", [pressed('P', 0), pressed('K', 3)]) is none
  expect chosen(commands, "55555", [pressed('P', 0), pressed('K', 2)]) is none
}

test "without a button, only the movement that finishes the motion counts" {
  commands = [Move { action: 1, motion: Motion { steps: [:at(:back), :toward(:forward)] } }]
  results = [0, 1, 2].map(frame => chosen(commands, "463", [Press { trigger: :movement, frame }]))
  expect results == [none, 1, none]
}

// Whether building a command with these buttons panics.
fn is_refused(
  buttons: List<Char>,
  motion: Motion = Motion {},
  accepts_release: Bool = false,
) -> Bool {
  _ = tasks.isolated(() => Move { action: 1, buttons, motion, accepts_release }) catch _ {
    return true
  }

  false
}

test "a command can't list a button twice" {
  sim.allow_panics(2)
  expect not is_refused(['P', 'K'])
  expect is_refused(['P', 'P'])
  expect is_refused(['P', 'K', 'P'])
}

test "only a command with exactly one button can accept a release" {
  sim.allow_panics(2)
  taps = Motion.double_tap(:forward)
  expect not is_refused(['P'], accepts_release: true) and not is_refused([], taps)
  expect is_refused(['P', 'K'], accepts_release: true)
  expect is_refused([], taps, accepts_release: true)
}
