// A slow, plain statement of which action comes out. It forgets nothing and has no buffer: it looks
// through the whole game on every frame.
import motions { Choice, Press, Trigger }
import ./plain_input { Held, is_pressed, release_on }
import ./plain_motion
import ./random_game { Frame, Move }

// A game up to and including the current frame, and the presses that its actions have used or
// dropped. A release is listed there as the press that it ended.
pub data Past { frames: [Frame], held: [Held], used: [Press<Int>] }

fn Past.is_unspent(self, press: Press<Int>) -> Bool {
  is_pressed(press.trigger, press.frame, @frames, @held)
    and not @used.has(going_down(press))
    and not @frames[press.frame + 1..].any(frame => frame.is_hit)
}

// How much of a command's buffer a press has used up by `now`. Frames after the game aren't frozen.
pub fn age(command: Move, frames: [Frame], pressed: Int, now: Int) -> Int {
  frozen = frames[pressed..min(now, frames.size)].count(frame => frame.is_frozen)
  now - pressed - min(frozen, command.freeze_allowance)
}

// Letting go is part of the press that put the button down.
pub fn going_down(press: Press<Int>) -> Press<Int> {
  :release(button, since) = press.trigger else return press
  Press { trigger: :button(button), frame: since }
}

// The presses that can do no more, even by their releases, once an action has used these.
pub fn spent_by(used: [Press<Int>], frames: [Frame]) -> List<Press<Int>> {
  presses = used.map(going_down)
  presses + mashed_with(presses, frames)
}

// Every press that could have been made in the same freeze as one of these, with the same button.
fn mashed_with(presses: [Press<Int>], frames: [Frame]) -> List<Press<Int>> {
  var mashed = List<Press<Int>>()
  for press in presses {
    for frame in 0..frames.size {
      between = frames[min(frame, press.frame)..max(frame, press.frame) + 1]
      if between.all(each => each.is_frozen) { mashed.push(Press { ..press, frame }) }
    }
  }

  mashed
}

// The presses that a command would use on the last frame, if the last of them is at `last`.
fn Past.presses_for(self, command: Move, last: Int) -> List<Press<Int>>? {
  now = @frames.size - 1
  var triggers = command.buttons.map(button => Trigger<Int>.button(button))
  var presses = List<Press<Int>>()
  if triggers.is_empty() { triggers.push(:movement) }
  for trigger in triggers {
    var latest: Press<Int>? = none
    for frame in max(0, last - command.spread)..last + 1 {
      press = Press { trigger, frame }
      if age(command, @frames, frame, now) <= command.buffer and @is_unspent(press) {
        latest = press
      }
    }

    presses.push(try latest)
  }

  if presses.any(press => press.frame == last) and @has_motion(command, last) {
    presses
  } else {
    none
  }
}

// The release that a command would use on the last frame, if it was made at `at`.
fn Past.release_for(self, command: Move, at: Int) -> List<Press<Int>>? {
  if not command.accepts_release { return none }
  release = try release_on(command.buttons[0], at, @frames)
  if age(command, @frames, at, @frames.size - 1) > command.buffer { return none }
  if @is_unspent(release) and @has_motion(command, at) { [release] } else { none }
}

fn Past.has_motion(self, command: Move, press: Int) -> Bool {
  held = @held.map(each => each.direction)
  plain_motion.is_made_for(command.buttons, command.motion, held, press)
}

// The best permitted command that has been entered, whether or not its delay is over.
pub fn Past.best(self, commands: [Move]) -> Choice<Int, Int>? {
  var matches = List<(List<Int>, Choice<Int, Int>)>()
  for index, command in commands {
    if not @frames[@frames.size - 1].permits(command.action) { continue }
    for last in 0..@frames.size {
      presses = (@presses_for(command, last) else @release_for(command, last)) else continue
      score: List<Int> = [
        command.priority,
        command.motion.steps.size,
        command.buttons.size,
        -last,
        -index,
      ]
      matches.push((score, Choice { action: command.action, command: index, presses }))
    }
  }

  matches.max_by(each => each.0)?.1
}

pub fn Past.expected_choice(self, commands: [Move]) -> Choice<Int, Int>? {
  best = try @best(commands)
  delay = commands[best.command].delay
  if best.presses.all(press => press.frame + delay < @frames.size) { best } else { none }
}
