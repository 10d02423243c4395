// A slow, plain statement of when a motion is made. It tries every way to put steps on frames.
import motions { Direction, Motion, Step }

pub fn is_made(motion: Motion, held: [Direction], press: Int) -> Bool {
  motion.steps.is_empty() or can_place(motion, held, press, 0, [])
}

// Without a button, the motion has to end on the frame of the press, and not on the one before.
pub fn is_made_for(buttons: [Int], motion: Motion, held: [Direction], press: Int) -> Bool {
  if not buttons.is_empty() { return is_made(motion, held, press) }
  exact = Motion { ..motion, early: 0, late: 0 }
  is_made(exact, held, press) and (press == 0 or not is_made(exact, held, press - 1))
}

// `placed` has the frames of the steps before `index` that weren't skipped.
fn can_place(motion: Motion, held: [Direction], press: Int, index: Int, placed: List<Int>) -> Bool {
  step = motion.steps.get(index) else return is_allowed(motion, held, press, placed)
  for frame in max(0, press - motion.window)..min(held.size, press + motion.early + 1) {
    if is_met(step, held, frame, placed.last())
        and can_place(motion, held, press, index + 1, placed + [frame]) {
      return true
    }
  }

  0 < index < motion.steps.size - 1
    and step is not :charge(_, _)
    and can_place(motion, held, press, index + 1, placed)
}

fn is_met(step: Step, held: [Direction], frame: Int, previous: Int?) -> Bool {
  first = if step is :charge(_, frames) { frame - max(frames, 1) + 1 } else { frame }
  if first < 0 or not held[first..frame + 1].all(each => takes(step, each)) { return false }
  before = previous else return true
  before < first and held[before..frame].any(each => each != held[frame])
}

fn is_allowed(motion: Motion, held: [Direction], press: Int, placed: [Int]) -> Bool {
  finish = placed[placed.size - 1]
  during = held[min(placed[0], press)..max(finish, press) + 1]
  motion.steps.size - placed.size <= motion.skips
    and -motion.early <= press - finish <= motion.late
    and (not motion.is_strict or during.all(each => motion.steps.any(step => takes(step, each))))
}

fn takes(step: Step, held: Direction) -> Bool {
  match step {
    :at(direction) => held == direction
    :toward(direction) | :charge(direction, _) => held.name.contains(direction.name)
  }
}
