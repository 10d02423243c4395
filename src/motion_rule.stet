// When a motion counts as made. Only claims use this. It tries every way to put steps on frames,
// and shares no code with the search in motion.stet.
import ./direction { Direction }
import ./motion { Motion, Step, Timing }
import ./trail { arrival_at, was_held }

// A motion and the timing of one press, set against the direction on every frame of the game.
pub spec data Trial { motion: Motion, timing: Timing, all: List<Direction> }

// The final step is met near the press, and the others lead up to it.
pub spec fn Trial.is_made(self) -> Bool {
  final = @motion.steps.last() else return true
  any frame in @timing.finish_from..@timing.finish_by + 1 {
    is_met(final, @all, frame)
      and @is_in_time(frame)
      and @leads_up(@motion.steps.size - 1, @motion.skips, start_of(final, @all, frame))
  }
}

// Whether the first `count` steps were met in order before a frame, with at most `skips` missed.
pub spec fn Trial.leads_up(self, count: Int, skips: Int, before: Int) -> Bool {
  decreases max(count, 0)

  step = @motion.steps.get(count - 1) else return true
  may_skip = skips > 0 and count > 1 and step is not :charge(_, _)
  (may_skip and @leads_up(count - 1, skips - 1, before)) or any frame in 0..before {
    is_met(step, @all, frame)
      and @is_in_time(frame)
      and @leads_up(count - 1, skips, start_of(step, @all, frame))
  }
}

// Whether a step may be on this frame. A strict motion has no stray between there and the press.
pub spec fn Trial.is_in_time(self, frame: Int) -> Bool {
  @timing.start_from <= frame <= @timing.finish_by
    and every at in min(frame, @timing.press)..max(frame, @timing.press) + 1 { not @is_spoiled(at) }
}

pub spec fn Trial.is_spoiled(self, frame: Int) -> Bool {
  @motion.is_strict
    and 0 <= frame < @all.size
    and every step in @motion.steps { not takes(step, @all[frame]) }
}

pub spec fn is_met(step: Step, all: [Direction], frame: Int) -> Bool {
  if not (0 <= frame < all.size and takes(step, all[frame])) { return false }
  :charge(direction, frames) = step else return true
  was_held(all, direction, frames, frame)
}

pub spec fn takes(step: Step, held: Direction) -> Bool {
  match step {
    :at(direction) => held == direction
    :toward(direction) | :charge(direction, _) => held.includes(direction)
  }
}

// A step that's met on a frame began when the stick got there, or earlier if its charge did.
pub spec fn start_of(step: Step, all: [Direction], frame: Int) -> Int {
  arrival = arrival_at(all, frame)
  if step is :charge(_, frames) { min(arrival, frame - frames + 1) } else { arrival }
}
